// What it means for the ledger's indexes to agree with its lines.

part of ledger

pub spec fn cost_of(line: Line) -> u32 {
  if line.usage is :free and not line.is_retired { line.wear } else { closed }
}

pub spec fn is_index_of(space: Space, lines: [Line]) -> Bool {
  space.wear().size == lines.size
    and every index, line in lines { space.wear()[index] == cost_of(line) }
}

// The index has a hole below a bound just where the lines have one that peaks below it.
proof fn index_shows_holes(space: Space, lines: [Line], count: Int) {
  require is_index_of(space, lines), count > 0
  require every line in lines { line.wear < closed }

  claim every first: Int {
    every bound: Int {
      if bound <= closed {
        fits(space.wear(), first, count, bound)
          == (is_hole(lines, first, count) and peak(lines, first, count) < bound)
      }
    }
  }
}

// The queue has each resting line once, in the order that they're due.
spec fn is_queue_of(queue: [Size], lines: [Line]) -> Bool {
  (every index in queue { index < lines.size and lines[index].usage is :resting(_) })
    and (every index, line in lines {
      if line.usage is :resting(_) { queue.has(index) }
    })
    and has_no_repeats(queue)
    and every later in 0..queue.size {
      every earlier in 0..later { due_at(lines, queue[earlier]) <= due_at(lines, queue[later]) }
    }
}

spec fn has_no_repeats(queue: [Size]) -> Bool {
  every later in 0..queue.size {
    every earlier in 0..later { queue[earlier] != queue[later] }
  }
}

spec fn Line.is_due(self, due_by: Int) -> Bool { @usage is :resting(until) and until <= due_by }
