// Runs random calls, faults and restarts until much of a small memory has worn out, and checks the
// rules in NOTES.md after each step.

import random { Rng }
import wearheap { BlockId, Options, Problem, Report, Rewrites, WearHeap }
import ../memory { Memory, PowerLost, SimulatedMemory }
import ./plain

// The heap is told of a lower endurance than this, so that a write past it would be seen.
with Memory = SimulatedMemory.new(800, endurance: 1000)

type Call =
  | allocate(BlockId, List<u8>, Rewrites)
  | write(BlockId, List<u8>, Int)
  | replace(BlockId, List<u8>)
  | free(BlockId)
  | move(BlockId)
  | retire(Int)

type Contents = Map<BlockId, List<u8>>

type Trial {
  heap: WearHeap,
  contents: Contents = Map(),
  doomed: Set<Int> = Set(),  // Lines that were given a fault, or retired by a call.
}

fn random_call(edit rng: Rng, contents: Contents, line_count: Int) -> Call {
  id = u16(rng.below(6))
  bytes = List.filled_by(1 + rng.below(1 + rng.below(20)), _ => u8(rng.below(3)))
  held = contents.get(id) else return :allocate(id, bytes, Rewrites.all[rng.below(2)])
  offset = rng.below(held.size)
  match rng.below(500) {
    0 => :retire(rng.below(line_count))
    1..=30 => :free(id)
    31..=45 => :replace(id, bytes)
    46..=100 => :move(id)
    else => :write(id, bytes.first_items(held.size - offset), offset)
  }
}

fn contents_after(take contents: Contents, call: Call) -> Contents {
  match call {
    :allocate(id, bytes, _) | :replace(id, bytes) => contents[id] = bytes
    :write(id, bytes, offset) => if edit contents.get(id) is some(held) {
      for index, byte in bytes { held[offset + index] = byte }
    }
    :free(id) => _ = contents.swap_remove(id)
    :move(_) | :retire(_) => {}
  }

  contents
}

fn perform(edit heap: WearHeap, call: Call) {
  match call {
    :allocate(id, bytes, rewrites) => heap.allocate(id, bytes, rewrites)
    :write(id, bytes, offset) => heap.write(id, bytes, offset)
    :replace(id, bytes) => heap.replace(id, bytes)
    :free(id) => heap.free(id)
    :move(id) => heap.move(id)
    :retire(line) => heap.retire(line)
  }
}

fn read_all(heap: WearHeap) -> Contents {
  Map.of(heap.report().blocks.keys(), id => (id, heap.read(id)))
}

fn Trial.run(edit self, call: Call) {
  before = @heap.report()
  real_wear = Memory.wear
  intended = contents_after(@contents, call)
  if call is :retire(line) { @doomed.add(line) }

  perform(edit @heap, call) catch e {
    match e {
      PowerLost(_) => {
        @heap = WearHeap.open()
        @accept_interrupted(call, intended)
      }
      Problem(:partly_written) => @accept_interrupted(call, intended)
      Problem(:no_space) => check_refusal(@heap.report(), call, intended)
      Problem(other) => {
        expect other is :journal_worn_out
        expect @heap.report().journal_laps == before.options.endurance
      }
    }

    return
  }

  if call is :write(_, _, _) | :replace(_, _) and intended == @contents {
    expect Memory.wear == real_wear
  }

  after = @heap.report()
  check_placement(
    if call is :write(_, _, _) { with_rests_ended(before, after) } else { before },
    after,
  )
  @contents = intended
}

// A call happens wholly or not at all, except that the range of a write may hold anything.
fn Trial.accept_interrupted(edit self, call: Call, intended: Contents) {
  found = read_all(@heap)
  if call is :write(_, _, _) {
    expect contents_after(found, call) == intended
  } else {
    expect found == @contents or found == intended
  }

  @contents = found
}

fn check_refusal(report: Report, call: Call, intended: Contents) {
  expect report.lines.all(line => line.state is not :resting)
  expect call is :allocate(id, _, _) | :write(id, _, _) | :replace(id, _) | :move(id)
    and intended.get(id) is some(bytes)
    and plain.candidates(report, bytes.size).is_empty()
}

// A write retires a bad line before it moves the block, and that record can end some rests.
// A report does not say when a rest ends, so the lines that the block took are presumed to be due.
fn with_rests_ended(take before: Report, after: Report) -> Report {
  for index, line in after.lines {
    if before.lines[index].state is :resting and line.state is :held(_) {
      before.lines[index].state = :free
    }
  }

  before
}

fn check_placement(before: Report, after: Report) {
  // Trying a bad hole changes the wear that the next one is chosen by.
  var met_bad_hole = false
  for index, line in before.lines {
    if line.state is :free | :resting and after.lines[index].state is :retired {
      met_bad_hole = true
    }
  }

  for id, block in after.blocks {
    if before.blocks.get(id) == block { continue }
    lines = after.lines[block.first_line..][..plain.lines_for(after, block.size)]
    expect lines.all(line => line.state == :held(id))
    if met_bad_hole { continue }

    holes = plain.candidates(before, block.size)
    expect holes.any(hole => hole.first == block.first_line)
    if block.rewrites is :often {
      expect holes.min_by(hole => hole.peak)?.first == block.first_line
    }
  }
}

fn Trial.check_blocks(self) {
  expect read_all(@heap) == @contents

  report = @heap.report()
  var covered = List<Int>()
  for _, block in report.blocks {
    for index in 0..plain.lines_for(report, block.size) { covered.push(block.first_line + index) }
  }

  expect Set.of(covered).size == covered.size
  expect report.moves == plain.moves(report)
}

fn Trial.check_lines(self, before: Report) {
  report = @heap.report()
  Options { endurance, line_size, .. } = report.options
  for index, line in report.lines {
    expect before.lines[index].wear <= line.wear <= endurance
    expect Memory.wear.chunk(index, line_size).all(real => real <= line.wear)
    if before.lines[index].state is :retired { expect line.state is :retired }
    if line.state is :retired { expect line.wear == endurance or @doomed.has(index) }
  }
}

test "the rules hold through a heap's whole life" (seed: u32) {
  set_time_limit(120s)
  var rng = random.new(seed)
  options = Options {
    endurance: u32(rng.between(20, 80)),
    line_size: u16(rng.between(2, 8)),
    wear_step: u16(rng.between(1, 8)),
    rest: u16(rng.below(12)),
  }

  var trial = Trial { heap: WearHeap.format(options) }
  if rng.chance(0.5) { Memory.weaken(rng.between(400, 780), endurance: 0) }  // It's in the journal.
  for _ in 0..600 {
    before = trial.heap.report()
    if rng.chance(0.15) { Memory.cut_power_after(rng.below(80)) }
    if rng.chance(0.01) {
      address = rng.below(before.lines.size * options.line_size)
      Memory.weaken(address, endurance: 0)
      trial.doomed.add(address / options.line_size)
    }

    trial.run(random_call(edit rng, trial.contents, before.lines.size))
    Memory.restore_power()
    trial.check_blocks()
    trial.check_lines(before)
    if rng.chance(0.1) {
      reopened = WearHeap.open()
      expect reopened.report() == trial.heap.report()
      if rng.chance(0.2) { trial.heap = reopened }
    }
  }
}
