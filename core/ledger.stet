// Everything that a heap remembers across a restart. It changes only through `apply`, so a snapshot
// and the changes since are enough to rebuild it exactly.

part proofs/ledger

import ./holes { closed, fits }
import ./options { Options }
import ./rules { is_freshest_hole, is_hole, is_next_hole, only_aged, peak }
import ./space { Space }
import ./state { abstract_line, follows_line_by_line, state_of }

// The caller's own name for a block. It stays the same when the block moves.
pub type BlockId = u16

// How often a block will be rewritten. A rolling one is rewritten often too, but spreads its saves
// over several copies, and a power cut can't tear them.
pub type Rewrites = often | rarely | rolling

pub data Block { first_line: Size, size: Size, rewrites: Rewrites }

// A resting line has the value of the ledger's clock at which it becomes free.
pub type Usage = free | resting(Int) | held(BlockId)

// A line can be retired while it's held, since its block may have nowhere else to go.
pub data Line { wear: u32 = 0, is_retired: Bool = false, usage: Usage = :free }

// Adds the same number of writes to the recorded wear of each line in a run.
pub data Charge { first_line: Size, count: Size, writes: u16 }

// Placing a block that exists moves it, and `release` ends every rest.
pub type Change = place(BlockId, Block) | free(BlockId) | charge(Charge) | retire(Size) | release

// This leaves room to add a rest to the clock.
const max_clock = Int.max_value() - 0xffff

pub type Ledger {
  pub readonly options: Options,
  pub readonly lines: List<Line>,
  pub readonly blocks: Map<BlockId, Block>,
  // The one after the rarely rewritten block that was placed last.
  pub readonly next_rare_line: Size,
  pub readonly clock: Int = 0,  // Counts the changes.

  // The rest are indexes of `lines`.
  pub readonly space: Space,
  resting: Deque<Size>,  // The one that's due soonest comes first.
}
  claim @next_rare_line <= @lines.size and 0 <= @clock <= max_clock
  claim are_in_range(@lines, @options, @clock)
  claim hold_just(@lines, @blocks, @options)
  claim @space.endurance == @options.endurance and is_index_of(@space, @lines)
  claim is_queue_of(@resting.items(), @lines)

// No line is past its endurance, or rests after it's due or for longer than a rest.
pub spec fn are_in_range(lines: [Line], options: Options, clock: Int) -> Bool {
  every line in lines {
    line.wear <= options.endurance
      and if line.usage is :resting(until) { clock < until <= clock + options.rest }
  }
}

// Each block holds the lines that it covers, and no others. So no two blocks overlap.
pub spec fn hold_just(lines: [Line], blocks: Map<BlockId, Block>, options: Options) -> Bool {
  (every id, block in blocks {
    block.size > 0
      and block.end(options) <= lines.size
      and every index in block.first_line..block.end(options) { lines[index].usage == :held(id) }
  })
    and every index, line in lines {
      if line.usage is :held(id) {
        blocks.get(id) is some(block) and block.first_line <= index < block.end(options)
      }
    }
}

pub fn Ledger.new(options: Options, line_count: Size) -> Ledger {
  claim result.options == options and result.lines.size == line_count and result.clock == 0

  Ledger.of(options, List.filled(line_count, Line {}), Map(), next_rare_line: 0)
}

// The clock starts at 0.
pub fn Ledger.of(
  options: Options,
  take lines: List<Line>,
  take blocks: Map<BlockId, Block>,
  next_rare_line: Size,
) -> Ledger {
  proved require next_rare_line <= lines.size
  proved require are_in_range(lines, options, clock: 0), hold_just(lines, blocks, options)

  claim result.options == options and result.next_rare_line == next_rare_line and result.clock == 0
  claim result.lines == old lines and identical(result.blocks, old blocks)

  var space = Space.new(lines.size, options.endurance)
  for index, line in lines { reindex(edit space, index, line) }

  resting = Deque.of(resting_lines(lines))
  Ledger { options, lines, blocks, next_rare_line, space, resting }
}

fn resting_lines(lines: [Line]) -> List<Size> {
  claim is_queue_of(result, lines)

  var found = List<Size>()
  for index, line in lines {
    invariant every other in 0..index {
      if lines[other].usage is :resting(_) { found.has(other) }
    }

    if line.usage is :resting(_) { found.push(index) }
  }

  found.sort_by(index => due_at(lines, index))
  found
}

fn due_at(lines: [Line], index: Int) -> Int {
  if lines.get(index)?.usage is some(:resting(until)) { until } else { 0 }
}

pub fn Line.is_available(self) -> Bool { @usage is :free and not @is_retired }

// The least room that a block needs. For a rolling one, that's two copies with a tag each.
pub fn room_for(size: Size, rewrites: Rewrites) -> Int {
  if rewrites is :rolling { 2 * (size + 1) } else { size }
}

pub fn Block.line_count(self, options: Options) -> Int {
  options.lines_for(room_for(@size, @rewrites))
}

// The line after a block's last one.
pub fn Block.end(self, options: Options) -> Int {
  claim 0
    <= (result - @first_line) * options.line_size - room_for(@size, @rewrites)
    < options.line_size

  @first_line + @line_count(options)
}

pub fn Ledger.writes_left(self, line: Size) -> u32 {
  proved require line < @lines.size

  @options.endurance - @lines[line].wear
}

pub fn Ledger.has_resting_lines(self) -> Bool {
  claim result == any line in @lines { line.usage is :resting(_) }

  not @resting.is_empty()
}

// What `space` would be after a release.
pub fn Ledger.space_once_released(self) -> Space {
  claim result.endurance == @options.endurance and result.wear().size == @lines.size

  var space = copy @space
  for index in @resting {
    reindex(edit space, index, Line { ..@lines[index], usage: :free })
  }

  space
}

// Whether a release would open a hole in which each line's wear is in a range. It only looks around
// the resting lines, so it's much quicker than a search of `space_once_released`. It has to give
// the same answer as that search (see `advice.gains_from_release`).
pub fn Ledger.release_opens_hole(self, count: Size, min_wear: Int, max_wear: Int) -> Bool {
  claim if result { @has_resting_lines() }

  var from = 0, to = 0  // The run of such lines that was found last.
  for index in @resting {
    if from <= index < to or not @lines[index].would_suit(min_wear, max_wear) { continue }
    (from, to) = (index, index + 1)
    while to - from < count and @lines.get(to)?.would_suit(min_wear, max_wear) == true { to += 1 }
    while to - from < count and @lines.get(from - 1)?.would_suit(min_wear, max_wear) == true {
      from -= 1
    }

    if to - from >= count { return true }
  }

  false
}

fn Line.would_suit(self, min_wear: Int, max_wear: Int) -> Bool {
  @usage is not :held(_) and not @is_retired and min_wear <= @wear <= max_wear
}

// Returns the first line of the hole that a block should get. Rarely rewritten blocks go round the
// memory in turn. Giving them the most worn lines would wear those out, if the blocks came and
// went.
pub fn Ledger.hole_for(self, size: Size, rewrites: Rewrites) -> Size? {
  require size > 0

  spec needed = @options.lines_for(room_for(size, rewrites))

  claim match (result, rewrites) {
    (some(first), :often | :rolling) => is_freshest_hole(@lines, first, needed)
    (some(first), :rarely) => is_next_hole(@lines, @next_rare_line, first, needed)
    (none, _) => every first in 0..@lines.size { not is_hole(@lines, first, needed) }
  }

  count = try Size.of(@options.lines_for(room_for(size, rewrites)))

  // This is what lets a search of the index stand for a search of the lines.
  proof index_shows_holes(@space, @lines, count)
  match rewrites {
    :often | :rolling => @space.freshest(count, max_wear: @options.endurance)
    :rarely => @space.next(@next_rare_line, count)
  }
}

// Whether a change makes sense now. Each new change has to pass. Of those that are read back only
// the last does, and the others get the lighter checks of a `Summary`.
pub fn Ledger.allows(self, change: Change) -> Bool {
  claim if result and change is :place(_, block) {
    every line in @lines_of(block) { not line.is_retired and line.usage is :free }
  }

  claim result == state_of(self).allows(change)

  match change {
    :place(_, block) => {
      run = @lines.slice(block.first_line, block.end(@options)) else return false
      block.size > 0 and run.all(line => line.is_available())
    }
    :free(id) => {
      prove if @blocks.get(id) is some(block) {
        state_of(self).lines[block.first_line].holder == id
      }

      @blocks.has(id)
    }
    :charge(Charge { first_line, count, writes }) => {
      run = @lines.slice(first_line, first_line + count) else return false
      run.all(line => Int(line.wear) + writes <= @options.endurance)
    }
    :retire(line) => line < @lines.size
    :release => true
  }
}

pub fn Ledger.apply(edit self, change: Change) {
  require @allows(change), @clock < max_clock

  claim @clock == old @clock + 1
  claim state_of(self) == state_of(old self).after(change)
  claim only_aged(old @lines, @lines)
  claim are_blocks_after(change, old @blocks, @blocks)

  @wake(due_by: if change is :release { Int.max_value() } else { @clock + 1 })
  @clock += 1
  match change {
    :place(id, block) => {
      @vacate(id)
      @occupy(id, block)
    }
    :free(id) => @vacate(id)
    :charge(charge) => @add_wear(charge)
    :retire(line) => {
      @lines[line].is_retired = true
      @space.close(line)
    }
    :release => {}
  }

  prove @lines.size == old @lines.size and every index in 0..@lines.size {
    abstract_line(self, index) == abstract_line(old self, index).after(change, index, @options)
  } by {
    cases change
  }
}

pub spec fn are_blocks_after(
  change: Change,
  before: Map<BlockId, Block>,
  after: Map<BlockId, Block>,
) -> Bool {
  match change {
    :place(id, block) => every other: BlockId {
      after.get(other) == if other == id { block } else { before.get(other) }
    }
    :free(id) => every other: BlockId {
      after.get(other) == if other == id { none } else { before.get(other) }
    }
    else => identical(after, before)
  }
}

pub spec fn Ledger.could_hold(self, block: Block) -> Bool {
  block.size > 0 and block.end(@options) <= @lines.size
}

pub fn Ledger.lines_of(self, block: Block) -> [Line] {
  proved require block.end(@options) <= @lines.size

  @lines[block.first_line..block.end(@options)]
}

fn Ledger.occupy(edit self, id: BlockId, block: Block) {
  spec end = block.end(old @options)

  proved require not @blocks.has(id), block.size > 0, end <= @lines.size
  proved require every index in block.first_line..end { @lines[index].usage is :free }

  claim @lines.size == old @lines.size
  claim every index, line in old @lines {
    @lines[index]
      == if block.first_line <= index < end { Line { ..line, usage: :held(id) } } else { line }
  }

  claim every other: BlockId {
    @blocks.get(other) == if other == id { block } else { (old @blocks).get(other) }
  }

  @blocks[id] = block
  for done in block.first_line..block.end(@options) {
    invariant @lines.size == old @lines.size
    invariant every index, line in old @lines {
      @lines[index]
        == if block.first_line <= index < done { Line { ..line, usage: :held(id) } } else { line }
    }

    invariant @space.endurance == @options.endurance and is_index_of(@space, @lines)

    @lines[done].usage = :held(id)
    @space.close(done)
  }

  if block.rewrites is :rarely { @next_rare_line = block.end(@options) }
}

fn Ledger.vacate(edit self, id: BlockId) {
  claim @lines.size == old @lines.size
  claim every index, line in old @lines {
    @lines[index] == if line.usage == :held(id) { line.vacated(@options, @clock) } else { line }
  }

  claim every other: BlockId {
    @blocks.get(other) == if other == id { none } else { (old @blocks).get(other) }
  }

  block = @blocks.swap_remove(id) else return
  for done in block.first_line..block.end(@options) {
    invariant @lines.size == old @lines.size
    invariant every index, line in old @lines {
      @lines[index]
        == if block.first_line <= index < done { line.vacated(@options, @clock) } else { line }
    }

    invariant @space.endurance == @options.endurance and is_index_of(@space, @lines)
    invariant is_queue_of(@resting.items(), @lines)

    @lines[done] = @lines[done].vacated(@options, @clock)
    if @lines[done].usage is :free {
      reindex(edit @space, done, @lines[done])
    } else {
      @resting.push_back(done)
    }
  }
}

fn Line.vacated(self, options: Options, clock: Int) -> Line {
  require clock <= max_clock

  Line {
    wear: @wear,
    is_retired: @is_retired or @wear == options.endurance,
    usage: if options.rest == 0 { :free } else { :resting(clock + options.rest) },
  }
}

fn Ledger.add_wear(edit self, charge: Charge) {
  spec end = charge.first_line + charge.count

  proved require @allows(:charge(charge))

  claim @lines.size == old @lines.size
  claim every index, line in old @lines {
    @lines[index]
      == if charge.first_line <= index < end {
        Line { ..line, wear: line.wear + charge.writes }
      } else {
        line
      }
  }

  for done in charge.first_line..charge.first_line + charge.count {
    invariant @lines.size == old @lines.size
    invariant every index, line in old @lines {
      @lines[index]
        == if charge.first_line <= index < done {
          Line { ..line, wear: line.wear + charge.writes }
        } else {
          line
        }
    }

    invariant @space.endurance == @options.endurance and is_index_of(@space, @lines)

    @lines[done].wear += charge.writes
    reindex(edit @space, done, @lines[done])
  }
}

fn Ledger.wake(edit self, due_by: Int) {
  claim @lines.size == old @lines.size
  claim every index, line in old @lines {
    @lines[index] == if line.is_due(due_by) { Line { ..line, usage: :free } } else { line }
  }

  claim terminates

  while @resting.first() is some(first)
      and @lines[first].usage is :resting(until)
      and until <= due_by {
    invariant @lines.size == old @lines.size
    invariant every index, line in old @lines {
      @lines[index] == line
        or (line.is_due(due_by) and @lines[index] == Line { ..line, usage: :free })
    }

    invariant @space.endurance == @options.endurance and is_index_of(@space, @lines)
    invariant is_queue_of(@resting.items(), @lines)
    decreases @resting.size

    @lines[first].usage = :free
    reindex(edit @space, first, @lines[first])
    @resting.pop_front()
  }
}

fn reindex(edit space: Space, index: Size, line: Line) {
  proved require index < space.wear().size, line.wear <= space.endurance

  claim space.wear() == (old space).wear().with_item_at(index, cost_of(line))
  claim space.endurance == old space.endurance

  if line.is_available() { space.open(index, line.wear) } else { space.close(index) }
}
