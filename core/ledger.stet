// Everything that a heap remembers across a restart. It changes only through `apply`, so replaying
// the same changes rebuilds it exactly.

import ./options { Options }
import ./space { Space }

// The caller's own name for a block. It stays the same when the block moves.
pub type BlockId = u16

// How often a block will be rewritten.
pub type Rewrites = often | rarely

pub data Block { first_line: Size, size: Size, rewrites: Rewrites }

// A resting line has the value of the ledger's clock at which it becomes free.
pub type Usage = free | resting(Int) | held

// A line can be retired while it's held, since its block may have nowhere else to go.
pub data Line { wear: u32 = 0, is_retired: Bool = false, usage: Usage = :free }

// Adds the same number of writes to the recorded wear of each line in a run.
pub data Charge { first_line: Size, count: Size, writes: u16 }

// Placing a block that exists moves it, and `release` ends every rest.
pub type Change = place(BlockId, Block) | free(BlockId) | charge(Charge) | retire(Size) | release

pub type Ledger {
  pub readonly options: Options,
  pub readonly lines: List<Line>,
  pub readonly blocks: Map<BlockId, Block>,
  pub readonly cursor: Size,    // The line after the rarely rewritten block that was placed last.
  pub readonly clock: Int = 0,  // Counts the changes.

  // The rest are indexes of `lines`.
  pub readonly space: Space,
  resting: Deque<Int>,  // The one that's due soonest comes first.
}

pub fn Ledger.new(options: Options, line_count: Size) -> Ledger {
  Ledger.of(options, List.filled(line_count, Line {}), Map(), cursor: 0)
}

// The held lines have to be those that the blocks cover. The clock starts at 0.
pub fn Ledger.of(
  options: Options,
  take lines: List<Line>,
  take blocks: Map<BlockId, Block>,
  cursor: Size,
) -> Ledger {
  var due = List<(Int, Int)>()
  for index, line in lines {
    if line.usage is :resting(until) { due.push((until, index)) }
  }

  resting = Deque.of(due.sorted().map(((_, index)) => index))
  space = Space.new(lines.size, options.endurance)
  var ledger = Ledger { options, lines, blocks, cursor, space, resting }
  for line in 0..ledger.lines.size { ledger.reindex(line) }
  ledger
}

pub fn Line.is_available(self) -> Bool { @usage is :free and not @is_retired }

pub fn Ledger.writes_left(self, line: Int) -> u32 { @options.endurance - @lines[line].wear }

pub fn Ledger.has_resting_lines(self) -> Bool { not @resting.is_empty() }

// Returns the first line of the hole that a block should get. Rarely rewritten blocks go round the
// memory in turn. Giving them the most worn lines would wear those out, if the blocks came and
// went.
pub fn Ledger.hole_for(self, size: Size, rewrites: Rewrites) -> Int? {
  count = @options.lines_for(size)
  match rewrites {
    :often => @space.freshest(count, max_wear: @options.endurance)
    :rarely => @space.next(@cursor, count)
  }
}

// Whether a change makes sense now. Both new changes and those that are read back have to pass.
pub fn Ledger.allows(self, change: Change) -> Bool {
  claim if result and change is :place(_, block) {
    every line in @lines_of(block) { not line.is_retired and line.usage is :free }
  }

  match change {
    :place(_, block) => {
      run = @lines.slice(block.first_line, @end_of(block)) else return false
      block.size > 0 and run.all(line => line.is_available())
    }
    :free(id) => @blocks.has(id)
    :charge(Charge { first_line, count, writes }) => {
      run = @lines.slice(first_line, first_line + count) else return false
      run.all(line => Int(line.wear) + writes <= @options.endurance)
    }
    :retire(line) => line < @lines.size
    :release => true
  }
}

pub fn Ledger.apply(edit self, change: Change) {
  require @allows(change)

  claim only_aged(old @lines, @lines)

  @clock += 1
  match change {
    :place(id, block) => {
      @vacate(id)
      @occupy(id, block)
    }
    :free(id) => @vacate(id)
    :charge(Charge { first_line, count, writes }) => for line in first_line..first_line + count {
      @lines[line].wear += writes
      @reindex(line)
    }
    :retire(line) => {
      @lines[line].is_retired = true
      @reindex(line)
    }
    :release => @wake(due_by: Int.max_value())
  }

  @wake(due_by: @clock)
}

// The line after a block's last one.
pub fn Ledger.end_of(self, block: Block) -> Int {
  block.first_line + @options.lines_for(block.size)
}

pub fn Ledger.lines_of(self, block: Block) -> [Line] { @lines[block.first_line..@end_of(block)] }

fn Ledger.occupy(edit self, id: BlockId, block: Block) {
  @blocks[id] = block
  for line in block.first_line..@end_of(block) {
    @lines[line].usage = :held
    @reindex(line)
  }

  if block.rewrites is :rarely { @cursor = @end_of(block) }
}

fn Ledger.vacate(edit self, id: BlockId) {
  block = @blocks.swap_remove(id) else return
  for line in block.first_line..@end_of(block) {
    if @lines[line].wear == @options.endurance { @lines[line].is_retired = true }
    @lines[line].usage = :resting(@clock + @options.rest)
    @resting.push_back(line)
  }
}

fn Ledger.wake(edit self, due_by: Int) {
  while @resting.first() is some(line)
      and @lines[line].usage is :resting(until)
      and until <= due_by {
    @lines[line].usage = :free
    @reindex(line)
    @resting.pop_front()
  }
}

fn Ledger.reindex(edit self, index: Int) {
  line = @lines[index]
  if line.is_available() { @space.open(index, line.wear) } else { @space.close(index) }
}

// No line has lost recorded wear, or come back from being retired.
spec fn only_aged(before: [Line], after: [Line]) -> Bool {
  after.size == before.size and every index, line in before {
    after[index].wear >= line.wear and (after[index].is_retired or not line.is_retired)
  }
}
