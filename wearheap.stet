// An allocator for memory with limited write endurance. It keeps frequently rewritten blocks on the
// freshest lines, rests freed space, and appends its own bookkeeping through a rotating area.
//
// A heap lives in whatever provides the Memory port, so make all of its calls with the same one.
// This file has just those calls. README.md explains their terms, and core/ has the rest.

pub module

must only panic explicitly

part core/placement, core/proofs/wearheap, core/rewriting

import ./core/advice
import ./core/books { Books }
import ./core/copies { Copies }
import ./core/device
import ./core/ledger { Change, are_blocks_after, room_for }
import ./core/leftovers
import ./core/meter { Meter }
import ./core/options
import ./core/problem
import ./core/report
import ./core/rules { is_full, is_well_placed, only_aged, retiring_uses_up_lines, unretired }
import ./core/state { each_line_follows }
import ./core/storage { Storage, copies_of }
import ./memory { Memory, PowerLost }

pub type Block = ledger.Block
pub type BlockId = ledger.BlockId
pub type Endurance = options.Endurance
pub type LineReport = report.LineReport
pub type LineSize = options.LineSize
pub type LineState = report.LineState
pub type Move = advice.Move
pub type Options = options.Options
pub type Problem = problem.Problem
pub type Reason = advice.Reason
pub type Report = report.Report
pub type Rewrites = ledger.Rewrites
pub type WearStep = options.WearStep

// It can't be copied, since two heaps in one memory would overwrite each other.
pub unique type WearHeap { books: Books, meter: Meter }
  claim @meter.line_count() == @books.ledger.lines.size
  // No call lowers a line's recorded wear, or brings back a retired line.
  claim every method { only_aged(old @books.ledger.lines, @books.ledger.lines) }
  claim every method { @books.ledger.options == old @books.ledger.options }
  // A block that's new or has moved isn't on a retired line.
  claim every method { avoids_retired(old @books.ledger, @books.ledger) }
  // A block is rewritten as often as it was first said to be, wherever it moves.
  claim every pub method { keeps_rewrites(old @books.ledger, @books.ledger) }
  // Blocks are only made or moved by `try_hole`, whose callers prove that they chose the right
  // hole.
  claim every pub method {
    WearHeap.try_hole returned true or places_nothing(old @books.ledger, @books.ledger)
  }

// Makes an empty heap that fills the memory. It refuses a memory that already holds one.
pub fn WearHeap.format(options: Options) -> WearHeap fails PowerLost | Problem uses Memory {
  claim never uses Memory.write except [device.store]

  WearHeap.of(Books.format(options))
}

// Opens the heap that the memory holds, after a restart or a power cut. There's nothing to close.
pub fn WearHeap.open() -> WearHeap fails Problem uses Memory {
  claim Memory.write never called

  // Whatever bytes the memory holds, it returns a heap or fails.
  claim never panics except [memory.outside]
  claim terminates

  WearHeap.of(Books.open())
}

fn WearHeap.of(take books: Books) -> WearHeap {
  WearHeap { meter: Meter.new(books.ledger.lines.size), books }
}

// Makes a block that holds `contents`. After a power cut, it's either whole or not there.
pub fn WearHeap.allocate(edit self, id: BlockId, contents: [u8], rewrites: Rewrites)
    fails PowerLost | Problem uses Memory {
  claim never uses Memory.write except [device.store]
  claim terminates
  claim if fails Problem.no_space { @is_full_for(contents.size, rewrites) }
  claim if succeeds { @has_block(id, contents.size, rewrites) }

  // A sound request is refused for nothing but a lack of space or a failure of the journal.
  claim if fails Problem(problem) and not (old self).has(id) and not contents.is_empty() {
    problem is :no_space or old @books.journal.is_interrupted or Books.commit failed _
  }

  @books.check_current()
  if @has(id) { fail Problem.id_in_use }
  @place(id, contents, rewrites)
}

// Frees a block, whose lines then rest. Its bytes stay in the memory until a `wipe`.
pub fn WearHeap.free(edit self, id: BlockId) fails PowerLost | Problem uses Memory {
  claim never uses Memory.write except [device.store]
  claim if succeeds {
    are_blocks_after(:free(id), old @books.ledger.blocks, @books.ledger.blocks)
  }

  _ = @block(id)
  @books.commit(:free(id))
}

pub fn WearHeap.has(self, id: BlockId) -> Bool { @books.ledger.blocks.has(id) }

pub fn WearHeap.read(self, id: BlockId) -> List<u8> fails Problem uses Memory {
  claim Memory.write never called

  block = @block(id)
  device.load(Storage.of(@books, block).value_address(), block.size)
}

// Fills `out` from a part of a block.
pub fn WearHeap.read_into(self, id: BlockId, edit out: [u8], offset: Int = 0) fails Problem
    uses Memory {
  claim Memory.write never called

  device.load_into(Storage.of(@books, @block(id)).address_in(offset, out.size), edit out)
}

// Changes a block, or a part of it, in place. Only the bytes that differ are written, and a power
// cut can leave some of them new, some old and one garbled. If a line can't take the write, it's
// retired and the block moves. A rolling block is changed in its next copy, so it's left all old or
// all new by a power cut, and all old by a refusal.
pub fn WearHeap.write(edit self, id: BlockId, bytes: [u8], offset: Int = 0)
    fails PowerLost | Problem uses Memory {
  claim never uses Memory.write except [device.store]
  claim terminates
  claim if fails Problem.no_space { @is_full_for_block(id) }
  claim if fails Problem.partly_written { @is_full_for_block(id) or Books.commit failed _ }
  claim if fails Problem.partly_written { (old @books.ledger.blocks).get(id)?.rewrites != :rolling }

  // Unless it finds a byte to change, it writes nothing and records no wear. `Meter.write` claims
  // the first of those for the bytes that it's given.
  claim never uses Memory.write except [
    Meter.write,
    WearHeap.write_elsewhere,
    WearHeap.write_atomically,
  ]
  claim before Meter.write(_, _, at, given, _) {
    (old self).found_change(id, offset, bytes)
      or ((old self).start_of(id) == at - offset and given == bytes)
  }

  claim before WearHeap.write_elsewhere { (old self).found_change(id, offset, bytes) }
  claim before WearHeap.write_atomically { (old self).found_change(id, offset, bytes) }
  claim (old self).found_change(id, offset, bytes) or @is_untouched_since(old self)

  block = @block(id)
  address = Storage.of(@books, block).address_in(offset, bytes.size)
  if block.rewrites is :rolling {
    if device.holds(address, bytes) { return }
    return @write_atomically(id, block, @changed_contents(id, bytes, offset))
  }

  // Without this step the proof is very slow in a program that adds the package.
  prove address == @start_of(id) + offset
  match @meter.write(edit @books, address, bytes) {
    :written => {}
    :spent(line) => @write_elsewhere(id, bytes, offset, bad_line: line)
    :stuck(line) => @write_elsewhere(id, bytes, offset, bad_line: line) catch Problem(_) {
      fail Problem.partly_written
    }
  }
}

// Gives a block new contents, of any size, in a new hole. After a power cut it has all of the old
// ones or all of the new. That takes more bookkeeping than `write` does. For a rolling block
// that keeps its size, it's the same as `write`.
pub fn WearHeap.replace(edit self, id: BlockId, contents: [u8]) fails PowerLost | Problem
    uses Memory {
  claim never uses Memory.write except [device.store]
  claim terminates
  claim if fails Problem.no_space {
    @books.ledger.blocks.get(id) is some(block) and @is_full_for(contents.size, block.rewrites)
  }

  // Given the contents that the block has, it writes nothing and records no wear.
  claim never uses Memory.write except [WearHeap.write_atomically]
  claim never uses Books.commit except [WearHeap.write_atomically]
  claim before WearHeap.write_atomically { (old self).is_replaced_by(id, contents) }

  block = @block(id)
  is_unchanged = contents.size == block.size
    and device.holds(Storage.of(@books, block).value_address(), contents)
  if not is_unchanged { @write_atomically(id, block, contents) }
}

// Stops a line from ever being allocated again, or written by anything but `wipe`. A block that's
// on it can still be read, and moves when a write would change the line.
pub fn WearHeap.retire(edit self, line: Int) fails PowerLost | Problem uses Memory {
  claim never uses Memory.write except [device.store]
  claim if succeeds { @books.ledger.lines.get(line)?.is_retired == true }
  claim if succeeds { not @books.journal.is_interrupted }
  claim identical(@books.ledger.blocks, old @books.ledger.blocks)
  claim if fails Problem(problem)
      and not old @books.journal.is_interrupted
      and 0 <= line < @books.ledger.lines.size {
    problem is :journal_worn_out
  }

  @books.check_current()
  if not 0 <= line < @books.ledger.lines.size { fail Problem.out_of_range }
  if not @books.ledger.lines[line].is_retired {
    @books.commit(:retire(line))
    proof each_line_follows(old @books.ledger, @books.ledger, :retire(line))
  }
}

// Returns the wear map, and the blocks to pass to `move`. It can be printed.
pub fn WearHeap.report(self) -> Report { report.of(@books) }

// Moves a block if that's worthwhile now and there's a hole for it, and returns whether it did. If
// only resting space has such a hole, that's released. After a power cut, the block is whole in one
// place or the other.
pub fn WearHeap.move(edit self, id: BlockId) -> ignorable Bool fails PowerLost | Problem
    uses Memory {
  claim never uses Memory.write except [device.store]
  claim terminates
  claim if succeeds and @is_on_retired_line(id) { not result and @is_full_for_block(id) }

  // A block's move only fails for what would stop any other, so it can't hold up a report's list.
  claim if fails Problem(problem) and (old self).has(id) {
    problem is :needs_reopening | :journal_worn_out
  }

  block = @block(id)
  loop {
    invariant @is_unmoved_since(old self) and not @books.journal.is_interrupted
    decreases (unretired(@books.ledger.lines), Int(@books.ledger.has_resting_lines()))

    match advice.advise(@books.ledger, @books.ledger.space, block) {
      :stay => {
        if not advice.gains_from_release(@books.ledger, block) { return false }
        @release()
      }
      :go_anywhere => {
        @place(id, @read(id), block.rewrites) catch Problem.no_space { return false }
        return true
      }
      :go_to(first_line) => {
        if @try_hole(id, Block { ..block, first_line }, @read(id)) { return true }
      }
    }
  }
}

// Sets all leftovers to zero. Those are the bytes in the lines that aren't a block's contents or a
// rolling block's tags. Returns the lines that couldn't be cleared, in rising order, and retires
// them. No block moves or changes, and after a power cut another wipe finishes the job.
pub fn WearHeap.wipe(edit self) -> List<Size> fails PowerLost | Problem uses Memory {
  claim never uses Memory.write except [device.store]
  claim terminates
  claim identical(@books.ledger.blocks, old @books.ledger.blocks)
  claim if fails Problem(problem) { problem is :needs_reopening | :journal_worn_out }

  // Apart from its bookkeeping, it only writes zeros over leftovers.
  claim never uses Memory.write except [leftovers.clear, Books.commit]

  // The answer is what's read back once all of the clearing is done.
  claim before leftovers.clear { leftovers.find_lines.calls.size == 1 }
  claim if succeeds { leftovers.find_lines.calls.size == 2 }
  claim if succeeds { last leftovers.find_lines returned lines and lines == result }

  claim if succeeds {
    every line in result { @books.ledger.lines.get(line)?.is_retired == true }
  }

  @books.check_current()
  @meter.wipe(edit @books, leftovers.find_lines(@books))
  uncleared = leftovers.find_lines(@books)
  for line in uncleared { @retire(line) }
  uncleared
}

fn WearHeap.block(self, id: BlockId) -> Block {
  @books.check_current()
  @books.ledger.blocks.get(id) else fail Problem.unknown_block
}
