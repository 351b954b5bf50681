// How a block's bytes are kept in its lines: once, at their start, or as a rolling block's copies.

import ./books { Books }
import ./copies { Copies }
import ./ledger { Block }
import ./meter { Meter, WriteOutcome, only_charged }
import ./problem { Problem }

// Only a rolling block has `copies`.
pub type Storage { start: Size, pub readonly size: Size, pub readonly copies: Copies? }
  claim @start + @size <= 1 << 56 and if @copies is some(copies) { copies.size == @size }

// The address after the last byte that the block uses.
spec fn Storage.end(self) -> Int { @copies?.end() else @start + @size }

pub fn Storage.of(books: Books, block: Block) -> Storage {
  proved require books.ledger.could_hold(block)

  claim result.end() <= books.journal.ring.start

  Storage {
    start: address_of(books, block),
    size: block.size,
    copies: if block.rewrites is :rolling { copies_of(books, block) } else { none },
  }
}

// Where the block's bytes are now.
pub fn Storage.value_address(self) -> Size {
  claim result + @size <= @end()

  @copies?.current_address() else @start
}

// Where a part of them is.
pub fn Storage.address_in(self, offset: Int, size: Size) -> Size {
  if not 0 <= offset <= @size - size { fail Problem.out_of_range }
  @value_address() + offset
}

pub fn Storage.has_tag_at(self, address: Size) -> Bool { @copies?.has_tag_at(address) == true }

// Writes a block's first contents to its hole.
pub fn fill(edit meter: Meter, edit books: Books, block: Block, contents: [u8]) -> WriteOutcome {
  proved require books.ledger.could_hold(block), contents.size == block.size
  proved require meter.line_count() == books.ledger.lines.size, not books.journal.is_interrupted

  claim only_charged(old books.ledger, books.ledger)
  claim meter.line_count() == books.ledger.lines.size
  claim if succeeds { not books.journal.is_interrupted }
  claim if succeeds and result is :spent(line) | :stuck(line) {
    block.first_line <= line < block.end(books.ledger.options)
  }

  claim if fails Problem(problem) { problem is :journal_worn_out }
  claim if fails Problem(_) { Books.commit failed _ }

  storage = Storage.of(books, block)
  copies = storage.copies else return meter.write(edit books, storage.start, contents)
  meter.write(edit books, storage.start, copies.first_bytes(contents))
}

// Writes a rolling block's new contents to its next copy. Returns the line that stopped it, if any.
pub fn save(edit meter: Meter, edit books: Books, copies: Copies, contents: [u8]) -> Size? {
  proved require copies.end() <= books.journal.ring.start, contents.size == copies.size
  proved require meter.line_count() == books.ledger.lines.size, not books.journal.is_interrupted

  claim only_charged(old books.ledger, books.ledger)
  claim meter.line_count() == books.ledger.lines.size
  claim if succeeds { not books.journal.is_interrupted }
  claim if succeeds and result is some(line) { line < books.ledger.lines.size }
  claim if fails Problem(problem) { problem is :journal_worn_out }

  for patch in copies.patches_for(contents) {
    invariant only_charged(old books.ledger, books.ledger) and not books.journal.is_interrupted
    invariant meter.line_count() == books.ledger.lines.size

    outcome = meter.write(edit books, patch.address, patch.bytes, is_rolling: true)
    if outcome is :spent(line) | :stuck(line) { return line }
  }

  none
}

fn address_of(books: Books, block: Block) -> Size {
  proved require books.ledger.could_hold(block)

  claim result == block.first_line * books.ledger.options.line_size
  claim result + block.size <= books.journal.ring.start

  block.first_line * books.ledger.options.line_size
}

pub fn copies_of(books: Books, block: Block) -> Copies {
  proved require books.ledger.could_hold(block), block.rewrites is :rolling

  claim result.start == address_of(books, block) and result.size == block.size
  claim result.end()
    <= block.end(books.ledger.options) * books.ledger.options.line_size
    <= books.journal.ring.start

  options = books.ledger.options
  room = block.line_count(options) * options.line_size
  Copies.new(address_of(books, block), block.size, room)
}
