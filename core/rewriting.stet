// Changes a block that can't simply be written in place.

part of wearheap

fn WearHeap.write_elsewhere(edit self, id: BlockId, bytes: [u8], offset: Int, bad_line: Int) {
  proved require 0 <= bad_line < @books.ledger.lines.size
  proved require @books.ledger.blocks.get(id) is some(block)
    and 0 <= offset <= block.size - bytes.size
  proved require not @books.journal.is_interrupted

  claim keeps_rewrites(old @books.ledger, @books.ledger)
  claim if fails Problem.no_space { @is_full_for_block(id) }
  claim if fails Problem(problem) { problem is :no_space or Books.commit failed _ }

  @retire(bad_line)
  @place(id, @changed_contents(id, bytes, offset), @block(id).rewrites)
}

// What a block should hold after a write.
fn WearHeap.changed_contents(self, id: BlockId, bytes: [u8], offset: Int) -> List<u8> {
  proved require @books.ledger.blocks.get(id) is some(block)
    and 0 <= offset <= block.size - bytes.size

  var contents = @read(id)
  contents[offset..offset + bytes.size].copy_from(bytes)
  contents
}

// Puts a rolling block's new contents in its next copy, or in a new hole if one of its lines is
// bad.
fn WearHeap.save(edit self, id: BlockId, contents: [u8]) {
  proved require @books.ledger.blocks.get(id) is some(block)
    and block.rewrites is :rolling
    and block.size == contents.size
  proved require not @books.journal.is_interrupted

  claim keeps_rewrites(old @books.ledger, @books.ledger)
  claim if fails Problem.no_space { @is_full_for_block(id) }
  claim if fails Problem(problem) { problem is :no_space | :journal_worn_out }

  block = @block(id)
  if not @books.ledger.lines_of(block).any(line => line.is_retired) {
    bad_line = @write_patches(@copies_of(block).patches_for(contents)) else return
    @retire(bad_line)
  }

  @place(id, contents, :rolling)
}

// Returns the line that stopped them, if any did.
fn WearHeap.write_patches(edit self, patches: [Patch]) -> Size? {
  proved require not @books.journal.is_interrupted
  proved require every patch in patches {
    patch.address + patch.bytes.size <= @books.journal.ring.start
  }

  claim only_charged(old @books.ledger, @books.ledger)
  claim if succeeds { not @books.journal.is_interrupted }
  claim if succeeds and result is some(line) { line < @books.ledger.lines.size }
  claim if fails Problem(problem) { problem is :journal_worn_out }

  for patch in patches {
    invariant only_charged(old @books.ledger, @books.ledger) and not @books.journal.is_interrupted
    invariant @meter.line_count() == @books.ledger.lines.size

    outcome = @meter.write(edit @books, patch.address, patch.bytes, is_rolling: true)
    if outcome is :spent(line) | :stuck(line) { return line }
  }

  none
}
