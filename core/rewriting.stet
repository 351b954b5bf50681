// Changes a block that can't simply be written in place.

part of wearheap

// Retires the line that stopped a write in place, and moves the block with that write made.
fn WearHeap.write_elsewhere(edit self, id: BlockId, bytes: [u8], offset: Int, bad_line: Int) {
  proved require 0 <= bad_line < @books.ledger.lines.size
  proved require @books.ledger.blocks.get(id) is some(block)
    and 0 <= offset <= block.size - bytes.size
  proved require not @books.journal.is_interrupted

  claim keeps_rewrites(old @books.ledger, @books.ledger)
  claim if fails Problem.no_space { @is_full_for_block(id) }
  claim if fails Problem(problem) { problem is :no_space or Books.commit failed _ }

  @retire(bad_line)
  @place(id, @changed_contents(id, bytes, offset), @block(id).rewrites)
}

// What a block should hold after a write.
fn WearHeap.changed_contents(self, id: BlockId, bytes: [u8], offset: Int) -> List<u8> {
  proved require @books.ledger.blocks.get(id) is some(block)
    and 0 <= offset <= block.size - bytes.size

  var contents = @read(id)
  contents[offset..offset + bytes.size].copy_from(bytes)
  contents
}

// Gives a block new contents that a power cut can't tear. They go in its next copy if it has one of
// their size and none of its lines is bad, and otherwise in a new hole.
fn WearHeap.write_atomically(edit self, id: BlockId, block: Block, contents: [u8]) {
  proved require @books.ledger.blocks.get(id) == block, not @books.journal.is_interrupted

  claim keeps_rewrites(old @books.ledger, @books.ledger)
  claim if fails Problem.no_space {
    @books.ledger.blocks.get(id) == block and @is_full_for(contents.size, block.rewrites)
  }

  claim if fails Problem(problem) {
    problem is :no_space | :journal_worn_out or contents.is_empty()
  }

  if Storage.of(@books, block).copies is some(copies)
      and copies.size == contents.size
      and not @books.ledger.lines_of(block).any(line => line.is_retired) {
    bad_line = storage.save(edit @meter, edit @books, copies, contents) else return
    @retire(bad_line)
  }

  @place(id, contents, block.rewrites)
}
