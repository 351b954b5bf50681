// Finds a block a hole and fills it, going on past any lines that turn out to be bad.

part of wearheap

// Puts a block in a new hole. If the id is in use, its old lines are kept until that has worked.
fn WearHeap.place(edit self, id: BlockId, contents: [u8], rewrites: Rewrites) {
  proved require not @books.journal.is_interrupted

  claim if fails Problem.no_space { @is_full_for(contents.size, rewrites) }
  claim if fails { identical(@books.ledger.blocks, old @books.ledger.blocks) }
  claim if succeeds { @has_block(id, contents.size, rewrites) }
  claim every other: BlockId {
    other == id or @books.ledger.blocks.get(other) == (old @books.ledger.blocks).get(other)
  }

  claim if fails Problem(problem) {
    problem is :no_space or contents.is_empty() or Books.commit failed _
  }

  claim if succeeds {
    last WearHeap.try_hole(_, id, block, _) returned true and @books.ledger.blocks.get(id) == block
  }

  if contents.is_empty() { fail Problem.empty_block }
  loop {
    invariant @is_unmoved_since(old self) and not @books.journal.is_interrupted
    decreases (unretired(@books.ledger.lines), Int(@books.ledger.has_resting_lines()))

    if @books.ledger.hole_for(contents.size, rewrites) is some(first_line) {
      if @try_hole(id, Block { first_line, size: contents.size, rewrites }, contents) { return }
    } else if @books.ledger.has_resting_lines() {
      @release()
    } else {
      fail Problem.no_space
    }
  }
}

// Ends every rest.
fn WearHeap.release(edit self) {
  proved require not @books.journal.is_interrupted

  claim @is_unmoved_since(old self)
  claim unretired(@books.ledger.lines) <= unretired(old @books.ledger.lines)
  claim if succeeds {
    not @books.ledger.has_resting_lines() and not @books.journal.is_interrupted
  }

  claim if fails Problem(problem) { problem is :journal_worn_out and Books.commit failed _ }

  @books.commit(:release)
  proof each_line_follows(old @books.ledger, @books.ledger, :release)
  proof retiring_uses_up_lines(old @books.ledger.lines, @books.ledger.lines)
  prove every line in @books.ledger.lines { line.usage is not :resting(_) }
}

// Returns false if one of the hole's lines turned out to be bad, and has been retired.
fn WearHeap.try_hole(edit self, id: BlockId, block: Block, contents: [u8]) -> Bool {
  // This holds before any byte is written to the hole.
  proved require is_well_placed(@books.ledger.lines, @books.ledger.options, block)
  proved require contents.size == block.size, not @books.journal.is_interrupted

  claim if succeeds { not @books.journal.is_interrupted }
  claim if succeeds and not result {
    unretired(@books.ledger.lines) < unretired(old @books.ledger.lines)
  }

  claim if succeeds and result {
    are_blocks_after(:place(id, block), old @books.ledger.blocks, @books.ledger.blocks)
  } else {
    identical(@books.ledger.blocks, old @books.ledger.blocks)
  }

  claim if fails Problem(problem) { problem is :journal_worn_out }
  claim if fails Problem(_) { Books.commit failed _ }

  outcome = storage.fill(edit @meter, edit @books, block, contents)

  change: Change = match outcome {
    :written => :place(id, block)
    :spent(line) | :stuck(line) => :retire(line)
  }

  spec charged = @books.ledger
  prove if change is :retire(line) { block.first_line <= line < block.end(charged.options) }

  // allow(slow-guard): The check only reads the block's own lines.
  @books.commit(change)
  proof each_line_follows(charged, @books.ledger, change)
  prove if change is :retire(line) {
    @books.ledger.lines[line].is_retired and not (old @books.ledger.lines)[line].is_retired
  }

  proof retiring_uses_up_lines(old @books.ledger.lines, @books.ledger.lines)
  outcome is :written
}
