// The terms that the heap's claims use.

part of wearheap

spec fn WearHeap.has_block(self, id: BlockId, size: Size, rewrites: Rewrites) -> Bool {
  @books.ledger.blocks.get(id) is some(block) and block.size == size and block.rewrites == rewrites
}

spec fn WearHeap.is_full_for(self, size: Size, rewrites: Rewrites) -> Bool {
  is_full(@books.ledger.lines, @books.ledger.options.lines_for(room_for(size, rewrites)))
}

spec fn WearHeap.is_full_for_block(self, id: BlockId) -> Bool {
  @books.ledger.blocks.get(id) is some(block) and @is_full_for(block.size, block.rewrites)
}

spec fn WearHeap.is_on_retired_line(self, id: BlockId) -> Bool {
  @books.ledger.blocks.get(id) is some(block)
    and any line in @books.ledger.lines_of(block) { line.is_retired }
}

spec fn WearHeap.start_of(self, id: BlockId) -> Int {
  (@books.ledger.blocks.get(id)?.first_line else 0) * @books.ledger.options.line_size
}

spec fn WearHeap.found_change(self, id: BlockId, offset: Int, bytes: [u8]) -> Bool {
  @books.ledger.blocks.get(id) is some(block)
    and if block.rewrites is :rolling {
      any Copies.current_address(copies) returned address {
        copies == copies_of(@books, block) and device.found_a_difference(address + offset, bytes)
      }
    } else {
      device.found_a_difference(@start_of(id) + offset, bytes)
    }
}

spec fn WearHeap.is_replaced_by(self, id: BlockId, contents: [u8]) -> Bool {
  @books.ledger.blocks.get(id)?.size != contents.size or @found_change(id, 0, contents)
}

spec fn WearHeap.is_untouched_since(self, before: WearHeap) -> Bool {
  identical(@books, before.books) and @meter.has_credit_of(before.meter)
}

spec fn WearHeap.is_unmoved_since(self, before: WearHeap) -> Bool {
  @books.ledger.options == before.books.ledger.options
    and identical(@books.ledger.blocks, before.books.ledger.blocks)
    and only_aged(before.books.ledger.lines, @books.ledger.lines)
}

spec fn avoids_retired(before: ledger.Ledger, after: ledger.Ledger) -> Bool {
  every id, block in after.blocks {
    before.blocks.get(id) == block or every index in block.first_line..block.end(after.options) {
      not after.lines[index].is_retired
    }
  }
}

spec fn keeps_rewrites(before: ledger.Ledger, after: ledger.Ledger) -> Bool {
  every id, block in after.blocks {
    if before.blocks.get(id) is some(earlier) { block.rewrites == earlier.rewrites }
  }
}

spec fn places_nothing(before: ledger.Ledger, after: ledger.Ledger) -> Bool {
  every id, block in after.blocks { before.blocks.get(id) == block }
}
