// What a leftover is, in terms of the blocks and not the lines.

part of leftovers

// No block's contents or tags are at this address. A rolling block's contents are in the copy that
// its tags were last found to pick.
spec fn is_leftover(books: Books, address: Int) -> Bool {
  every _, block in books.ledger.blocks {
    if block.rewrites is :rolling {
      copies = copies_of(books, block)
      if copies.start <= address < copies.end() {
        not copies.has_tag_at(address)
          and last Copies.current_address(copies) returned start
          and not start <= address < start + block.size
      }
    } else {
      start = block.first_line * books.ledger.options.line_size
      not start <= address < start + block.size
    }
  }
}
