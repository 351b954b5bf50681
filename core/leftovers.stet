// Finds and clears leftovers, which are the bytes in the lines that aren't a block's contents or a
// rolling block's tags.

part proofs/leftovers

import ../memory { Memory }
import ./books { Books }
import ./copies { Copies }
import ./device
import ./meter { are_rising_below }
import ./storage { Storage, copies_of }

// The lines that have a leftover that isn't zero.
pub fn find_lines(books: Books) -> List<Size> {
  claim are_rising_below(result, books.ledger.lines.size)
  claim every line in 0..books.ledger.lines.size {
    any find_in_line(_, searched) returned found {
      searched == line and result.has(line) == not found.is_empty()
    }
  }

  var lines = List<Size>()
  for line in 0..books.ledger.lines.size {
    if not find_in_line(books, line).is_empty() { lines.push(line) }
  }

  lines
}

// The addresses of a line's leftovers that aren't zero.
fn find_in_line(books: Books, line: Size) -> List<Size> {
  proved require line < books.ledger.lines.size

  spec from = line * books.ledger.options.line_size
  spec to = from + books.ledger.options.line_size

  claim every address in result {
    from <= address < to and is_leftover(books, address) and device.found_a_difference(address, [0])
  }

  claim every address in from..to {
    not is_leftover(books, address) or result.has(address) or Memory.read(address) returned 0
  }

  // Without this, `is_leftover` would let off all of a rolling block's copies.
  claim if books.ledger.lines[line].usage is :held(id)
      and books.ledger.blocks.get(id) is some(block)
      and block.rewrites is :rolling {
    any Copies.current_address(copies) returned _ { copies == copies_of(books, block) }
  }

  line_size = books.ledger.options.line_size
  var found = device.find_nonzero(line * line_size, line_size)

  // Only the block that holds the line reaches into it.
  prove every other, block in books.ledger.blocks {
    books.ledger.lines[line].usage == :held(other)
      or to <= block.first_line * line_size
      or block.end(books.ledger.options) * line_size <= from
  }

  :held(id) = books.ledger.lines[line].usage else return found
  kept = Storage.of(books, books.ledger.blocks[id])
  start = kept.value_address()
  found.retain(address => not start <= address < start + kept.size and not kept.has_tag_at(address))
  found
}

// It goes on past a stuck byte, so that as little as possible is left of a secret.
pub fn clear(books: Books, line: Size) {
  proved require line < books.ledger.lines.size

  claim before Memory.write(at, value) { value == 0 and is_leftover(books, at) }

  for address in find_in_line(books, line) { _ = device.store(address, [0]) }
}
