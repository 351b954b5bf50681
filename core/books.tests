import random
import ../memory { PowerLost, SimulatedMemory }
import ../tests/faults { flip }
import ./ledger { Block, BlockId, Charge, Line }

const small = Options { endurance: 100, line_size: 4 }

with Memory = SimulatedMemory.new(400, endurance: 100)

fn zero_the_mark() {
  for address in 396..400 { Memory.write(address, 0) }
}

test "a change outlives a restart, and formatting again is refused" {
  var books = Books.format(small)
  books.commit(:retire(2))
  expect Books.format(small) fails :already_formatted
  expect Books.open().ledger.lines[2].is_retired
}

test "a memory can be too small" with Memory = SimulatedMemory.new(each(0, 219), endurance: 100) {
  expect Books.format(small) fails :memory_too_small
  expect Books.open() fails :not_formatted
}

test "formatting that was cut short can be done again" {
  Memory.cut_power_after(each(0..17))
  expect Books.format(small) fails PowerLost {}
  Memory.restore_power()
  expect Books.open() fails :not_formatted
  expect Books.format(small).ledger.lines == Books.open().ledger.lines
}

test "a new heap doesn't pick up the frames of one whose label was wiped" {
  var books = Books.format(small)
  for _ in 0..100 { books.commit(:retire(2)) }
  zero_the_mark()
  _ = Books.format(small)
  expect not Books.open().ledger.lines[2].is_retired
}

test "a new heap doesn't pick up an old snapshot whose bytes are stuck" {
  var books = Books.format(small)
  for _ in 0..25 { books.commit(:retire(2)) }
  for address in 192..256 { Memory.weaken(address, endurance: 0) }  // These hold the second one.
  zero_the_mark()

  books = Books.format(small)
  address = books.journal.ring.start + (books.journal.head - 1) % books.journal.ring.size
  if each(false, true) { flip(address) }
  expect Books.open().ledger.lines == books.ledger.lines

  books.commit(:retire(5))
  expect Books.open().ledger.lines == books.ledger.lines
}

// Both heaps get the same changes, so an old record would follow on from the new frame before it.
test "a new heap opens as itself, whichever run of an old one's bytes is stuck" {
  set_time_limit(120s)
  var books = Books.format(small)
  change: Change = :charge(Charge { first_line: 0, count: 1, writes: 1 })
  for _ in 0..each(5, 30, 90) { books.commit(change) }

  ring = books.journal.ring
  first = 4 * each(0..ring.size / 4)
  for offset in first..first + each(12, 40) {
    Memory.weaken(ring.start + offset % ring.size, endurance: 0)
  }

  zero_the_mark()
  books = Books.format(small)
  for _ in 0..40 {
    expect Books.open().ledger.lines == books.ledger.lines
    books.commit(change)
  }
}

test "a whole record that makes no sense is damage" {
  var books = Books.format(small)
  books.journal.append([2, 7], () => [])  // This frees a block that isn't there.
  expect Books.open() fails :damaged
}

test "a record that's a bit off and makes no sense is only stale bytes" {
  var books = Books.format(small)
  books.commit(:retire(2))
  books.journal.append([2, 7], () => [])
  address = books.journal.ring.start + books.journal.head - 1
  flip(address)
  expect Books.open().ledger.lines == books.ledger.lines
}

test "a label with no journal is damage" {
  _ = Books.format(small)
  for address in 0..300 { Memory.write(address, 0) }
  expect Books.open() fails :damaged
}

test "a label that doesn't take leaves no heap" {
  Memory.write(399, each(u8(0), '1' ^ 1))
  Memory.weaken(399, endurance: 0)
  expect Books.format(small) fails :journal_worn_out
  expect Books.open() fails :not_formatted
}

test "a format that's refused leaves no heap, even if its mark can't be taken back" {
  for address in 396..399 { Memory.weaken(address, endurance: 1) }
  Memory.write(399, u8(each(0..256)))
  Memory.weaken(399, endurance: 0)
  _ = Books.format(small) catch :journal_worn_out {
    expect Books.open() fails :not_formatted
    return
  }

  expect Books.open().ledger.options == small
}

test "one flipped bit undoes nothing, and two are noticed or undo only the latest changes" {
  var books = Books.format(small)
  var history: List<List<Line>> = [books.ledger.lines]
  for line in 0..3 {
    books.commit(:retire(line))
    history.push(books.ledger.lines)
  }

  // The snapshot takes 22 bytes, and each record 7.
  offset = each(0..50)
  address = books.journal.ring.start + offset
  flip(address, bit: each(0, 7))
  expect Books.open().ledger.lines == books.ledger.lines

  flip(address, bit: 1)
  if offset < 22 {
    expect Books.open() fails :damaged
  } else {
    expect Books.open().ledger.lines == history[min((offset - 22) / 7, 3)]
  }
}

// Stores a change without making it, which would take long on so many lines.
fn Books.store(edit self, change: Change) {
  var record = List<u8>()
  encoding.put_change(edit record, change)
  @journal.append(record, () => panic("a snapshot is due"))
}

// Making each change in turn would take this far past its time limit.
test "a heap opens quickly after a long block has been replaced 110,000 times"
    with Memory = SimulatedMemory.new(8 << 20, endurance: 100_000) {
  set_time_limit(60s)
  var books = Books.format(Options { endurance: 100_000, rest: 1 })
  var block = Block { first_line: 0, size: 1 << 20, rewrites: :rarely }
  for count in 0..=110_000 {
    block.first_line = count % 4 * 32_768
    books.store(:place(1, block))
  }

  expect Books.open().ledger.blocks.values() == [block]
}

// Two blocks of any length come and go, each in two quarters of the lines, and any run is charged.
test "a heap opens quickly with all the records that it has room for, however long their runs"
    with Memory = SimulatedMemory.new(8 << 20, endurance: 100_000) {
  set_time_limit(60s)
  var books = Books.format(Options { endurance: 100_000, line_size: each(u16(1), 32), rest: 0 })
  var rng = random.new(1), blocks = Map<BlockId, Block>(), middle_wear = 0
  (options, line_count) = (books.ledger.options, books.ledger.lines.size)
  quarter = line_count / 4
  while books.journal.head < books.journal.ring.size / 2 - 30 {
    id = u16(rng.below(2))
    first_line = rng.below(quarter)
    if rng.chance(0.2) {
      books.store(:charge(Charge { first_line, count: rng.between(2, 3) * quarter, writes: 1 }))
      middle_wear += 1
    } else if rng.chance(0.2) and blocks.swap_remove(id) is not none {
      books.store(:free(id))
    } else {
      is_low = blocks.get(id) is some(block) and block.first_line / quarter == 2 * id
      start = (2 * id + Int(is_low)) * quarter
      size = (quarter - first_line) * options.line_size
      blocks[id] = Block { first_line: start + first_line, size, rewrites: :often }
      books.store(:place(id, blocks[id]))
    }
  }

  ledger = Books.open().ledger
  expect ledger.blocks == blocks and ledger.lines[quarter].wear == middle_wear
}
