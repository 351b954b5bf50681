import ../memory { Memory, PowerLost, SimulatedMemory }
import ./options { Options }

const small = Options { endurance: 30, line_size: 2, wear_step: 8 }

with Memory = SimulatedMemory.new(400, endurance: 30)

fn first_wear(books: Books) -> List<u32> { books.ledger.lines[..5].map(line => line.wear) }

test "advances double up to the step, and stop at the endurance" {
  var books = Books.format(small), meter = Meter.new(5), recorded = List<u32>()
  for value in 1..=30 {
    expect meter.write(edit books, 0, [u8(value)]) == :written
    recorded.push_unique(books.ledger.lines[0].wear)
  }

  expect recorded == [1, 3, 7, 15, 23, 30]
  expect meter.write(edit books, 0, [31, 1, 1]) == :spent(0)
  expect meter.write(edit books, 0, [30]) == :written
  expect Memory.wear[..3] == [30, 0, 0]
}

test "only lines that change are charged, and neighbors share a record" {
  var books = Books.format(small), meter = Meter.new(5)
  expect meter.write(edit books, 1, [1, 1, 0, 0, 0, 0, 1]) == :written
  expect first_wear(books) == [1, 1, 0, 1, 0] and books.ledger.clock == 2
  expect meter.write(edit books, 2, [2; 4]) == :written
  expect first_wear(books) == [1, 3, 1, 1, 0] and books.ledger.clock == 4
}

test "a retired line and a stuck byte are told apart" {
  var books = Books.format(small), meter = Meter.new(5)
  books.commit(:retire(1))
  Memory.weaken(6, endurance: 0)
  expect meter.write(edit books, 1, [1, 1]) == :spent(1)
  expect meter.write(edit books, 5, [1, 1]) == :stuck(3)
  expect Memory.bytes[..7] == [0, 0, 0, 0, 0, 1, 0]
}

test "rolling writes pay once for each pass through a line" {
  var books = Books.format(Options { ..small, line_size: 4, wear_step: 1 }), meter = Meter.new(5)
  for round in 1..=30 {
    for address in [0, 3, 6, 9] {
      expect meter.write(edit books, address, [u8(round); 3], is_rolling: true) == :written
      expect first_wear(books)[(address + 2) / 4] == round
    }

    expect first_wear(books) == [u32(round), u32(round), u32(round), 0, 0]
  }

  expect meter.write(edit books, 0, [31], is_rolling: true) == :spent(0)
}

test "a rolling write pays again for bytes that a power cut may have reached" {
  var books = Books.format(Options { ..small, line_size: 4, wear_step: 1 }), meter = Meter.new(5)
  expect meter.write(edit books, 0, [1], is_rolling: true) == :written
  Memory.cut_power_after(0)
  expect meter.write(edit books, 1, [1], is_rolling: true) fails PowerLost {}
  Memory.restore_power()
  expect meter.write(edit books, 1, [1], is_rolling: true) == :written
  expect Memory.wear[1] == 2 and first_wear(books)[0] == 2
}

test "a line that's retired partway through a round takes no more of it" {
  var books = Books.format(small), meter = Meter.new(5)
  expect meter.write(edit books, 0, [1], is_rolling: true) == :written
  books.commit(:retire(0))
  expect meter.write(edit books, 1, [1], is_rolling: true) == :spent(0)
}

test "a wipe pays for each line that has a write left, even a retired one" {
  var books = Books.format(small), meter = Meter.new(5)
  for value in 1..=30 { expect meter.write(edit books, 0, [u8(value)]) == :written }
  books.commit(:retire(2))
  records = books.ledger.clock
  for address in 2..10 { Memory.write(address, 7) }
  meter.wipe(edit books, [0, 1, 2, 4])
  expect Memory.bytes[..10] == [30, 0, 0, 0, 0, 0, 7, 7, 0, 0]
  expect first_wear(books) == [30, 1, 1, 0, 1] and books.ledger.clock == records + 2
}

test "a rolling write pays again after a wipe" {
  var books = Books.format(Options { ..small, line_size: 4, wear_step: 1 }), meter = Meter.new(5)
  expect meter.write(edit books, 0, [1], is_rolling: true) == :written
  meter.wipe(edit books, [0])
  expect Memory.bytes[0] == 0
  expect meter.write(edit books, 1, [1], is_rolling: true) == :written
  expect first_wear(books)[0] == 3
}
