import ../memory { Memory, SimulatedMemory }
import ./options { Options }

const small = Options { endurance: 30, line_size: 2, wear_step: 8 }

with Memory = SimulatedMemory.new(400, endurance: 30)

fn first_wear(books: Books) -> List<u32> { books.ledger.lines[..5].map(line => line.wear) }

test "advances double up to the step, and stop at the endurance" {
  var books = Books.format(small), meter = Meter.new(5), recorded = List<u32>()
  for value in 1..=30 {
    expect meter.write(edit books, 0, [u8(value)]) == :written
    recorded.push_unique(books.ledger.lines[0].wear)
  }

  expect recorded == [1, 3, 7, 15, 23, 30]
  expect meter.write(edit books, 0, [31, 1, 1]) == :spent(0)
  expect meter.write(edit books, 0, [30]) == :written
  expect Memory.wear[..3] == [30, 0, 0]
}

test "only lines that change are charged, and neighbors share a record" {
  var books = Books.format(small), meter = Meter.new(5)
  expect meter.write(edit books, 1, [1, 1, 0, 0, 0, 0, 1]) == :written
  expect first_wear(books) == [1, 1, 0, 1, 0] and books.ledger.clock == 2
  expect meter.write(edit books, 2, [2; 4]) == :written
  expect first_wear(books) == [1, 3, 1, 1, 0] and books.ledger.clock == 4
}

test "a retired line and a stuck byte are told apart" {
  var books = Books.format(small), meter = Meter.new(5)
  books.commit(:retire(1))
  Memory.weaken(6, endurance: 0)
  expect meter.write(edit books, 1, [1, 1]) == :spent(1)
  expect meter.write(edit books, 5, [1, 1]) == :stuck(3)
  expect Memory.bytes[..7] == [0, 0, 0, 0, 0, 1, 0]
}
