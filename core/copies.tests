import ../memory { SimulatedMemory }

// These are four copies of two bytes.
const four = Copies { start: 1, size: 2, count: 4 }

with Memory = SimulatedMemory.new(14, endurance: 1_000_000)

fn value() -> List<u8> { device.load(four.current_address(), four.size) }

fn save(contents: [u8]) {
  for patch in four.patches_for(contents) { _ = device.store(patch.address, patch.bytes) }
}

// Gives each copy its own bytes, and one of three tags.
fn scramble(pattern: Int) {
  for index in 0..4 {
    tag = [u8(0), 1, 0xff][pattern / 3.pow(index) % 3]
    _ = device.store(four.address_of(index), [u8(index), u8(index), tag])
  }
}

expect Copies.new(32, size: 4, room: 32) == Copies { start: 32, size: 4, count: 6 }

// Memories in use hold these bytes, so they mustn't change.
test "saves go round the copies" {
  _ = device.store(four.start, four.first_bytes("aa"))
  expect Memory.bytes == [0, 0, 0, 0, 0, 0, 0, 0, 0, 0, 'a', 'a', 0, 0] and value() == "aa"
  for contents in ["bb", "cc", "dd", "ee", "ff"] {
    save(contents)
    expect value() == contents
  }

  expect Memory.bytes == [0, 'f', 'f', 2, 'c', 'c', 1, 'd', 'd', 1, 'e', 'e', 1, 0]
}

test "a new block shows nothing that was there, and writes no byte twice in a round" {
  scramble(each(0..81))
  _ = device.store(four.start, four.first_bytes("aa"))
  expect value() == "aa"
  before = Memory.wear
  for contents in ["bb", "cc", "dd", "ee"] { save(contents) }
  expect value() == "ee"
  for address, wear in Memory.wear { expect wear <= before[address] + 1 }
}

test "whatever the tags are, a torn save is all old or all new" {
  scramble(each(0..81))
  before = value()
  for patch in four.patches_for("zz") {
    for index, byte in patch.bytes {
      expect value() == before
      for torn in 0..256 {
        Memory.write(patch.address + index, u8(torn))
        expect value() == before or value() == "zz"
      }

      Memory.write(patch.address + index, byte)
    }
  }

  expect value() == "zz"
}
