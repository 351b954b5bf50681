import random

type Message = List<u8> where it.size <= 24

fn flipped(take bytes: List<u8>, bit: Int) -> List<u8> {
  bytes[bit / 8] ^= u8(1) << (bit % 8)
  bytes
}

test "one flipped bit is mended, and two are refused" (message: Message, seed: u32, other: Size) {
  whole = concat([message, crc32c(seed, message).le_bytes()])
  expect mend(whole, seed) == whole

  second = other % (8 * whole.size)
  for bit in 0..8 * whole.size {
    once = flipped(whole, bit)
    expect mend(once, seed) == whole and bits_apart(once, whole) == 1
    if bit != second { expect mend(flipped(once, second), seed) is none }
  }
}

test "a byte could mend a frame just if one of its values does" (message: Message, seed: u32) {
  var rng = random.new(seed), bytes = concat([message, crc32c(seed, message).le_bytes()])
  index = rng.below(bytes.size)
  bytes[index] = u8(rng.below(256))
  for _ in 0..rng.below(3) { flip(edit bytes, rng.below(8 * bytes.size)) }

  could = could_mend(bytes, seed, index)
  var mending_values = 0
  for value in 0..256 {
    bytes[index] = u8(value)
    if mend(bytes, seed) is not none { mending_values += 1 }
  }

  expect could == (mending_values > 0)
}
