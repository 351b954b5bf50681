type Message = List<u8> where it.size <= 24

fn flipped(take bytes: List<u8>, bit: Int) -> List<u8> {
  bytes[bit / 8] ^= u8(1) << (bit % 8)
  bytes
}

test "one flipped bit is mended, and two are refused" (message: Message, seed: u32, other: Size) {
  whole = concat([message, crc32c(seed, message).le_bytes()])
  expect mend(whole, seed) == whole

  second = other % (8 * whole.size)
  for bit in 0..8 * whole.size {
    once = flipped(whole, bit)
    expect mend(once, seed) == whole and bits_apart(once, whole) == 1
    if bit != second { expect mend(flipped(once, second), seed) is none }
  }
}
