// A CRC-32C doesn't only show that bytes have changed. If a single bit has flipped, it says which.

import crc { crc32c }

pub const checksum_size = 4

const polynomial: u32 = 0x82f6_3b78  // CRC-32C's, with its bits reversed.

// `bytes` ends with a checksum of the rest, which goes on from `seed`. Returns the bytes as they
// were written, if at most one bit has flipped since. Up to 256 MiB, two never pass for one.
pub fn mend(bytes: [u8], seed: u32) -> List<u8>? {
  require bytes.size >= checksum_size

  claim if result is some(mended) { mended.size == bytes.size }

  end = bytes.size - checksum_size
  difference = crc32c(seed, bytes[..end]) ^ bytes.load_le32(end)
  if difference == 0 { return copy bytes }

  // The difference that a bit makes depends only on how far it is from the end.
  var effect: u32 = 1 << 31
  for bit in reverse 0..8 * bytes.size {
    if effect == difference {
      var mended = copy bytes
      flip(edit mended, bit)
      return mended
    }

    effect = (effect >> 1) ^ if (effect & 1) == 1 { polynomial } else { 0 }
  }

  none
}

pub fn flip(edit bytes: [u8], bit: Size) {
  require bit < 8 * bytes.size

  bytes[bit / 8] ^= u8(1) << (bit % 8)
}

pub fn bits_apart(a: [u8], b: [u8]) -> Int {
  require a.size == b.size

  var count = 0
  for index, byte in a { count += (byte ^ b[index]).count_ones() }
  count
}
