// A CRC-32C doesn't only show that bytes have changed. If a single bit has flipped, it says which.

import crc { crc32c }

pub const checksum_size = 4

const polynomial: u32 = 0x82f6_3b78  // CRC-32C's, with its bits reversed.

// `bytes` ends with a checksum of the rest, which goes on from `seed`. Returns the bytes as they
// were written, if at most one bit has flipped since. Up to 256 MiB, two never pass for one.
pub fn mend(bytes: [u8], seed: u32) -> List<u8>? {
  require bytes.size >= checksum_size

  claim if result is some(mended) { mended.size == bytes.size }

  difference = difference_in(bytes, seed)
  if difference == 0 { return copy bytes }

  // The difference that a bit makes depends only on how far it is from the end.
  var effect: u32 = 1 << 31
  for bit in reverse 0..8 * bytes.size {
    if effect == difference {
      var mended = copy bytes
      flip(edit mended, bit)
      return mended
    }

    effect = a_bit_earlier(effect)
  }

  none
}

// Whether `mend` would succeed for some value of the byte at `index`.
pub fn could_mend(bytes: [u8], seed: u32, index: Size) -> Bool {
  require bytes.size >= checksum_size, index < bytes.size

  // Shifted as if that byte were the last, its own effects are just the top eight bits.
  var difference = difference_in(bytes, seed), effect: u32 = 1 << 31
  for _ in 0..8 * (bytes.size - 1 - index) {
    (difference, effect) = (a_bit_later(difference), a_bit_later(effect))
  }

  for _ in 0..8 * bytes.size {
    if ((difference ^ effect) & 0xff_ffff) == 0 { return true }
    effect = a_bit_earlier(effect)
  }

  false
}

fn difference_in(bytes: [u8], seed: u32) -> u32 {
  require bytes.size >= checksum_size

  end = bytes.size - checksum_size
  crc32c(seed, bytes[..end]) ^ bytes.load_le32(end)
}

fn a_bit_earlier(effect: u32) -> u32 {
  (effect >> 1) ^ if (effect & 1) == 1 { polynomial } else { 0 }
}

fn a_bit_later(effect: u32) -> u32 { (effect <<% 1) ^ ((effect >> 31) * ((polynomial <<% 1) | 1)) }

pub fn flip(edit bytes: [u8], bit: Size) {
  require bit < 8 * bytes.size

  bytes[bit / 8] ^= u8(1) << (bit % 8)
}

pub fn bits_apart(a: [u8], b: [u8]) -> Int {
  require a.size == b.size

  var count = 0
  for index, byte in a { count += (byte ^ b[index]).count_ones() }
  count
}
