// The journal's bytes, as a ring. A position counts bytes from the start of the first lap.

part of journal

const max_ring_size = 1 << 56  // That's the most that any memory has.

// No frame begins later, so that a position that's read back can't overflow. It would take a ring
// of a gigabyte to get there.
pub const max_position = 1 << 62

// A frame that begins there can run on for a lap, and the next try may begin anywhere in it. This
// is safely past all of that, so it also bounds each search for a place that takes a frame.
const max_byte_position = max_position + 4 * max_ring_size

type Position = Int where 0 <= it <= max_position  // Where a frame may begin.
type BytePosition = Int where 0 <= it <= max_byte_position

pub data Ring { start: Size, size: Size, max_laps: Int }
  where size > 0 and start + size <= max_ring_size

// Like `device.store`, but it wraps round.
fn Ring.store(self, position: Int, bytes: [u8]) -> StoreOutcome {
  require position >= 0

  claim if succeeds and result is :stuck(index) { index < bytes.size }

  offset = position % @size
  wrap_at = min(bytes.size, @size - offset)
  if device.store(@start + offset, bytes[..wrap_at]) is :stuck(index) { return :stuck(index) }
  if device.store(@start, bytes[wrap_at..]) is :stuck(index) { return :stuck(wrap_at + index) }
  :stored
}

fn Ring.byte_at(self, position: Int) -> u8 {
  require position >= 0

  Memory.read(@start + position % @size)
}

// How many bits the ring is from holding `bytes`. It stops counting once that's far.
fn Ring.wrong_bits(self, position: BytePosition, bytes: [u8]) -> Int {
  var count = 0
  for index, byte in bytes {
    count += (@byte_at(position + index) ^ byte).count_ones()
    if count > nearly_whole { break }
  }

  count
}
