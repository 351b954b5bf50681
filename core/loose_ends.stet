// Keeps a record that didn't count from ever being completed.
//
// A power cut or a stuck byte leaves part of a record past the live frames, and stuck bytes can
// keep it there. A cut may leave any value in its byte, so no write to a byte that such a record
// lacks is safe. The journal treats that byte as stuck, until a newer frame has put the record out
// of reach.

part of journal

// Where a live frame ends, and the checksum that a record after it goes on from.
data End { position: BytePosition, checksum: u32 }

// Writes to the ring, and stops at a byte that's stuck or that could complete a record. `seals` is
// where the frame begins that this write is meant to complete.
fn Journal.store(self, position: BytePosition, bytes: [u8], seals: Position? = none) -> Outcome {
  require bytes.size <= max_byte_position - position

  claim if succeeds and result is :stuck(index) { index < bytes.size }

  if @loose_ends.is_empty() { return @ring.store(position, bytes) }
  for index, byte in bytes {
    at = position + index
    if @ring.byte_at(at) == byte { continue }
    if @loose_ends.any(end => @could_complete(end, at, seals)) { return :stuck(index) }
    if @ring.store(at, [byte]) is :stuck(_) { return :stuck(index) }
  }

  :stored
}

// Whether some value at `at` would let `recover` find a record after `end`.
fn Journal.could_complete(self, end: End, at: BytePosition, seals: Position?) -> Bool {
  last_start = if @is_in_pieces { at } else { min(at, end.position) }
  for start in max(end.position, at + 1 - position_size - max_record_frame)..=last_start {
    if start == seals { continue }
    header_size = if start > end.position { position_size } else { 0 }
    if header_size > 0 and not @ring.could_hold_position(start, at) { continue }

    bytes = List.filled_by(header_size + max_record_frame, index => @ring.byte_at(start + index))
    for size in 1..=max_record_size {
      if at != start + header_size and (bytes[header_size] ^ u8(size)).count_ones() > 1 { continue }
      frame = bytes[..header_size + 1 + size + checksum_size]
      if at - start < frame.size and checksum.could_mend(frame, end.checksum, at - start) {
        return true
      }
    }
  }

  false
}

// Whether the bytes at a position hold it, give or take one bit and the byte at `at`.
fn Ring.could_hold_position(self, position: BytePosition, at: Int) -> Bool {
  var wrong_bits = 0
  for index, byte in u64(position).le_bytes() {
    if position + index != at {
      wrong_bits += (@byte_at(position + index) ^ byte).count_ones()
    }

    if wrong_bits > 1 { return false }
  }

  true
}
