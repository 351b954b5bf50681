// Keeps a frame that didn't count from ever being completed.
//
// A power cut or a stuck byte leaves part of a frame past the live ones, and stuck bytes can keep
// it there. Three things guard against it:
//
// - The seal (see frames.stet) keeps the frame in hand far from whole until its last write. So if
//   it's given up at a stuck byte, no flipped bit can complete it.
// - `torn_starts` guards against a flipped bit that completes a snapshot which a power cut tore.
//   That would hide the records that have since been stored in front of it. It lists the positions
//   past the head where `recover` found that a frame was begun, and each is spoiled before the next
//   record.
// - `loose_ends` guards against a later write that completes a record. A cut may leave any value in
//   its byte, so no write to a byte that such a record lacks is safe. It lists the ends of live
//   frames that such a record may follow, and that byte is treated as stuck until a newer frame has
//   put the record out of reach.
//
// Nothing guards a torn snapshot whose position can't be spoiled, since those bytes have stuck. A
// flipped bit or a later cut can still complete it, which is the known limit in README.md.

part of journal

// Where a live frame ends, and the checksum that a record after it goes on from.
data End { position: BytePosition, checksum: u32 }

fn Journal.spoil_torn_starts(edit self) {
  claim before Ring.store(_, at, bytes) { (old self).are_spare(at, bytes) }

  for position in @torn_starts {
    if position < @head or position + position_size - @tail > @ring.size { continue }
    @spoil_start(position)
  }

  @torn_starts.clear()
}

// Such a frame begins with its own position. This inverts the first byte of that which isn't stuck.
fn Journal.spoil_start(self, position: Position) {
  for index, byte in u64(position).le_bytes() {
    if @store_bytes(position + index, [~byte]) is :stored { return }
  }
}

// Whether some value at `at` would let `recover` find a record after `end`.
fn Journal.could_complete(self, end: End, at: BytePosition, seals: Position?) -> Bool {
  last_start = if @is_in_pieces { at } else { min(at, end.position) }
  for start in max(end.position, at + 1 - position_size - max_record_frame)..=last_start {
    if start == seals { continue }
    header_size = if start > end.position { position_size } else { 0 }
    if header_size > 0 and not @ring.could_hold_position(start, at) { continue }

    bytes = List.filled_by(header_size + max_record_frame, index => @ring.byte_at(start + index))
    for size in 1..=max_record_size {
      if at != start + header_size and (bytes[header_size] ^ u8(size)).count_ones() > 1 { continue }
      frame = bytes[..header_size + 1 + size + checksum_size]
      if at - start < frame.size and checksum.could_mend(frame, end.checksum, at - start) {
        return true
      }
    }
  }

  false
}

// Whether the bytes at a position hold it, give or take one bit and the byte at `at`.
fn Ring.could_hold_position(self, position: BytePosition, at: Int) -> Bool {
  var wrong_bits = 0
  for index, byte in u64(position).le_bytes() {
    if position + index != at {
      wrong_bits += (@byte_at(position + index) ^ byte).count_ones()
    }

    if wrong_bits > 1 { return false }
  }

  true
}
