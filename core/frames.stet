// Makes one try at writing one frame. After `stuck`, the next try may begin just past that index.

part of journal

// One flipped bit and one that's mended could make up a difference of this many.
const nearly_whole = 2

// Writes a whole snapshot, or the frame that comes before its pieces.
fn Journal.write_snapshot_frame(
  edit self,
  payload: [u8],
  position: BytePosition,
  seed: u32,
) -> StoreOutcome {
  require @head <= position

  claim @ring == old @ring and @tail == old @tail
  claim if succeeds and result is :stored { @head > position } else { @head == old @head }
  claim if succeeds { position <= max_position and not @is_interrupted }
  claim if succeeds and result is :stuck(index) { index < @ring.size }

  @frame.clear()
  @frame.put_le64(u64(position))
  leb128.put(edit @frame, u64(payload.size))
  @frame.extend(payload)
  @write_frame(position, seed)
}

// Writes a record or a piece. If it's resumed past the head, it has to say where it is.
fn Journal.write_record_frame(edit self, payload: [u8], position: BytePosition) -> StoreOutcome {
  require payload.size <= max_record_size, @head <= position

  claim @ring == old @ring and @tail == old @tail
  claim if succeeds and result is :stored { @head > position } else { @head == old @head }
  claim if succeeds { position <= max_position and not @is_interrupted }
  claim if succeeds and result is :stuck(index) { index < @ring.size }
  claim if fails Problem(problem) { problem is :journal_worn_out }

  @frame.clear()
  if position > @head { @frame.put_le64(u64(position)) }
  @frame.push(u8(payload.size))
  @frame.extend(payload)
  @write_frame(position, seed: @checksum)
}

// Ends `frame` with its checksum, and writes it.
fn Journal.write_frame(edit self, position: BytePosition, seed: u32) -> StoreOutcome {
  require @head <= position

  // It never writes over a live frame, which a power cut would leave with nothing in its place.
  claim before Ring.store(_, at, bytes) { (old self).are_spare(at, bytes) }

  claim @ring == old @ring and @tail == old @tail
  claim if succeeds and result is :stored { @head > position } else { @head == old @head }
  claim if succeeds { position <= max_position and not @is_interrupted }
  claim if succeeds and result is :stuck(index) { index < @ring.size }
  claim if fails Problem(problem) { problem is :journal_worn_out }

  checksum = crc32c(seed, @frame)
  @frame.put_le32(checksum)
  end = position + @frame.size
  if end - @tail > @ring.size
      or end.ceil_div(@ring.size) > @ring.max_laps
      or position > max_position {
    fail Problem.journal_worn_out
  }

  @is_interrupted = true
  outcome = @store_seal_last(position)
  @is_interrupted = false
  if outcome is :stored { (@head, @checksum) = (end, checksum) }
  outcome
}

// Stores `frame` so that it's far from whole until the last write. A frame that's given up can't be
// spoiled afterward, since its bytes may just have worn out. So one byte of its checksum, the seal,
// is kept for last.
fn Journal.store_seal_last(self, position: Position) -> StoreOutcome {
  require @frame.size >= checksum_size

  claim if succeeds and result is :stuck(index) { index < @frame.size }

  (seal, is_far) = @choose_seal(position)
  if not is_far {
    if @ring.wrong_bits(position, @frame) == 0 { return :stored }
    if @store_bytes(position + seal, [~@frame[seal]]) is :stuck(_) { return :stuck(seal) }
  }

  if @store_bytes(position, @frame[..seal]) is :stuck(index) {
    // The next try has to begin past the seal, unless this frame can do without it.
    return :stuck(if @stays_far_without_seal(position, stuck: index, seal) { index } else { seal })
  }

  for index in seal + 1..@frame.size {
    if @store_bytes(position + index, [@frame[index]]) is :stuck(_) { return :stuck(index) }
  }

  if @store_bytes(position + seal, [@frame[seal]], seals: position) is :stuck(_) {
    return :stuck(seal)
  }

  :stored
}

// Whether a frame that stopped at a stuck byte stays far from whole, if the next try begins just
// past that byte.
fn Journal.stays_far_without_seal(self, position: Position, stuck: Size, seal: Size) -> Bool {
  require stuck < seal < @frame.size

  // That try won't match a whole checksum by chance, so the frame can rely on all the bytes that it
  // lacks. But it may match the end of one, so inside the checksum only the stuck byte counts.
  is_in_checksum = stuck >= @frame.size - checksum_size
  lacking = @frame[stuck..if is_in_checksum { stuck + 1 } else { seal }]
  @ring.wrong_bits(position + stuck, lacking) > nearly_whole
}

// Returns the checksum's last byte that the ring is far from, and true. If there's none, it's the
// nearest one, which can be inverted with no risk that a power cut there completes the frame.
fn Journal.choose_seal(self, position: Position) -> (Size, Bool) {
  require @frame.size >= checksum_size

  claim @frame.size - checksum_size <= result.0 < @frame.size

  var nearest = @frame.size - 1, fewest = nearly_whole
  for index in reverse @frame.size - checksum_size..@frame.size {
    wrong_bits = @ring.wrong_bits(position + index, [@frame[index]])
    if wrong_bits > nearly_whole { return (index, true) }
    if wrong_bits < fewest { (nearest, fewest) = (index, wrong_bits) }
  }

  (nearest, false)
}

// Like `Ring.store`, but it also stops at a byte that could complete a record which didn't count.
// `seals` is where the frame begins that this write is meant to complete.
fn Journal.store_bytes(
  self,
  position: BytePosition,
  bytes: [u8],
  seals: Position? = none,
) -> StoreOutcome {
  require bytes.size <= max_byte_position - position

  claim if succeeds and result is :stuck(index) { index < bytes.size }

  if @loose_ends.is_empty() { return @ring.store(position, bytes) }
  for index, byte in bytes {
    at = position + index
    if @ring.byte_at(at) == byte { continue }
    if @loose_ends.any(end => @could_complete(end, at, seals)) { return :stuck(index) }
    if @ring.store(at, [byte]) is :stuck(_) { return :stuck(index) }
  }

  :stored
}
