// Reads the journal back after a restart, and mends any frame in which one bit has flipped.

part of journal

pub data Recovered { journal: Journal, snapshot: List<u8>, records: List<List<u8>> }

type Frame { payload: List<u8>, size: Size, checksum: u32, is_mended: Bool = false }

type Reader {
  ring: Ring,
  bytes: List<u8>,            // With two copies of the ring, a frame that wraps is in one piece.
  positions: List<Position>,  // Those whose own bytes hold them, give or take a bit.
  begun: List<Position>,      // Those whose own bytes hold them exactly. Both lists rise.
  mends: Bool,
} where bytes.size == 2 * ring.size

// No frame that holds its position is smaller.
const min_positioned_frame = position_size + 1 + checksum_size

// A snapshot's own bytes may look like the start of another by chance, but never this often.
const max_lookalikes = 8

// Finds the newest snapshot, and the records that follow it.
pub fn recover(ring: Ring, mends: Bool = true) -> Recovered? {
  claim if result is some(found) { found.is_from(ring) }

  lap = device.load(ring.start, ring.size)
  bytes = lap + lap
  positions = find_positions(ring, bytes)
  begun = positions.filter(position => bytes.le_i64(position % ring.size) == position)
  reader = Reader { ring, bytes, positions, begun, mends }
  newest = try reader.newest_before(max_position + 1)
  if not newest.journal.is_mended or not newest.records.is_empty() { return newest }

  // This may be a torn snapshot, in front of which the package's first version stored a record. If
  // the older frames come this close, no later lap has cut them short, and they lack nothing.
  older = reader.newest_before(newest.journal.tail) else return newest
  if newest.journal.tail - older.journal.head < min_positioned_frame { older } else { newest }
}

spec fn Recovered.is_from(self, ring: Ring) -> Bool {
  @journal.ring == ring and not @journal.is_interrupted and @records.size <= @journal.head
}

fn find_positions(ring: Ring, bytes: [u8]) -> List<Position> {
  require bytes.size == 2 * ring.size

  // Flipping a bit only moves a position round the ring by one of a few distances.
  size = u64(ring.size)
  flips = [u64(0)] + List.filled_by(64, bit => u64(1) << bit)
  var is_a_flip_away = List.filled(ring.size, false)
  for flip in flips {
    is_a_flip_away[Int(flip % size)] = true
    is_a_flip_away[Int((size - flip % size) % size)] = true
  }

  // A position fits in this many bits, so at most one of those above them is set.
  width = min(size.bit_width() + max(ring.max_laps, 0).bit_width(), 63)
  var positions = List<Position>()
  for offset in 0..ring.size {
    word = bytes.le64(offset) else continue
    if (word >> width).count_ones() > 1 { continue }
    if not is_a_flip_away[(Int(word % size) - offset).abs()] { continue }
    for flip in flips {
      position = Position.of(word ^ flip) else continue
      if position % ring.size == offset and position / ring.size < ring.max_laps {
        positions.push(position)
      }
    }
  }

  positions.sort()
  positions
}

fn after(positions: [Position], position: Int) -> [Position] {
  positions[positions.partition_point(other => other <= position)..]
}

fn Reader.newest_before(self, end: Int) -> Recovered? {
  claim if result is some(found) { found.is_from(@ring) }

  for position in reverse @positions {
    if position < end and @journal_at(position) is some(found) { return found }
  }

  none
}

fn Reader.journal_at(self, tail: Position) -> Recovered? {
  claim if result is some(found) { found.is_from(@ring) }

  live = @bytes[tail % @ring.size..][..@ring.size]
  (first, is_in_pieces) = try @first_frame(live, tail)
  var used = first.size, checksum = first.checksum, is_mended = first.is_mended
  var payloads = List<List<u8>>(), snapshot = first.payload, loose_ends = List<End>()
  while @next_frame(live[used..], tail + used, checksum, is_in_pieces) is some(frame) {
    // Each frame takes up some of the ring.
    invariant payloads.size <= used <= @ring.size
    decreases @ring.size - used

    // A whole record would be preferred to this one.
    if frame.is_mended { loose_ends.push(End { position: tail + used, checksum }) }
    used += frame.size
    checksum = frame.checksum
    is_mended = is_mended or frame.is_mended
    payloads.push(frame.payload)
  }

  piece_count = if is_in_pieces {
    1 + try payloads.find_where(piece => piece.size < piece_size)
  } else {
    0
  }

  records = payloads.split_off(piece_count)
  if is_in_pieces { snapshot = payloads.flat_map(piece => piece) }

  head = tail + used
  torn_starts = copy after(@begun, head)
  loose_ends.push(End { position: head, checksum })
  journal = Journal {
    ring: @ring,
    tail,
    head,
    checksum,
    is_mended,
    is_in_pieces,
    torn_starts,
    loose_ends,
  }

  Recovered { journal, snapshot, records }
}

// Returns a snapshot's first frame, and whether pieces follow.
fn Reader.first_frame(self, live: [u8], tail: Position) -> (Frame, Bool)? {
  claim if result is some((frame, _)) { 0 < frame.size <= live.size }

  small = live.first_items(min_positioned_frame + checksum_size)
  if positioned_frame(small, tail, pieces_seed, _ => @mends) is some(frame) { return (frame, true) }

  // Mending a whole snapshot is slow, and stuck bytes can leave thousands of overlapping tries.
  crowded_from = after(@begun, tail).get(max_lookalikes) else Int.max_value()
  frame =
    try positioned_frame(live, tail, whole_seed, size => @mends and tail + size <= crowded_from)
  (frame, false)
}

// Returns the piece or the record that follows `head`. Its size includes any bytes stepped over.
fn Reader.next_frame(self, rest: [u8], head: Int, seed: u32, may_resume: Bool) -> Frame? {
  require head >= 0

  claim if result is some(frame) { 0 < frame.size <= rest.size }

  // A whole frame comes first, since a try that was given up could pass for a mended one by chance.
  for mends in [false, @mends] {
    if read_frame(rest.first_items(max_record_frame), seed, _ => mends) is some(frame) {
      return frame
    }

    if not may_resume { continue }
    for position in after(@positions, head) {
      gap = position - head
      if not 0 < gap < rest.size { break }
      bytes = rest[gap..].first_items(position_size + max_record_frame)
      var frame = positioned_frame(bytes, position, seed, _ => mends) else continue
      frame.size += gap
      return frame
    }
  }

  none
}

// Reads a frame that begins with its position. `should_mend` is given a size that it may have.
fn positioned_frame(
  bytes: [u8],
  position: Position,
  seed: u32,
  should_mend: fn(Size) -> Bool,
) -> Frame? {
  claim if result is some(frame) { 0 < frame.size <= bytes.size }

  if bytes.size < position_size { return none }
  header = u64(position).le_bytes()
  is_intact = bytes.starts_with(header)
  var frame = try read_frame(bytes[position_size..], crc32c(seed, header), size => {
    is_intact and should_mend(position_size + size)
  })

  frame.size += position_size
  if not is_intact and not should_mend(frame.size) { return none }
  frame.is_mended = frame.is_mended or not is_intact
  frame
}

fn read_frame(bytes: [u8], seed: u32, should_mend: fn(Size) -> Bool) -> Frame? {
  claim if result is some(frame) { 0 < frame.size <= bytes.size }

  if parse_frame(bytes, seed) is some(frame) { return frame }
  for size in possible_sizes(bytes) {
    if not should_mend(size) { continue }
    mended = checksum.mend(bytes[..size], seed) else continue
    var frame = parse_frame(mended, seed) else continue
    frame.is_mended = true
    return frame
  }

  none
}

// The flipped bit may be one of those that say where the checksum is.
fn possible_sizes(bytes: [u8]) -> List<Size> {
  claim every size in result { checksum_size <= size <= bytes.size }

  var header = copy bytes.first_items(leb128.max_size), sizes = List<Size>()
  if frame_sizes(bytes, header) is some((_, size)) { sizes.push(size) }
  for bit in 0..8 * header.size {
    checksum.flip(edit header, bit)
    if frame_sizes(bytes, header) is some((_, size)) { sizes.push_unique(size) }
    checksum.flip(edit header, bit)
  }

  sizes
}

fn parse_frame(bytes: [u8], seed: u32) -> Frame? {
  claim if result is some(frame) { 0 < frame.size <= bytes.size }

  (header_size, size) = try frame_sizes(bytes, bytes)
  end = size - checksum_size
  checksum = bytes.load_le32(end)
  if crc32c(seed, bytes[..end]) != checksum { return none }
  Frame { payload: bytes[header_size..end], size, checksum }
}

// The sizes of the varint that begins `header` and of its whole frame, if that fits in `bytes`.
fn frame_sizes(bytes: [u8], header: [u8]) -> (Size, Size)? {
  claim if result is some((header_size, size)) { header_size + checksum_size <= size <= bytes.size }

  var at = 0
  payload_size = try Size.of(try leb128.read(header, edit at))
  if payload_size > bytes.size - at - checksum_size { return none }
  (at, at + payload_size + checksum_size)
}
