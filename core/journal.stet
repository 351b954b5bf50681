// The rotating area. Frames are appended around a ring of bytes, so each lap wears each byte once.
//
//   snapshot: position (le64), payload size (varint), payload, CRC-32C
//   record:   payload size (1 byte), payload, CRC-32C
//
// The newest snapshot is the one with the highest position, so no fixed spot has to point to it. A
// record's checksum goes on from that of the frame before it, which tells it from a torn record and
// from one that an earlier lap left.
//
// After a stuck byte, the journal starts again with a snapshot, which copes best with long runs of
// them. If it finds no room, or wastes most of each lap, the journal turns for good to small frames
// that can step over a stuck byte:
//
//   snapshot in pieces: a snapshot frame that holds just the payload's CRC-32C, and then the
//                       payload in record frames, of which the last is short
//   resumed frame:      position (le64), and then a piece or a record that met a stuck byte
//
// A checksum also mends one flipped bit (see recovery.stet), so nothing may depend for long on a
// frame that has no flip to spare. unfinished.stet says why one that's given up won't count later.
//
// A write goes down through these layers:
//
//   here          `append`, `checkpoint`, `try_…`   choose what to write, and where to try it
//   frames.stet   `write_…`                         make one frame, and move the head past it
//                 `store_…`                         put its bytes there, in an order that's safe
//   ring.stet     `Ring.store`                      turns positions into addresses

part frames, recovery, ring, unfinished

import crc { crc32c }
import leb128
import ../memory { Memory }
import ./checksum { checksum_size }
import ./device { StoreOutcome }
import ./problem { Problem }

const position_size = 8
const max_record_size = 31  // Its size is then a varint, and there are few sizes to search.
const max_record_frame = 1 + max_record_size + checksum_size

// Larger pieces lose more to each stuck byte, and smaller ones more to their checksums. These make
// a snapshot a third longer, and lose up to 29 bytes. With one stuck byte in 200, the largest
// snapshot still fits in half of the ring.
const piece_size = 16
const bytes_per_stuck_byte = 200

// A survey costs a lap's wear, and is only made if a stuck byte has just been met.
const laps_per_survey = 64

// The checksum of a snapshot's first frame says whether pieces follow, by what it goes on from.
const whole_seed: u32 = 0
const pieces_seed: u32 = 0xffff_ffff

// The frames from `tail` to `head` are live: one snapshot, and the records since.
pub type Journal {
  pub readonly ring: Ring,
  tail: Position = 0,
  pub readonly head: BytePosition = 0,
  checksum: u32 = 0,
  frame: List<u8> = [],        // The one in hand. It's kept to save an allocation for each record.
  is_mended: Bool = false,     // Whether a live frame is a bit off, so that a new snapshot is due.
  is_in_pieces: Bool = false,  // Whether the live snapshot is.

  // See unfinished.stet for these.
  torn_starts: List<Position> = [],
  loose_ends: List<End> = [],

  // Whether the power failed during a frame. Only reading the ring again can tell if it counts.
  pub readonly is_interrupted: Bool = false,
}
  claim @tail <= @head <= max_position + @ring.size

// Live frames may fill half the ring, so a snapshot costs no more than the records that follow it.
// The other half has room for two tries at the next snapshot, or for its pieces.
pub fn ring_size(max_snapshot: Int, max_record: u8) -> Int {
  require 0 <= max_snapshot <= 1 << 60

  snapshot_frame = position_size + leb128.max_size + max_snapshot + checksum_size
  record_frame = 1 + Int(max_record) + checksum_size
  4 * snapshot_frame + 2 * record_frame
}

pub fn Journal.create(ring: Ring, snapshot: [u8]) -> Journal {
  claim if succeeds { result.ring == ring and not result.is_interrupted }

  start = erase_earlier_journal(ring)
  var journal = Journal { ring, tail: start, head: start }
  journal.checkpoint(snapshot, from: start, in_pieces: false)
  journal
}

// An earlier journal's frames would pass for newer ones. Stuck bytes can keep some of them, so this
// returns a position that's a lap past all that's left, where `recover` won't fall back on it.
fn erase_earlier_journal(ring: Ring) -> Position {
  var start = 0
  for offset in 0..ring.size {
    if ring.store(offset, [0]) is :stuck(_) { start = offset + 1 }
  }

  if recover(ring) is some(left) { start = max(start, left.journal.tail + ring.size) }
  Position.of(start) else fail Problem.journal_worn_out
}

// How many laps have been started, which is about how often each byte has been written.
pub fn Journal.laps(self) -> Int { @head.ceil_div(@ring.size) }

// Appends a record. `snapshot` gives the state before it, and is called when a new one is due.
pub fn Journal.append(edit self, record: [u8], snapshot: fn() -> List<u8>) {
  require not @is_interrupted, 1 <= record.size <= max_record_size

  claim @ring == old @ring and @head >= old @head
  claim if succeeds { @head > old @head and not @is_interrupted }
  claim if fails Problem(problem) { problem is :journal_worn_out }

  if not @torn_starts.is_empty() { @spoil_torn_starts() }
  one_lap_on = @head + @ring.size
  if @is_mended or not @has_room_for(record, @head) {
    @checkpoint(snapshot(), from: @head, in_pieces: @is_in_pieces)
  }

  var position: BytePosition = @head
  while @try_record(record, position) is :stuck(index) {
    invariant @ring == old @ring and old @head <= @head <= position
    invariant @tail <= @head <= max_position + @ring.size
    decreases max_byte_position - position

    position += index + 1
    if @is_in_pieces and @has_room_for(record, position) { continue }
    if @head - one_lap_on >= @ring.size { fail Problem.journal_worn_out }
    @checkpoint(snapshot(), from: position, in_pieces: @is_in_pieces or @head >= one_lap_on)
    position = @head
  }
}

// Whether a record there would leave half of the ring for the next snapshot.
fn Journal.has_room_for(self, record: [u8], position: BytePosition) -> Bool {
  require @head <= position

  header_size = if position > @head { position_size + 1 } else { 1 }
  position + header_size + record.size + checksum_size - @tail <= @ring.size / 2
}

// No live frame is where these bytes would go.
spec fn Journal.are_spare(self, position: Int, bytes: [u8]) -> Bool {
  @head <= position and position + bytes.size <= @tail + @ring.size
}

// If it meets a stuck byte, what it has written of the record stays there.
fn Journal.try_record(edit self, record: [u8], position: BytePosition) -> StoreOutcome {
  require record.size <= max_record_size, @head <= position

  outcome = @write_record_frame(record, position)
  match outcome {
    :stored => @loose_ends.clear()
    :stuck(_) => @loose_ends.push_unique(End { position: @head, checksum: @checksum })
  }

  outcome
}

// Writes a new snapshot, at `from` or later. The older frames stay live until it's all there.
fn Journal.checkpoint(edit self, snapshot: [u8], from: BytePosition, in_pieces: Bool) {
  require @head <= from

  claim @ring == old @ring and @head >= old @head
  claim if succeeds { @head > from and not @is_interrupted }
  claim if fails Problem(problem) { problem is :journal_worn_out }

  old_head = @head
  if not in_pieces and @try_snapshot_frame(snapshot, from, whole_seed) is some(tail) {
    // Surveys go by position, since a controller may restart too often for anything to be counted.
    period = laps_per_survey * @ring.size
    is_survey_due = tail > old_head and @tail / period < tail / period
    (@tail, @is_mended, @loose_ends) = (tail, false, [])
    if not is_survey_due or not @survey_calls_for_pieces() { return }
  }

  (head, checksum) = (@head, @checksum)
  tail = @try_pieces(snapshot, max(from, head)) else {
    (@head, @checksum) = (head, checksum)
    fail Problem.journal_worn_out
  }

  (@tail, @is_mended, @loose_ends, @is_in_pieces) = (tail, false, [], true)
}

// Tries every byte outside a new snapshot. Pieces are called for if the stuck ones are few enough
// that they're sure to fit, and starting again after each would waste half of the ring.
fn Journal.survey_calls_for_pieces(self) -> Bool {
  claim before Ring.store(_, at, bytes) { @are_spare(at, bytes) }

  snapshot_size = @head - @tail
  var stuck_count = 0, good_from = @head, waste = 0
  for position in @head..@tail + @ring.size {
    other: u8 = if @ring.byte_at(position) == 0 { 0xff } else { 0 }
    if @ring.store(position, [other]) is :stored { continue }
    stuck_count += 1
    if stuck_count > @ring.size / bytes_per_stuck_byte { return false }
    waste += min(position - good_from, snapshot_size)
    good_from = position
  }

  waste + snapshot_size > @ring.size / 2
}

// Returns where the snapshot begins, or none if there was no room for it.
fn Journal.try_pieces(edit self, snapshot: [u8], from: BytePosition) -> Position? {
  require @head <= from

  claim @ring == old @ring and @tail == old @tail and @head >= old @head
  claim if succeeds and result is some(tail) { from <= tail < @head and not @is_interrupted }

  // The CRC keeps these pieces apart from those of an earlier try at the same position.
  tail = try @try_snapshot_frame(crc32c(0, snapshot).le_bytes(), from, pieces_seed)
  for start in 0..=snapshot.size by piece_size {
    invariant @head <= max_position + @ring.size

    piece = snapshot[start..].first_items(piece_size)
    var position: BytePosition = @head
    while (@write_record_frame(piece, position) catch Problem(_) { return none }) is :stuck(index) {
      invariant tail < @head <= position
      decreases max_byte_position - position

      position += index + 1
    }
  }

  tail
}

// Writes a snapshot's first frame at the first position that takes it, and returns that.
fn Journal.try_snapshot_frame(
  edit self,
  payload: [u8],
  from: BytePosition,
  seed: u32,
) -> Position? {
  require @head <= from

  claim @ring == old @ring and @tail == old @tail and @head >= old @head
  claim if succeeds and result is some(tail) { from <= tail < @head and not @is_interrupted }
  claim if succeeds and result is none { @head == old @head }

  var position: BytePosition = from
  loop {
    invariant old @head == @head <= from <= position
    decreases max_byte_position - position

    match @write_snapshot_frame(payload, position, seed) catch Problem(_) { return none } {
      :stored => return position
      :stuck(index) => position += index + 1
    }
  }
}
