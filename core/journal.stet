// The rotating area. Frames are appended around a ring of bytes, so each lap wears each byte once.
//
//   snapshot: position (le64), payload size (varint), payload, CRC-32C
//   record:   payload size (1 byte), payload, CRC-32C
//
// A position counts bytes from the start of the first lap, so the newest snapshot is the one with
// the highest, and no fixed spot has to point to it. A record's checksum goes on from that of the
// frame before it, which tells it from a torn record and from one that an earlier lap left.
//
// A checksum also mends one flipped bit (see recovery.stet). So a frame that's given up mustn't be
// left nearly whole, and nothing may depend for long on one that has no flip to spare.

part recovery

import crc { crc32c }
import leb128
import ../memory { Memory }
import ./checksum { checksum_size }
import ./device { Outcome }
import ./problem { Problem }

const position_size = 8
const max_record_size = 127  // Its size is then a varint, as a snapshot's is.
const max_record_frame = 1 + max_record_size + checksum_size

// No frame begins later, so that a position that's read back can't overflow. It would take a ring
// of a gigabyte to get there.
pub const max_position = 1 << 62

type Position = Int where 0 <= it <= max_position

pub data Ring { start: Size, size: Size, max_laps: Int } where size > 0 and start + size <= 1 << 56

// The frames from `tail` to `head` are live: one snapshot, and the records since.
pub type Journal {
  pub readonly ring: Ring,
  tail: Position = 0,
  pub readonly head: Int = 0,
  checksum: u32 = 0,
  frame: List<u8> = [],         // Kept to save an allocation for each record.
  is_mended: Bool = false,      // Whether a live frame is a bit off, so that a new snapshot is due.
  strays: List<Position> = [],  // Where frames were begun past the head, before the restart.

  // Whether the power failed during a frame. Only reading the ring again can tell if it counts.
  pub readonly is_interrupted: Bool = false,
}
  claim @tail <= @head <= max_position + @ring.size

// Live frames may fill half the ring, so a snapshot costs no more than the records that follow it.
// The other half has room for two tries at the next snapshot, in case the first meets a stuck byte.
pub fn ring_size(max_snapshot: Int, max_record: u8) -> Int {
  require 0 <= max_snapshot <= 1 << 60

  snapshot_frame = position_size + leb128.max_size + max_snapshot + checksum_size
  record_frame = 1 + Int(max_record) + checksum_size
  4 * snapshot_frame + 2 * record_frame
}

pub fn Journal.create(ring: Ring, snapshot: [u8]) -> Journal {
  claim if succeeds { result.ring == ring and not result.is_interrupted }

  start = ring.wipe()
  var journal = Journal { ring, tail: start, head: start }
  journal.checkpoint(snapshot, from: start)
  journal
}

// Erases an earlier journal, whose frames would pass for newer ones. Stuck bytes can keep some of
// them, so this returns a position that's a lap past all that's left, where `recover` won't fall
// back on it.
fn Ring.wipe(self) -> Position {
  var start = 0
  for offset in 0..@size {
    if @store(offset, [0]) is :stuck(_) { start = offset + 1 }
  }

  if recover(self) is some(left) { start = max(start, left.journal.tail + @size) }
  Position.of(start) else fail Problem.journal_worn_out
}

// How many laps have been started, which is about how often each byte has been written.
pub fn Journal.laps(self) -> Int { @head.ceil_div(@ring.size) }

// Appends a record. `snapshot` gives the state before it, and is called when a new one is due.
pub fn Journal.append(edit self, record: [u8], snapshot: fn() -> List<u8>) {
  require not @is_interrupted, 1 <= record.size <= max_record_size

  claim @ring == old @ring and @head >= old @head
  claim if succeeds { @head > old @head and not @is_interrupted }
  claim if fails Problem(problem) { problem is :journal_worn_out }

  if not @strays.is_empty() { @spoil_strays() }
  one_lap_on = @head + @ring.size
  if @is_mended or @head + 1 + record.size + checksum_size - @tail > @ring.size / 2 {
    @checkpoint(snapshot(), from: @head)
  }

  while @put_record(record) is :stuck(index) {
    invariant @ring == old @ring and @head >= old @head
    decreases max_position + @ring.size - @head

    if @head >= one_lap_on { fail Problem.journal_worn_out }
    @checkpoint(snapshot(), from: @head + index + 1)
  }
}

// A flipped bit could complete a torn snapshot, which would then hide the records in front of it.
fn Journal.spoil_strays(edit self) {
  claim before Ring.store(_, at, bytes) { (old self).are_spare(at, bytes) }

  for position in @strays {
    if position < @head or position + position_size - @tail > @ring.size { continue }
    @ring.spoil(position, u64(position).le_bytes())
  }

  @strays.clear()
}

// No live frame is where these bytes would go.
spec fn Journal.are_spare(self, position: Int, bytes: [u8]) -> Bool {
  @head <= position and position + bytes.size <= @tail + @ring.size
}

fn Journal.put_record(edit self, record: [u8]) -> Outcome {
  require record.size <= max_record_size

  @frame.clear()
  @frame.push(u8(record.size))
  @frame.extend(record)
  @put_frame(@head, seed: @checksum)
}

// Writes a snapshot at the first position that takes it. The older frames stay live until then.
fn Journal.checkpoint(edit self, snapshot: [u8], from: Int) {
  require @head <= from <= max_position + 2 * @ring.size + 1

  claim @ring == old @ring and @head >= old @head
  claim if succeeds { @head > from and not @is_interrupted }
  claim if fails Problem(problem) { problem is :journal_worn_out }

  var position = from
  while @put_snapshot(snapshot, position) is :stuck(index) {
    invariant @ring == old @ring
      and old @head == @head <= position <= max_position + 2 * @ring.size + 1
    decreases max_position + 2 * @ring.size + 1 - position

    position += index + 1
  }

  (@tail, @is_mended) = (position, false)
}

fn Journal.put_snapshot(edit self, snapshot: [u8], position: Int) -> Outcome {
  require @head <= position <= max_position + 2 * @ring.size + 1

  @frame.clear()
  @frame.put_le64(u64(position))
  leb128.put(edit @frame, u64(snapshot.size))
  @frame.extend(snapshot)
  @put_frame(position, seed: 0)
}

// Ends `frame` with its checksum, and writes it.
fn Journal.put_frame(edit self, position: Int, seed: u32) -> Outcome {
  require @head <= position <= max_position + 2 * @ring.size + 1

  // It never writes over a live frame, which a power cut would leave with nothing in its place.
  claim before Ring.store(_, at, bytes) { (old self).are_spare(at, bytes) }

  claim @ring == old @ring and @tail == old @tail
  claim if succeeds and result is :stored { @head > position } else { @head == old @head }
  claim if succeeds { position <= max_position and not @is_interrupted }
  claim if succeeds and result is :stuck(index) { index < @ring.size }

  checksum = crc32c(seed, @frame)
  @frame.put_le32(checksum)
  end = position + @frame.size
  if end - @tail > @ring.size
      or end.ceil_div(@ring.size) > @ring.max_laps
      or position > max_position {
    fail Problem.journal_worn_out
  }

  @is_interrupted = true
  outcome = @ring.store(position, @frame)
  if outcome is :stuck(index) and @ring.nearly_holds(position + index, @frame[index..]) {
    @ring.spoil(position, @frame)
  }

  @is_interrupted = false
  if outcome is :stored { (@head, @checksum) = (end, checksum) }
  outcome
}

fn Ring.store(self, position: Int, bytes: [u8]) -> Outcome {
  require position >= 0

  claim if succeeds and result is :stuck(index) { index < bytes.size }

  offset = position % @size
  wrap_at = min(bytes.size, @size - offset)
  if device.store(@start + offset, bytes[..wrap_at]) is :stuck(index) { return :stuck(index) }
  if device.store(@start, bytes[wrap_at..]) is :stuck(index) { return :stuck(wrap_at + index) }
  :stored
}

// Whether one flipped bit and one that's mended could make up the difference.
fn Ring.nearly_holds(self, position: Int, bytes: [u8]) -> Bool {
  require 0 <= position <= max_position + @size

  var wrong_bits = 0
  for index, byte in bytes {
    wrong_bits += (Memory.read(@start + (position + index) % @size) ^ byte).count_ones()
    if wrong_bits > 2 { return false }
  }

  true
}

// Inverts the first byte of a frame that isn't stuck.
fn Ring.spoil(self, position: Position, frame: [u8]) {
  for index, byte in frame {
    if @store(position + index, [~byte]) is :stored { return }
  }
}
