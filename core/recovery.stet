// Reads the journal back after a restart.

part of journal

pub data Recovered { journal: Journal, snapshot: List<u8>, records: List<List<u8>> }

// Finds the newest whole snapshot, and the whole records that follow it.
pub fn recover(ring: Ring) -> Recovered? {
  claim if result is some(found) {
    found.journal.ring == ring
      and not found.journal.is_interrupted
      and found.records.size <= found.journal.head
  }

  // With two copies of the ring, a frame that wraps around is in one piece.
  lap = device.load(ring.start, ring.size)
  bytes = lap + lap
  (tail, snapshot) = try newest_snapshot(ring, bytes)
  live = bytes[tail % ring.size..][..ring.size]
  var used = snapshot.size, checksum = snapshot.checksum, records = List<List<u8>>()
  while parse_record(live[used..], checksum) is some(record) {
    // Each record takes up some of the ring.
    invariant records.size <= used <= ring.size
    decreases ring.size - used

    records.push(record.payload)
    used += record.size
    checksum = record.checksum
  }

  journal = Journal { ring, tail, head: tail + used, checksum }
  Recovered { journal, snapshot: snapshot.payload, records }
}

type Frame { payload: [u8], size: Int, checksum: u32 }

fn newest_snapshot(ring: Ring, bytes: [u8]) -> (Int, Frame)? {
  require bytes.size == 2 * ring.size

  claim if result is some((position, frame)) {
    0 <= position <= max_position and 0 < frame.size <= ring.size
  }

  var positions = List<Position>()
  for offset in 0..ring.size {
    position = Position.of(bytes.le_i64(offset) else continue) else continue
    if position % ring.size == offset and position / ring.size < ring.max_laps {
      positions.push(position)
    }
  }

  positions.sort()
  for position in reverse positions {
    frame = parse_snapshot(bytes[position % ring.size..][..ring.size]) else continue
    return (position, frame)
  }

  none
}

fn parse_snapshot(bytes: [u8]) -> Frame? {
  var at = position_size
  payload_size = try Size.of(try leb128.read(bytes, edit at))
  parse_frame(bytes, at, payload_size, seed: 0)
}

fn parse_record(bytes: [u8], seed: u32) -> Frame? { parse_frame(bytes, 1, try bytes.first(), seed) }

fn parse_frame(bytes: [u8], header_size: Size, payload_size: Size, seed: u32) -> Frame? {
  end = header_size + payload_size
  checksum = try bytes.le32(end)
  if crc32c(seed, bytes[..end]) != checksum { return none }
  Frame { payload: bytes[header_size..end], size: end + checksum_size, checksum }
}
