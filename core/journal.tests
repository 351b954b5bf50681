import random { Rng }
import ../memory { Memory, PowerLost, SimulatedMemory }
import ../tests/faults { CutMemory, flip }

// The state in these tests is a count. A snapshot has it ten times, and a record has the next one.
// A record may leave off the zeros at its end.
const area = Ring { start: 3, size: ring_size(max_snapshot: 40, max_record: 4), max_laps: 50 }

with Memory = SimulatedMemory.new(area.size + 6, endurance: 50)

fn snapshot_of(count: u32) -> List<u8> { count.le_bytes().repeat(10) }

fn count_up(edit journal: Journal, edit count: u32, until: u32) {
  while count < until {
    journal.append((count + 1).le_bytes(), () => snapshot_of(count))
    count += 1
  }
}

fn recover_count(mends: Bool = true) -> (Journal, u32) {
  found = recover(area, mends) else panic("there's no snapshot")
  var count = found.snapshot.load_le32(0)
  expect found.snapshot == snapshot_of(count)
  for record in found.records {
    count += 1
    expect concat([record, List.filled(4 - record.size, u8(0))]) == count.le_bytes()
  }

  (found.journal, count)
}

test "a blank ring has no journal" { expect recover(area) is none }

test "a journal can be recovered and continued after every record" {
  _ = Journal.create(area, snapshot_of(0))
  for expected in 0..200 {
    var (journal, count) = recover_count()
    expect count == expected
    count_up(edit journal, edit count, until: count + 1)
  }
}

test "the ring wears evenly, and stops at its endurance" {
  var journal = Journal.create(area, snapshot_of(0)), count: u32 = 0
  expect count_up(edit journal, edit count, until: 9999) fails :journal_worn_out
  expect recover_count().1 == count and journal.laps() == 50
  for address, wear in Memory.wear {
    expect if area.start <= address < area.start + area.size { 15 <= wear <= 50 } else { wear == 0 }
  }
}

test "a power cut at any byte loses at most the record in hand" {
  var journal = Journal.create(area, snapshot_of(0)), count: u32 = 0
  if each(false, true) {
    journal.checkpoint(snapshot_of(0), from: journal.head, in_pieces: true)
  }

  if each(false, true) { Memory.weaken(100, endurance: 0) }
  Memory.cut_power_after(each(0..400))
  expect count_up(edit journal, edit count, until: 200) fails PowerLost {}
  expect journal.is_interrupted

  Memory.restore_power()
  var (reopened, found) = recover_count()
  expect found == count or found == count + 1
  count_up(edit reopened, edit found, until: count + 20)
  expect recover_count().1 == count + 20
}

test "one stuck byte is stepped over, wherever it is" {
  Memory.weaken(area.start + each(0..area.size), endurance: 0)
  var journal = Journal.create(area, snapshot_of(0)), count: u32 = 0
  for _ in 0..20 {
    count_up(edit journal, edit count, until: count + 3)
    expect recover_count().1 == count
  }
}

test "a ring with many stuck bytes gives up, and keeps what it has" {
  var journal = Journal.create(area, snapshot_of(0)), count: u32 = 0
  for address in 80..area.size { Memory.weaken(address, endurance: 0) }
  expect count_up(edit journal, edit count, until: 99) fails :journal_worn_out
  expect count == 2 and recover_count().1 == 2
}

test "a snapshot may reach the live one, but not overlap it" {
  var journal = Journal.create(area, snapshot_of(0)), count: u32 = 0
  live = Memory.bytes[area.start..][..journal.head]
  room = live.size - each(0..3)
  for offset in live.size..area.size - room {
    Memory.write(area.start + offset, 0xee)
    Memory.weaken(area.start + offset, endurance: 0)
  }

  count_up(edit journal, edit count, until: 1) catch Problem.journal_worn_out {}
  expect recover_count().1 == count and count == u32(Int(room == live.size))
  if count == 0 { expect Memory.bytes[area.start..].starts_with(live) }
}

test "a snapshot at the last position is found, but nothing can follow it" {
  endless = Ring { ..area, max_laps: Int.max_value() }
  var journal = Journal { ring: endless, tail: max_position, head: max_position }, count: u32 = 7
  journal.checkpoint(snapshot_of(count), from: max_position, in_pieces: false)
  expect count_up(edit journal, edit count, until: 8) fails :journal_worn_out
  expect recover(endless)?.snapshot == snapshot_of(7)
}

test "a whole snapshot that claims a position past the last one is ignored" {
  endless = Ring { ..area, max_laps: Int.max_value() }
  position = each(max_position + 1, Int.max_value())
  var frame = List<u8>()
  frame.put_le64(u64(position))
  frame.push(0)
  frame.put_le32(crc32c(0, frame))
  expect endless.store(position, frame) == :stored
  expect recover(endless) is none
}

// The bits are flipped in a copy of the memory, so that stuck ones can flip too.
fn check_flips(addresses: [Int], least: u32, most: u32) {
  bytes = Memory.bytes
  with Memory = SimulatedMemory.new(bytes.size, endurance: 9999) {
    for address, byte in bytes { Memory.write(address, byte) }
    for address in addresses {
      for bit in 0..8 {
        flip(address, bit)
        expect least <= recover_count().1 <= most
        flip(address, bit)
      }
    }
  }
}

fn last_written(from: Int, wear_before: [Int]) -> Int {
  lap = List.filled_by(area.size, index => area.start + (from + index) % area.size)
  lap.last_where(address => Memory.wear[address] > wear_before[address]) else panic("no write")
}

// A torn or stuck byte can leave a frame a bit or two from whole, so flips are aimed at those.
test "one flipped bit loses no record, whatever power cuts and stuck bytes came before" (
  seed: u32,
) {
  set_time_limit(120s)
  var rng = random.new(seed), suspects = List<Int>()
  var journal = Journal.create(area, snapshot_of(0)), count: u32 = 0
  var least: u32 = 0, most: u32 = 0  // These differ while an interrupted record may count or not.
  if rng.chance(0.5) {
    journal.checkpoint(snapshot_of(0), from: journal.head, in_pieces: true)
  }

  for _ in 0..80 {
    if rng.chance(0.03) {
      first = journal.head + rng.between(-60, 20)
      for position in first..first + [1, 1, 1, 5, 60][rng.below(5)] {
        Memory.weaken(area.start + position.floor_mod(area.size), endurance: 0)
      }
    }

    if rng.chance(0.5) { Memory.cut_power_after(rng.below([10, 70][rng.below(2)])) }
    (head, wear) = (journal.head, Memory.wear)
    record = (count + 1).le_bytes()[..rng.between(1, 4)]
    {
      journal.append(record, () => snapshot_of(count))
      count += 1
      (least, most) = (count, count)
    } catch e {
      if e is PowerLost(_) {
        suspects.push(last_written(from: head, wear_before: wear))
        most = count + 1
        (journal, count) = recover_count()
        expect most - 1 <= count <= most
        if count == most { least = most - 1 }
      }
    }

    Memory.restore_power()
    expect recover_count().1 == count
    anywhere = area.start + rng.below(area.size)
    recent = area.start + (journal.head - rng.between(1, 70)).floor_mod(area.size)
    check_flips(suspects.last_items(2) + [anywhere, recent], least, most)
  }
}

test "a record that was refused never counts, however nearly it was stored" {
  var journal = Journal.create(area, snapshot_of(0)), count: u32 = 0
  last = journal.head + 8
  Memory.write(area.start + last, u8(each(0..256)))
  for offset in last..area.size { Memory.weaken(area.start + offset, endurance: 0) }
  count_up(edit journal, edit count, until: 1) catch Problem.journal_worn_out {}
  expect recover_count().1 == count
  check_flips([area.start + last], count, count)
}

// The spare bytes are close to what the call wants there, and none has a write to spare after it.
test "a record counts just if it succeeded, however its bytes wear out" (seed: u32) {
  set_time_limit(120s)
  var rng = random.new(seed), count: u32 = 0
  var journal = Journal.create(area, snapshot_of(0))
  if rng.chance(0.5) {
    journal.checkpoint(snapshot_of(0), from: journal.head, in_pieces: true)
  }

  count_up(edit journal, edit count, until: u32(rng.below(12)))
  var healthy = SimulatedMemory.new(Memory.size(), endurance: 9), rehearsal = copy journal
  with Memory = edit healthy {
    rehearsal.append((count + 1).le_bytes(), () => snapshot_of(count))
  }

  stuck = rehearsal.head - rng.between(0, 6)
  unlike = rehearsal.head - rng.between(2, 9)  // Or the record could be there before its call.
  for position in journal.head..journal.tail + area.size {
    address = area.start + position % area.size
    var noise = [u8(0), 0, 1, 1, 3, u8(rng.below(256))][rng.below(6)]
    if position == unlike { noise = 0xff }
    Memory.write(address, healthy.bytes[address] ^ noise)
    has_a_write = noise != 0 and position != stuck and position < rehearsal.head
    Memory.weaken(address, endurance: u32(Memory.wear[address] + Int(has_a_write)))
  }

  count_up(edit journal, edit count, until: count + 1) catch Problem.journal_worn_out {}
  expect recover_count().1 == count
  record = List.filled_by(9, index => area.start + (rehearsal.head - 1 - index) % area.size)
  check_flips(record, count, count)
}

test "a try that was given up isn't completed by the one that resumes it" {
  var journal = Journal { ring: area }
  journal.checkpoint(snapshot_of(0), from: 0, in_pieces: true)

  // This record's last byte is also the first of a try that would begin there.
  last = journal.head + 8
  var record = u32(0).le_bytes(), frame = List<u8>()
  for number in 0..9999 {
    record = u32(number).le_bytes()
    frame = concat([[4], record])
    frame.put_le32(crc32c(journal.checksum, frame))
    if frame[8] == last { break }
  }

  expect frame[8] == last
  stuck = area.start + last - 1
  Memory.write(stuck, frame[7] ^ 1)
  Memory.weaken(stuck, endurance: 0)
  journal.append(record, () => snapshot_of(0))
  journal.append([9], () => snapshot_of(0))
  before = recover(area)?.journal.head

  Memory.weaken(stuck, endurance: 9)
  flip(stuck, bit: 0)
  expect before == journal.head and recover(area)?.journal.head == before
}

test "a torn snapshot doesn't undo a record that was stored in front of it" {
  var count = u32(each(0..8))
  var journal = Journal.create(area, snapshot_of(count))
  Memory.weaken(area.start + journal.head + 7, endurance: 0)
  (head, wear) = (journal.head, Memory.wear)
  Memory.cut_power_after(each(10..36))
  count_up(edit journal, edit count, until: 9) catch PowerLost(_) {}
  torn = last_written(from: head, wear_before: wear)

  Memory.restore_power()
  is_first_version = each(false, true)  // That one mended nothing, and left torn frames alone.
  (journal, count) = recover_count(mends: not is_first_version)
  if is_first_version { journal.torn_starts.clear() }
  journal.append([u8(count + 1)], () => snapshot_of(count))
  expect recover_count().1 == count + 1
  if not is_first_version { check_flips([torn], count + 1, count + 1) }
}

test "a snapshot with no records outlives a flip, though the one before is stuck in place" {
  var journal = Journal.create(area, snapshot_of(0)), count: u32 = 0
  size = journal.head
  for offset in 0..size { Memory.weaken(area.start + offset, endurance: 0) }
  count_up(edit journal, edit count, until: 3)
  if each(false, true) {  // Then the tries that write over the records leave no whole position.
    for offset in size + 1..journal.head by 2 { Memory.weaken(area.start + offset, endurance: 0) }
  }

  for offset in journal.head..150 { Memory.weaken(area.start + offset, endurance: 0) }
  for offset in 150 + size..area.size { Memory.weaken(area.start + offset, endurance: 0) }
  expect count_up(edit journal, edit count, until: 4) fails :journal_worn_out
  check_flips(List.filled_by(size, index => area.start + 150 + index), 3, 3)
}

// The snapshots and records are the largest that the ring was sized for. The bytes that stick are
// anywhere, or in a row with gaps that just stop a frame of some size. The 18 allows for the label.
test "a ring survives one stuck byte in 200, however full it is" (seed: u32) {
  set_time_limit(120s)
  var rng = random.new(seed)
  snapshot_size = rng.between(10, [60, 450, 1500][rng.below(3)])
  ring = Ring { start: 0, size: ring_size(snapshot_size, max_record: 22), max_laps: 1000 }
  first = rng.below(ring.size)
  gap = [rng.between(1, 40), rng.between(20, 36), rng.between(1, 400), 0][rng.below(4)]
  var chip = SimulatedMemory.new(ring.size, endurance: 9999), to_stick = List<Int>()
  for index in 0..(ring.size + 18) / 200 {
    address = if gap == 0 { rng.below(ring.size) } else { (first + index * gap) % ring.size }
    with Memory = edit chip {
      Memory.write(address, [u8(0), 255, u8(rng.below(256))][rng.below(3)])
    }

    to_stick.push(address)
  }

  var snapshot = rng.bytes(snapshot_size), records = List<List<u8>>()
  if rng.chance(0.5) {
    while to_stick.pop() is some(address) { chip.weaken(address, endurance: 0) }
  }

  var journal = with Memory = edit chip { Journal.create(ring, snapshot) }
  if rng.chance(0.5) {
    with Memory = edit chip {
      journal.checkpoint(snapshot, from: journal.head, in_pieces: true)
    }
  }

  while journal.laps() < 6 {
    if rng.chance(0.5) and to_stick.pop() is some(address) { chip.weaken(address, endurance: 0) }
    (tail, record, next) = (journal.tail, rng.bytes(22), rng.bytes(snapshot_size))
    with Memory = edit chip { journal.append(record, () => next) }
    if journal.tail != tail { (snapshot, records) = (next, []) }
    records.push(record)
    if rng.chance(0.9) { continue }

    found = with Memory = edit chip { recover(ring) else panic("there's no snapshot") }
    expect found.snapshot == snapshot and found.records == records
    journal = found.journal
  }
}

// Each case has its runs of good bytes. Records that stepped over stuck ones would take the room
// that the next snapshot needs.
test "a ring survives far more stuck bytes, if they leave room for whole snapshots" {
  good: List<(Int, Int)> = each([(0, 100), (170, 266)], [(0, 65), (133, 198)], [(0, 65), (66, 131)])

  var journal = Journal.create(area, snapshot_of(0)), count: u32 = 0
  for offset in 0..area.size {
    if good.any(((from, to)) => from <= offset < to) { continue }
    Memory.write(area.start + offset, 0xee)
    Memory.weaken(area.start + offset, endurance: 0)
  }

  for _ in 0..40 {
    count_up(edit journal, edit count, until: count + 1)
    expect recover_count().1 == count
  }
}

test "a snapshot in pieces reads back with any one bit flipped, whatever its size" {
  set_time_limit(120s)
  snapshot = List.filled_by(each(0, 15, 16, 17, 40), index => u8(index + 1))
  for offset in [3, 30] {
    Memory.write(area.start + offset, 0xee)
    Memory.weaken(area.start + offset, endurance: 0)
  }

  var journal = Journal { ring: area }
  journal.checkpoint(snapshot, from: 0, in_pieces: true)
  Memory.weaken(area.start + 3, endurance: 50)
  Memory.weaken(area.start + 30, endurance: 50)
  for address in area.start..area.start + journal.head {
    for bit in 0..8 {
      flip(address, bit)
      expect recover(area) is some(found)
        and found.snapshot == snapshot
        and found.records.is_empty()
      flip(address, bit)
    }
  }
}

test "records soon get a fair part of each lap, wherever one byte in 200 is stuck" (seed: u32) {
  set_time_limit(120s)
  check_share_of_laps(seed)
}

test "a survey is made even if the record before it got past a stuck byte by luck" {
  check_share_of_laps(2_687_176)
}

fn check_share_of_laps(seed: u32) {
  var rng = random.new(seed)
  snapshot = rng.bytes(rng.between(150, 450))
  ring = Ring { start: 0, size: ring_size(snapshot.size, max_record: 22), max_laps: 1000 }
  var chip = SimulatedMemory.new(ring.size, endurance: 9999), address = 0
  for _ in 0..ring.size / 200 {
    chip.weaken(address % ring.size, endurance: 0)
    address += if rng.chance(0.5) { snapshot.size + rng.below(80) } else { rng.between(1, 400) }
  }

  with Memory = edit chip {
    var journal = Journal.create(ring, snapshot), record_bytes = 0
    while journal.laps() <= 75 {
      journal.append(rng.bytes(22), () => snapshot)
      if journal.laps() > 67 { record_bytes += 27 }
    }

    expect record_bytes >= ring.size  // That's an eighth of these laps.
  }
}

// The state here is a checksum of all the records that have counted.
fn recover_state(edit chip: CutMemory) -> (Journal, u32) {
  found = with Memory = edit chip { recover(area) else panic("there's no snapshot") }
  var state = found.snapshot.load_le32(0)
  for record in found.records { state = crc32c(state, record) }
  (found.journal, state)
}

// The records are a bit or two apart. Bytes stick around where the power failed, and at each write,
// a cut is tried that leaves whatever an earlier call wanted in that byte.
test "only the call in hand can take effect, whatever sticks and wherever the power fails" (
  seed: u32,
) {
  set_time_limit(120s)
  var rng = random.new(seed), state = seed, wanted = Map<Int, List<u8>>()
  var chip = CutMemory { bytes: List.filled(area.start + area.size, u8(0)) }
  var journal = Journal { ring: area }
  with Memory = edit chip {
    journal.checkpoint(state.le_bytes(), 0, in_pieces: rng.chance(0.5))
  }

  for _ in 0..20 {
    if rng.chance(0.2) {
      chip.stuck.add(area.start + (journal.head + rng.below(9)) % area.size)
    }

    record = [u8(2), u8(rng.below(4)), 0][..[1, 2, 2, 2, 3][rng.below(5)]]
    (before, after) = (state, crc32c(state, record))
    chip.writes.clear()
    var torn = copy chip
    with Memory = edit chip {
      journal.append(record, () => before.le_bytes())
      state = after
    } catch Problem.journal_worn_out {}

    expect recover_state(edit chip).1 == state
    writes = chip.writes
    cut = if rng.chance(0.6) { writes.size - 1 } else { rng.below(2 * writes.size + 1) }
    for step, (address, value) in writes {
      for other in wanted.get_or_insert(address, []) {
        torn.set(address, other)
        expect [before, after].has(recover_state(edit torn).1)
      }

      torn.set(address, value)
      wanted[address].push_unique(value)
      if step != cut { continue }
      torn.set(address, value ^ [u8(1), 3, 3, 0xff, 0xff, u8(rng.below(256))][rng.below(6)])
      for other in address - [0, 0, 3, 8, 20][rng.below(5)]..address {
        if rng.chance(0.9) { torn.stuck.add(other) }
      }

      chip = torn
      (journal, state) = recover_state(edit chip)
      expect [before, after].has(state)
      break
    }
  }
}
