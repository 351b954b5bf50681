import ../memory { Memory, PowerLost, SimulatedMemory }

// The state in these tests is a count. A snapshot has it ten times, and a record has the next one.
const area = Ring { start: 3, size: ring_size(max_snapshot: 40, max_record: 4), max_laps: 50 }

with Memory = SimulatedMemory.new(area.size + 6, endurance: 50)

fn snapshot_of(count: u32) -> List<u8> { count.le_bytes().repeat(10) }

fn count_up(edit journal: Journal, edit count: u32, until: u32) {
  while count < until {
    journal.append((count + 1).le_bytes(), () => snapshot_of(count))
    count += 1
  }
}

fn recover_count() -> (Journal, u32) {
  found = recover(area) else panic("there's no snapshot")
  var count = found.snapshot.load_le32(0)
  expect found.snapshot == snapshot_of(count)
  for record in found.records {
    count += 1
    expect record == count.le_bytes()
  }

  (found.journal, count)
}

test "a blank ring has no journal" { expect recover(area) is none }

test "a journal can be recovered and continued after every record" {
  _ = Journal.create(area, snapshot_of(0))
  for expected in 0..200 {
    var (journal, count) = recover_count()
    expect count == expected
    count_up(edit journal, edit count, until: count + 1)
  }
}

test "the ring wears evenly, and stops at its endurance" {
  var journal = Journal.create(area, snapshot_of(0)), count: u32 = 0
  expect count_up(edit journal, edit count, until: 9999) fails :journal_worn_out
  expect recover_count().1 == count and journal.laps() == 50
  for address, wear in Memory.wear {
    expect if area.start <= address < area.start + area.size { 15 <= wear <= 50 } else { wear == 0 }
  }
}

test "a power cut at any byte loses at most the record in hand" {
  var journal = Journal.create(area, snapshot_of(0)), count: u32 = 0
  if each(false, true) { Memory.weaken(100, endurance: 0) }
  Memory.cut_power_after(each(0..400))
  expect count_up(edit journal, edit count, until: 200) fails PowerLost {}
  expect journal.is_interrupted

  Memory.restore_power()
  var (reopened, found) = recover_count()
  expect found == count or found == count + 1
  count_up(edit reopened, edit found, until: count + 20)
  expect recover_count().1 == count + 20
}

test "one stuck byte is stepped over, wherever it is" {
  Memory.weaken(area.start + each(0..area.size), endurance: 0)
  var journal = Journal.create(area, snapshot_of(0)), count: u32 = 0
  for _ in 0..20 {
    count_up(edit journal, edit count, until: count + 3)
    expect recover_count().1 == count
  }
}

test "a ring with many stuck bytes gives up, and keeps what it has" {
  var journal = Journal.create(area, snapshot_of(0)), count: u32 = 0
  for address in 80..area.size { Memory.weaken(address, endurance: 0) }
  expect count_up(edit journal, edit count, until: 99) fails :journal_worn_out
  expect count == 2 and recover_count().1 == 2
}

test "a snapshot may reach the live one, but not overlap it" {
  var journal = Journal.create(area, snapshot_of(0)), count: u32 = 0
  live = Memory.bytes[area.start..][..journal.head]
  room = live.size - each(0..3)
  for offset in live.size..area.size - room {
    Memory.write(area.start + offset, 0xee)
    Memory.weaken(area.start + offset, endurance: 0)
  }

  count_up(edit journal, edit count, until: 1) catch Problem.journal_worn_out {}
  expect recover_count().1 == count and count == u32(Int(room == live.size))
  if count == 0 { expect Memory.bytes[area.start..].starts_with(live) }
}

test "a snapshot at the last position is found, but nothing can follow it" {
  endless = Ring { ..area, max_laps: Int.max_value() }
  var journal = Journal { ring: endless, tail: max_position, head: max_position }, count: u32 = 7
  journal.checkpoint(snapshot_of(count), from: max_position)
  expect count_up(edit journal, edit count, until: 8) fails :journal_worn_out
  expect recover(endless)?.snapshot == snapshot_of(7)
}

test "a whole snapshot that claims a position past the last one is ignored" {
  endless = Ring { ..area, max_laps: Int.max_value() }
  position = each(max_position + 1, Int.max_value())
  var frame = List<u8>()
  frame.put_le64(u64(position))
  frame.push(0)
  frame.put_le32(crc32c(0, frame))
  expect endless.store(position, frame) == :stored
  expect recover(endless) is none
}
