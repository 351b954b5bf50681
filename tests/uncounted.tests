// Calls that were refused, or that an open has shown not to count, in a controller's heap.

import wearheap { WearHeap }
import ../memory { Memory, PowerLost }
import ./controller { blank_memory, defaults, label_start, lines_end }
import ./faults { CutMemory }

with Memory = blank_memory()

test "a refused replace doesn't come back and undo a later write" {
  (endurance, id) = each((u32(22), u16(276)), (u32(23), u16(297)), (u32(24), u16(348)))
  for address in lines_end..label_start { Memory.weaken(address, endurance) }
  var heap = WearHeap.format(defaults), saved: u32 = 0
  heap.allocate(id, saved.le_bytes(), :rarely)
  loop {
    heap.replace(id, (saved + 1).le_bytes()) catch :journal_worn_out { break }
    saved += 1
  }

  expect saved > 3000
  {
    heap.write(id, u32(1_000_000).le_bytes())
    saved = 1_000_000
  } catch :journal_worn_out {}

  expect heap.read(id) == saved.le_bytes()
  expect WearHeap.open().read(id) == saved.le_bytes()
}

test "a power cut in one free doesn't bring back another" {
  set_time_limit(120s)
  var heap = WearHeap.format(defaults)
  heap.allocate(251, "lawn at 06:00", :rarely)
  heap.allocate(243, "beds at 07:00", :rarely)
  Memory.weaken(2336, endurance: 0)
  Memory.cut_power_after(each(0..50))
  heap.free(251) catch PowerLost(_) {}
  Memory.restore_power()
  heap = WearHeap.open()
  was_there = heap.has(251)

  Memory.cut_power_after(each(0..50))
  heap.free(243) catch PowerLost(_) {}
  heap = WearHeap.open()
  expect heap.has(251) == was_there
  if was_there { expect heap.read(251) == "lawn at 06:00" }
}

test "a power cut in a wipe or a write doesn't bring back a replace, whatever it leaves" {
  set_time_limit(120s)
  var heap = WearHeap.format(defaults)
  heap.allocate(1, "lawn at 06:00", :rarely)
  heap.allocate(2, u32(0).le_bytes(), :often)
  for count in 1..=5 { heap.replace(2, u32(count).le_bytes()) }
  for count in 6..=9 { heap.write(2, u32(count).le_bytes()) }
  Memory.weaken(2443, endurance: 0)
  Memory.cut_power_after(40)
  expect heap.replace(1, "lawn at 07:30") fails PowerLost {}
  heap = WearHeap.open()
  schedule = heap.read(1)

  is_wipe = each(true, false)
  var chip = CutMemory { bytes: Memory.bytes, stuck: Set.of([2443]), writes_left: each(0..8) }
  with Memory = edit chip {
    {
      if is_wipe { _ = heap.wipe() } else { heap.write(2, u32(10).le_bytes()) }
    } catch PowerLost(_) {}
  }

  for torn in 0..256 {
    chip.tear(u8(torn))
    with Memory = edit chip {
      heap = WearHeap.open()
      expect heap.read(1) == schedule
      if is_wipe { expect heap.read(2) == u32(9).le_bytes() }
    }
  }
}

// The first free's record is at 2,329 to 2,336, and lacks only the byte at 2,335.
test "a torn record isn't completed by a call that steps over the rest of it" {
  var heap = WearHeap.format(defaults)
  heap.allocate(251, "lawn at 06:00", :rarely)
  heap.allocate(243, "beds at 07:00", :rarely)
  var chip = CutMemory { bytes: Memory.bytes, writes_left: 7 }
  with Memory = edit chip {
    expect heap.free(251) fails PowerLost {}
    heap = WearHeap.open()
  }

  expect heap.has(251) and chip.interrupted == 2335
  (chip.stuck, chip.writes_left) = (Set.of([2333, 2334]), each(0..8))
  with Memory = edit chip { expect heap.free(243) fails PowerLost {} }
  for torn in 0..256 {
    chip.tear(u8(torn))
    with Memory = edit chip { expect WearHeap.open().has(251) }
  }
}
