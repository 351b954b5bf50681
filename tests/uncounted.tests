// Calls that were refused, or that an open has shown not to count, in a controller's heap.

import wearheap { Options, WearHeap }
import ../memory { Memory, SimulatedMemory }

const defaults = Options { endurance: 100_000 }

with Memory = SimulatedMemory.new(4096, endurance: 100_000)

test "a refused replace doesn't come back and undo a later write" {
  (endurance, id) = each((u32(22), u16(276)), (u32(23), u16(297)), (u32(24), u16(348)))
  for address in 2208..4078 { Memory.weaken(address, endurance) }
  var heap = WearHeap.format(defaults), saved: u32 = 0
  heap.allocate(id, saved.le_bytes(), :rarely)
  loop {
    heap.replace(id, (saved + 1).le_bytes()) catch :journal_worn_out { break }
    saved += 1
  }

  expect saved > 3000
  {
    heap.write(id, u32(1_000_000).le_bytes())
    saved = 1_000_000
  } catch :journal_worn_out {}

  expect heap.read(id) == saved.le_bytes()
  expect WearHeap.open().read(id) == saved.le_bytes()
}
