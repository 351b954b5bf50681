// Sticks bytes in the bookkeeping of a controller's heap, whose area allows for nine.

import wearheap { WearHeap }
import ../memory { Memory }
import ./controller { blank_memory, defaults, lines_end, memory_size }
import ./faults { flip }

const spread = List.filled_by(9, index => 2300 + 200 * index)
const together = List.filled_by(9, index => 3000 + index)

with Memory = blank_memory()

fn sixty_blocks() -> WearHeap {
  var heap = WearHeap.format(defaults)
  for id in 0..60 { heap.allocate(u16(id), [u8(id + 1); 4], :often) }
  heap
}

// Replaces block 0 with each count in turn.
fn replace_up_to(edit heap: WearHeap, last: Int) {
  for count in 1..=last { heap.replace(0, u32(count).le_bytes()) }
}

fn has_counted_to(heap: WearHeap, last: Int) -> Bool {
  for id in 1..60 {
    if heap.read(u16(id)) != [u8(id + 1); 4] { return false }
  }

  heap.read(0) == u32(last).le_bytes()
    and heap.report().lines.all(line => line.state is not :retired)
}

test "nine bytes can stick, before formatting or after" {
  set_time_limit(120s)
  addresses = each(spread, together)
  if each(false, true) {
    for address in addresses {
      Memory.write(address, 255)
      Memory.weaken(address, endurance: 0)
    }
  }

  var heap = sixty_blocks()
  for address in addresses { Memory.weaken(address, endurance: 0) }
  replace_up_to(edit heap, 20_000)
  expect has_counted_to(WearHeap.open(), 20_000)
}

test "a bit can flip as well" {
  set_time_limit(120s)
  var heap = sixty_blocks()
  for address in spread { Memory.weaken(address, endurance: 0) }
  replace_up_to(edit heap, 1000)
  before = heap.report()
  for address in lines_end..memory_size {
    if spread.has(address) { continue }
    flip(address)
    heap = WearHeap.open()
    expect heap.report() == before and has_counted_to(heap, 1000)
    flip(address)
  }
}

// Two of the gaps hold a snapshot and a few records, and the others hold neither.
test "stuck bytes don't use up the bookkeeping's laps, even with a restart for each call" {
  set_time_limit(120s)
  var heap = sixty_blocks()
  for address in [2300, 2620, 2795, 2970, 3145, 3465, 3640, 3815, 3990] {
    Memory.weaken(address, endurance: 0)
  }

  for count in 1..=3000 {
    heap.replace(0, u32(count).le_bytes())
    heap = WearHeap.open()
  }

  expect has_counted_to(heap, 3000) and heap.report().journal_laps < 150
}
