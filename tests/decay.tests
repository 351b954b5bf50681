// Flips single bits in the bookkeeping of a controller's heap.

import wearheap { Options, WearHeap }
import ../memory { Memory, SimulatedMemory }

const defaults = Options { endurance: 100_000 }

with Memory = SimulatedMemory.new(4096, endurance: 100_000)

fn flip(address: Int, bit: Int = 0) { Memory.write(address, Memory.read(address) ^ (u8(1) << bit)) }

// Block 1 is on line 0, line 1 is retired, and block 2 is on line 2.
fn small_heap() -> WearHeap {
  var heap = WearHeap.format(defaults)
  heap.allocate(1, "lawn at 06:00", :rarely)
  heap.retire(1)
  heap.allocate(2, "beds at 07:00", :rarely)
  heap
}

fn has_both_schedules(heap: WearHeap) -> Bool {
  heap.read(1) == "lawn at 06:00" and heap.read(2) == "beds at 07:00"
}

test "a flipped bit in the mark doesn't allow formatting, but zeroing it does" {
  before = small_heap().report()
  flip(4095)
  expect WearHeap.format(defaults) fails :already_formatted
  heap = WearHeap.open()
  expect heap.report() == before and has_both_schedules(heap)

  for address in 4092..4096 { Memory.write(address, 0) }
  expect WearHeap.open() fails :not_formatted
  lines = WearHeap.format(defaults).report().lines
  expect lines.size == 69 and lines.all(line => line.state is :free)
}
