// Flips single bits in the bookkeeping of a controller's heap.

import random
import wearheap { WearHeap }
import ../memory { Memory }
import ./controller { blank_memory, defaults, label_start, lines_end, load_memory, memory_size }
import ./faults { finishes, flip }

with Memory = blank_memory()

// Block 1 is on line 0, line 1 is retired, and block 2 is on line 2.
fn small_heap() -> WearHeap {
  var heap = WearHeap.format(defaults)
  heap.allocate(1, "lawn at 06:00", :rarely)
  heap.retire(1)
  heap.allocate(2, "beds at 07:00", :rarely)
  heap
}

fn has_both_schedules(heap: WearHeap) -> Bool {
  heap.read(1) == "lawn at 06:00" and heap.read(2) == "beds at 07:00"
}

test "a flipped bit in a record loses no block and undoes no retirement" {
  _ = small_heap()
  flip(2310)
  wear = Memory.wear
  var heap = WearHeap.open()
  expect Memory.wear == wear
  expect has_both_schedules(heap) and heap.report().lines[1].state is :retired

  heap.allocate(3, u32(1).le_bytes(), :often)
  expect heap.report().lines[3].state == :held(3)
  heap = WearHeap.open()
  expect has_both_schedules(heap) and heap.read(3) == u32(1).le_bytes()
}

test "a flipped bit in the mark doesn't allow formatting, but zeroing it does" {
  before = small_heap().report()
  flip(4095)
  expect WearHeap.format(defaults) fails :already_formatted
  heap = WearHeap.open()
  expect heap.report() == before and has_both_schedules(heap)

  for address in 4092..4096 { Memory.write(address, 0) }
  expect WearHeap.open() fails :not_formatted
  lines = WearHeap.format(defaults).report().lines
  expect lines.size == 69 and lines.all(line => line.state is :free)
}

test "the small heap opens as it was, whichever bit has flipped" {
  set_time_limit(120s)
  before = small_heap().report()
  bit = each(0..8)
  for address in lines_end..memory_size {
    flip(address, bit)
    heap = WearHeap.open()
    expect heap.report() == before and has_both_schedules(heap)
    expect WearHeap.format(defaults) fails :already_formatted
    flip(address, bit)
  }
}

test "a power cut after a flipped bit affects only the call in hand" {
  _ = small_heap()
  flip(each(2310, 4080, 4095))
  var heap = WearHeap.open()
  writes = each(0..100)
  Memory.cut_power_after(writes)
  finished = finishes(() => heap.free(1))
  expect finished or writes < 99
  heap = WearHeap.open()
  expect not heap.has(1) or (heap.read(1) == "lawn at 06:00" and not finished)
  expect heap.read(2) == "beds at 07:00" and heap.report().lines[1].state is :retired
}

// The small heap, as the package's first version wrote it. The other bytes are zero.
const first_version: List<(Int, Text)> = [
  (0, "6c61776e2061742030363a3030"),
  (64, "626564732061742030373a3030"),
  (2216, "46"),
  (2287, "b32abb0204030001018d803ae5040101000d7cb68583"),
  (2309, "0204019f19a3060403020101eadcc5ce040102020d1888b842"),
  (label_start, "a0860100200040001000f399d84a57485031"),
]

test "a memory from the first version opens and carries on, even with a flipped bit" {
  load_memory(first_version)
  if each(false, true) { flip(2310) }
  expected = with Memory = blank_memory() { small_heap().report() }
  var heap = WearHeap.open()
  expect heap.report() == expected and has_both_schedules(heap)

  for count in 1..=1000 { heap.replace(1, u32(count).le_bytes()) }
  heap = WearHeap.open()
  expect heap.read(1) == u32(1000).le_bytes() and heap.read(2) == "beds at 07:00"
  expect heap.report().lines[1].state is :retired
}

test "the journal survives one flip after another, with a restart and a change in between" (
  seed: u32,
) {
  set_time_limit(120s)
  var rng = random.new(seed), heap = small_heap()
  for count in 1..=100 {
    heap.replace(1, u32(count).le_bytes())
    before = heap.report()
    flip(rng.between(lines_end, label_start - 1), bit: rng.below(8))
    heap = WearHeap.open()
    expect heap.report() == before and heap.read(1) == u32(count).le_bytes()
  }
}
