// Wiping a controller's heap, which has 69 lines.

import wearheap { Move, Options, WearHeap }
import ../memory { Memory, PowerLost }
import ./controller {
  blank_memory, defaults, expect_wear_is_recorded, label_start, line_of, lines_end, memory_size,
}
import ./faults { finishes }

with Memory = blank_memory()

fn are_zeros(from: Int, to: Int) -> Bool { Memory.bytes[from..to].all(byte => byte == 0) }

fn nonzero_count() -> Int { Memory.bytes[..lines_end].count(byte => byte != 0) }

// Block 2 is "ab" on line 0, and every other byte of the lines is 255.
fn after_full_block() -> WearHeap {
  var heap = WearHeap.format(defaults)
  heap.allocate(1, [255; lines_end], :rarely)
  heap.free(1)
  heap.allocate(2, "ab", :often)
  heap
}

fn four_times(digit: Int) -> Text { "{digit}".repeat(4) }

// Block 1 is rolling, and has gone from "1111" to "9999".
fn after_nine_values() -> WearHeap {
  var heap = WearHeap.format(defaults)
  heap.allocate(1, "1111", :rolling)
  for digit in 2..=9 { heap.write(1, four_times(digit)) }
  heap
}

test "a wipe clears a freed block, and writes nothing if there's nothing to clear" {
  var heap = WearHeap.format(defaults)
  formatted = Memory.wear
  expect heap.wipe() == [] and Memory.wear == formatted

  heap.allocate(1, "PIN 4711", :rarely)
  heap.allocate(2, "lawn at 06:00", :rarely)
  heap.free(1)
  expect heap.wipe() == []
  expect are_zeros(0, 32) and heap.report().lines[0].state is :resting
  if each(false, true) { heap = WearHeap.open() }
  expect line_of(heap, 2) == 1 and heap.read(2) == "lawn at 06:00"

  (wear, report) = (Memory.wear, heap.report())
  expect heap.wipe() == []
  expect Memory.wear == wear and heap.report() == report
}

test "a wipe clears what a replace left" {
  var heap = WearHeap.format(defaults)
  heap.allocate(1, "key: hunter2", :rarely)
  heap.replace(1, "key: swordfish")
  expect heap.wipe() == []
  expect Memory.bytes[32..][..14] == "key: swordfish" and nonzero_count() == 14
}

test "a wipe clears the bytes past a block's end" {
  var heap = after_full_block()
  expect line_of(heap, 2) == 0
  expect heap.wipe() == []
  expect Memory.bytes[..2] == "ab" and are_zeros(2, lines_end)
}

test "a wipe clears a rolling block's other copies" {
  var heap = after_nine_values()
  expect heap.wipe() == []
  for digit in 1..=8 {
    expect not Memory.bytes[..lines_end].contains(four_times(digit))
  }

  expect nonzero_count() <= 10
  if each(false, true) { heap = WearHeap.open() }
  expect heap.read(1) == "9999"
  for digit in 1..=7 {
    heap.write(1, four_times(digit))
    expect heap.read(1) == four_times(digit)
  }
}

test "a line with a stuck byte is retired and listed, and the rest is cleared" {
  var heap = WearHeap.format(defaults)
  for id in 1..=3 { heap.allocate(u16(id), "PIN 4711", :rarely) }
  for id in 1..=3 { heap.free(u16(id)) }
  Memory.weaken(34, endurance: 0)
  expect heap.wipe() == [1] and heap.report().lines[1].state is :retired
  expect are_zeros(0, 34) and are_zeros(35, lines_end)
  expect heap.wipe() == [1] and WearHeap.open().report().lines[1].state is :retired
}

test "a block stays on a line that a wipe retires" {
  var heap = after_full_block()
  Memory.weaken(5, endurance: 0)
  expect heap.wipe() == [0] and heap.report().lines[0].state is :retired
  expect are_zeros(32, lines_end)
  expect line_of(heap, 2) == 0 and heap.read(2) == "ab"
  expect heap.report().moves == [Move { id: 2, reason: :on_retired_line }]
}

test "a wipe that a power cut interrupts changes no block, and another finishes the job" {
  var heap = after_nine_values()
  heap.allocate(2, "PIN 4711", :rarely)
  heap.free(2)
  writes = each(0..60)
  Memory.cut_power_after(writes)
  finished = finishes(() => { _ = heap.wipe() })
  Memory.restore_power()
  expect if finished { writes >= 28 } else { writes < 59 }

  heap = WearHeap.open()
  expect heap.read(1) == "9999"
  expect heap.wipe() == [] and nonzero_count() <= 10 and heap.read(1) == "9999"
  expect_wear_is_recorded(heap)
}

test "a wipe costs each line one of wear, and neighbors share a record" {
  var heap = after_full_block()
  heap = WearHeap.open()
  (before, bookkeeping) = (heap.report(), Memory.wear[lines_end..].sum())
  expect heap.wipe() == []
  expect heap.report().lines.map(line => line.wear) == before.lines.map(line => line.wear + 1)
  expect Memory.wear[lines_end..].sum() - bookkeeping <= 9
}

test "a wipe clears a retired line, which stays retired" {
  var heap = WearHeap.format(defaults)
  heap.allocate(1, "PIN 4711", :rarely)
  heap.retire(0)
  expect heap.move(1)
  heap.free(1)
  expect heap.wipe() == [] and nonzero_count() == 0
  expect heap.report().lines[0].state is :retired
}

test "a line that has used up its endurance is retired and listed, and isn't written" {
  var heap = WearHeap.format(Options { endurance: 3 })
  heap.allocate(1, "PIN 4711", :rolling)
  heap.allocate(2, "PIN 4711", :rarely)
  for digit in 1..=6 { heap.write(1, four_times(digit)) }
  heap.free(2)
  if each(false, true) { heap.free(1) }
  (bytes, wear) = (Memory.bytes, Memory.wear)
  expect heap.wipe() == [0] and heap.report().lines[0].state is :retired
  expect Memory.bytes[..32] == bytes[..32] and Memory.wear[..32] == wear[..32] and are_zeros(32, 64)
}

test "a wipe whose wear can't be recorded fails, and clears nothing" {
  var heap = after_full_block()
  for address in lines_end..label_start { Memory.weaken(address, endurance: 0) }
  wear = Memory.wear
  expect heap.wipe() fails :journal_worn_out
  expect Memory.wear[..lines_end] == wear[..lines_end] and heap.read(2) == "ab"
}

// The torn record may count, and the wipe would then take a block for leftovers.
test "a wipe is refused until the heap is opened, if the power failed during bookkeeping" {
  var heap = WearHeap.format(defaults)
  Memory.cut_power_after(20)
  expect heap.allocate(1, "PIN 4711", :rarely) fails PowerLost {}
  Memory.restore_power()
  expect heap.wipe() fails :needs_reopening
  expect Memory.bytes[..8] == "PIN 4711"
  heap = WearHeap.open()
  expect heap.wipe() == [] and nonzero_count() == 0
}

test "formatting again keeps a secret until a wipe" {
  var heap = WearHeap.format(defaults)
  heap.allocate(1, "PIN 4711", :rarely)
  for address in memory_size - 4..memory_size { Memory.write(address, 0) }
  heap = WearHeap.format(defaults)
  expect heap.report().blocks.is_empty() and Memory.bytes[..8] == "PIN 4711"
  expect heap.wipe() == [] and nonzero_count() == 0
}

test "a secret that's still a block can't be removed once the bookkeeping is worn out" {
  var heap = WearHeap.format(defaults)
  heap.allocate(1, "PIN 4711", :rarely)
  for address in lines_end..label_start { Memory.weaken(address, endurance: 0) }
  expect heap.free(1) fails :journal_worn_out
  expect heap.write(1, [0; 8]) fails :journal_worn_out
  expect heap.wipe() == [] and heap.read(1) == "PIN 4711"
}
