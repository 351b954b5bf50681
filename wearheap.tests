import ./memory { PowerLost, SimulatedMemory }
import ./tests/controller { blank_memory, defaults, line_of }
import ./tests/faults { finishes }

// These give eight lines of four bytes.
const small = Options { endurance: 160, line_size: 4, wear_step: 4 }

with Memory = SimulatedMemory.new(400, endurance: 160)

test "a block outlives a restart, until it's freed" {
  var heap = WearHeap.format(small)
  heap.allocate(1, "lawn at six", :rarely)
  heap = WearHeap.open()
  var part = [u8(0); 3]
  heap.read_into(1, edit part, offset: 8)
  expect heap.read(1) == "lawn at six" and part == "six"

  heap.free(1)
  expect not heap.has(1) and not WearHeap.open().has(1)
}

test "any part of a block can be read" {
  var heap = WearHeap.format(small)
  heap.allocate(1, "beds", :rarely)
  heap.allocate(2, "lawn at six", :rarely)
  offset = each(0..=11)
  var part = List.filled(each(0..=11 - offset), u8(0))
  heap.read_into(2, edit part, offset)
  expect part == "lawn at six".bytes[offset..][..part.size]
}

test "a bad request is refused, and writes nothing" {
  var heap = WearHeap.format(small), part = [u8(0); 2]
  heap.allocate(1, "lawn", :often)
  before = Memory.wear
  expect heap.allocate(1, "beds", :often) fails :id_in_use
  expect heap.allocate(2, "", :often) fails :empty_block
  expect heap.allocate(2, [1; 29], :often) fails :no_space
  expect heap.free(2) fails :unknown_block
  expect heap.read(2) fails :unknown_block
  expect heap.read_into(1, edit part, each(-1, 3, Int.max_value())) fails :out_of_range
  expect Memory.wear == before
}

test "freed space rests, even if it's the freshest" {
  var heap = WearHeap.format(small)
  heap.allocate(1, [0], :often)
  heap.free(1)
  heap.allocate(2, [0], :often)
  expect line_of(heap, 2) == 1
}

test "resting space is released before a request is refused" {
  var heap = WearHeap.format(small)
  heap.allocate(1, [1; 12], :often)
  heap.free(1)
  rewrites = each(Rewrites.all)
  contents = List.filled(if rewrites is :rolling { 15 } else { 32 }, u8(2))
  heap.allocate(2, contents, rewrites)
  expect heap.read(2) == contents
  expect heap.allocate(3, [3], :often) fails :no_space
}

test "an allocation goes past a faulty line, which is never tried again" {
  var heap = WearHeap.format(small)
  Memory.weaken(5, endurance: 0)
  heap.allocate(1, "orchard", :often)
  expect line_of(heap, 1) == 2 and heap.read(1) == "orchard"
  heap.free(1)
  heap = WearHeap.open()
  expect heap.allocate(2, [0; 25], :rarely) fails :no_space
}

test "a heap has to be opened again if the power failed during bookkeeping" {
  var heap = WearHeap.format(small)
  heap.allocate(1, "lawn", :often)
  Memory.cut_power_after(1)
  expect heap.free(1) fails PowerLost {}
  Memory.restore_power()
  expect heap.read(1) fails :needs_reopening
  expect heap.allocate(2, "beds", :often) fails :needs_reopening
  expect WearHeap.open().read(1) == "lawn"
}

test "a write that changes nothing causes no wear, even on a retired line" {
  var heap = WearHeap.format(small)
  heap.allocate(1, "lawn at six", :often)
  if each(false, true) { heap.retire(0) }
  before = Memory.wear
  heap.write(1, "lawn at six")
  heap.write(1, "at", offset: 5)
  heap.write(1, "", offset: 11)
  heap.replace(1, "lawn at six")
  expect heap.write(1, "seven", offset: each(-1, 8)) fails :out_of_range
  expect heap.retire(each(-1, 8)) fails :out_of_range
  expect Memory.wear == before
}

test "a counter uses up every line before a write is refused" {
  var heap = WearHeap.format(Options { ..small, wear_step: 16 })
  heap.allocate(1, [0, 0], :often)
  for count in 1..=8 * 160 { heap.write(1, u16(count).le_bytes()) }
  expect heap.write(1, [9, 9]) fails :no_space
  expect WearHeap.open().read(1) == u16(8 * 160).le_bytes()
  expect Memory.wear.max() == 160
}

test "a block moves off a line that's faulty or retired" {
  var heap = WearHeap.format(small)
  heap.allocate(1, "lawn at six", :rarely)
  if each(false, true) { Memory.weaken(9, endurance: 1) } else { heap.retire(2) }
  heap.write(1, "ten", offset: 8)
  expect heap.read(1) == "lawn at ten" and line_of(heap, 1) == 3
}

test "a write that a faulty byte stops halfway says so, if the block can't move" {
  var heap = WearHeap.format(small)
  heap.allocate(1, [1; 20], :often)
  Memory.weaken(1, endurance: 1)
  expect heap.write(1, [2, 2, 2]) fails :partly_written
  expect heap.write(1, [3, 3, 3]) fails :no_space
  expect heap.read(1)[..3] == [2, 1, 1]
}

test "a power cut leaves a replaced block all old or all new" {
  var heap = WearHeap.format(small)
  heap.allocate(1, "lawn", :rarely)
  Memory.cut_power_after(each(0..40))
  finished = finishes(() => heap.replace(1, "lawn and beds"))
  contents = WearHeap.open().read(1)
  expect contents == "lawn and beds" or (contents == "lawn" and not finished)
}

test "blocks can still be read once the bookkeeping area is worn out" {
  var heap = WearHeap.format(Options { ..small, endurance: 2 })
  heap.allocate(1, "lawn", :rarely)
  expect heap.churn(times: 50) fails :journal_worn_out
  expect heap.write(1, "beds") fails :journal_worn_out
  expect heap.read(1) == "lawn" and WearHeap.open().read(1) == "lawn"
}

fn WearHeap.churn(edit self, times: Int) {
  for _ in 0..times {
    @allocate(2, [0], :rarely)
    @free(2)
  }
}

test "a busy block moves to fresh lines, and an idle one takes the worn ones" {
  var heap = WearHeap.format(Options { ..small, rest: 0 })
  heap.allocate(1, [0], :often)
  heap.allocate(2, "lawn", :rarely)
  expect not heap.move(1) and not heap.move(2)

  for count in 1..=30 { heap.write(1, [u8(count)]) }
  Memory.weaken(8, endurance: 0)
  expect heap.move(1) and heap.move(2)
  expect line_of(heap, 1) == 3 and heap.read(1) == [30]
  expect line_of(heap, 2) == 0 and heap.read(2) == "lawn"
  expect not heap.move(1) and not heap.move(2)
}

test "a block on a retired line moves even if that ends a rest" {
  var heap = WearHeap.format(small)
  heap.allocate(1, "lawn", :rarely)
  heap.allocate(2, [2; 28], :rarely)
  heap.retire(0)
  expect not heap.move(1)
  heap.free(2)
  expect heap.move(1) and heap.read(1) == "lawn"
}

test "a block with nowhere to go doesn't hold up the report's other moves" {
  var heap = WearHeap.format(small)
  heap.allocate(1, [0], :often)
  heap.allocate(2, [2; 16], :rarely)
  heap.retire(2)
  for count in 1..=30 { heap.write(1, [u8(count)]) }

  for move in heap.report().moves { heap.move(move.id) }
  expect line_of(heap, 1) == 5 and heap.read(2) == [2; 16]
  expect heap.report().moves == [Move { id: 2, reason: :on_retired_line }]
}

test "a report shows the wear map and what to move" {
  var heap = WearHeap.format(Options { ..small, rest: 2 })
  for id in 1..=5 {
    heap.allocate(u16(id), [0], if id <= 2 { :often } else { :rarely })
  }

  for count in 1..=27 { heap.write(1, [u8(count)]) }
  heap.free(1)
  for count in 1..=11 { heap.write(2, [u8(count)]) }
  heap.retire(3)
  heap.free(5)

  expect heap.report().lines[1] == LineReport { wear: 11, state: :held(2) }
  expect "{heap.report()}" == """
    8 lines of 4 bytes, rated for 160 writes
    peak wear: 27 in the lines, 1 in the bookkeeping area
          0  94000000
             .Orx~...
    0 unworn to 9 peak; O often, @ rolling, r rarely, . free, ~ resting, x retired
    move block 4: it's on a retired line
    move block 2: it's rewritten often, and fresher lines are free
    move block 3: it's rarely rewritten, and holds fresh lines
    """
}

test "a report has a row for each 64 lines" with Memory = blank_memory() {
  var heap = WearHeap.format(defaults)
  heap.allocate(1, [1; 2048], :rarely)
  heap.allocate(2, u32(0).le_bytes(), :rolling)
  for count in 1..=600 { heap.write(2, u32(count).le_bytes()) }
  heap.retire(68)
  expect "{heap.report()}" == """
    69 lines of 32 bytes, rated for 100,000 writes
    peak wear: 127 in the lines, 1 in the bookkeeping area
          0  1111111111111111111111111111111111111111111111111111111111111111
             rrrrrrrrrrrrrrrrrrrrrrrrrrrrrrrrrrrrrrrrrrrrrrrrrrrrrrrrrrrrrrrr
         64  90000
             @...x
    0 unworn to 9 peak; O often, @ rolling, r rarely, . free, ~ resting, x retired
    """
}
