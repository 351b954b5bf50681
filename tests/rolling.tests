// Rolling blocks in a controller's heap, which has 69 lines.

import random
import wearheap { Move, Options, WearHeap }
import ../memory { Memory }
import ./controller {
  blank_memory, defaults, expect_wear_is_recorded, label_start, line_of, lines_end, load_memory,
  memory_size,
}
import ./faults { CutMemory, finishes, flip }

with Memory = blank_memory()

// Block 1 is the counter, on line 0.
fn with_counter(options: Options = defaults) -> WearHeap {
  var heap = WearHeap.format(options)
  heap.allocate(1, u32(0).le_bytes(), :rolling)
  heap
}

fn count_of(heap: WearHeap) -> Int { heap.read(1).load_le32(0) }

fn count_to(edit heap: WearHeap, last: Int) {
  for count in count_of(heap) + 1..=last { heap.write(1, u32(count).le_bytes()) }
}

test "a rolling block takes the fewest lines that hold two copies" {
  var heap = WearHeap.format(defaults)
  for index, size in [4, 15, 16, 32] {
    heap.allocate(u16(index + 1), List.filled(size, u8(7)), :rolling)
  }

  heap.allocate(5, [7; 4], :often)
  heap.allocate(6, [7; 4], :rarely)
  if each(false, true) { heap = WearHeap.open() }

  report = heap.report()
  blocks = report.blocks.values().sorted_by(block => block.first_line)
  expect blocks.map(block => block.first_line) == [0, 1, 2, 4, 7, 8]
  expect blocks.map(block => block.size) == [4, 15, 16, 32, 4, 4]
  expect blocks.map(block => block.rewrites)
    == [:rolling, :rolling, :rolling, :rolling, :often, :rarely]
  expect "{report}".contains("\n         @@@@@@@Or.")
  expect "{report}".contains("O often, @ rolling, r rarely, . free, ~ resting, x retired")
}

test "a rolling block can fill the heap" {
  var heap = WearHeap.format(defaults)
  expect heap.allocate(1, [7; 1104], :rolling) fails :no_space
  expect heap.allocate(1, "", :rolling) fails :empty_block
  heap.allocate(1, [7; 1103], :rolling)
  expect line_of(heap, 1) == 0 and WearHeap.open().read(1) == [7; 1103]
}

test "a counter wears its line once a round, and moves when that's worthwhile" {
  var heap = with_counter()
  count_to(edit heap, 6000)
  expect Memory.wear.sum() <= 15_000
  expect count_of(heap) == 6000 and line_of(heap, 1) == 0 and heap.report().lines[0].wear <= 1100

  (wear, report) = (Memory.wear, heap.report())
  heap.write(1, u32(6000).le_bytes())
  heap.write(1, u32(6000).le_bytes()[..1])
  heap.replace(1, u32(6000).le_bytes())
  expect count_of(WearHeap.open()) == 6000
  expect Memory.wear == wear and heap.report() == report

  count_to(edit heap, 30_000)
  expect heap.report().moves.is_empty()
  count_to(edit heap, 42_000)
  expect heap.report().moves == [Move { id: 1, reason: :wearing_its_lines }]
  expect heap.move(1) and line_of(heap, 1) == 1 and count_of(heap) == 42_000
  expect heap.report().blocks.get(1)?.rewrites == :rolling
}

test "each line of a block is charged once a round, whatever its size" {
  var heap = WearHeap.format(Options { ..defaults, wear_step: 1 })
  (size, lines, copies) =
    each((1, 1, 16), (4, 1, 6), (15, 1, 2), (16, 2, 3), (32, 3, 2), (99, 7, 2))
  heap.allocate(1, List.filled(size, u8(0)), :rolling)
  for save in 1..=10 * copies { heap.replace(1, List.filled(size, u8(save))) }
  expect heap.report().lines[..lines].all(line => line.wear == 10)
  expect heap.report().lines[lines].wear == 0 and Memory.wear[..32 * lines].max() == 10
}

test "a part of a rolling block can be written and read" {
  var heap = WearHeap.format(defaults), part = [u8(0); 5]
  heap.allocate(1, "lawn at 06:00", :rolling)
  heap.write(1, "07:30", offset: 8)
  heap.read_into(1, edit part, offset: 8)
  expect heap.read(1) == "lawn at 07:30" and part == "07:30" and line_of(heap, 1) == 0
  expect heap.write(1, "07:30", offset: 9) fails :out_of_range
  expect heap.read_into(1, edit part, offset: 9) fails :out_of_range

  heap.replace(1, "lawn and beds at 07:30")
  report = heap.report()
  expect report.lines[..4].map(line => line.state) == [:resting, :held(1), :held(1), :free]
  expect report.blocks.get(1)?.rewrites == :rolling and heap.read(1) == "lawn and beds at 07:30"
}

test "a counter lasts six times as long as one that's rewritten often" {
  set_time_limit(120s)
  var heap = with_counter(Options { endurance: 1000 }), saved = 0
  expect heap.report().lines.size == 75
  loop {
    heap.write(1, u32(saved + 1).le_bytes()) catch :no_space { break }
    saved += 1
  }

  expect saved >= 420_000 and count_of(heap) == saved and count_of(WearHeap.open()) == saved
  expect Memory.wear.all(wear => wear <= 1000)
  expect_wear_is_recorded(heap)
}

test "a save that has nowhere to go leaves the old value" {
  var heap = with_counter()
  heap.allocate(2, [1; 2176], :rarely)
  count_to(edit heap, 10)
  heap.free(1)
  heap.allocate(1, u32(500).le_bytes(), :rolling)
  expect line_of(heap, 1) == 0 and count_of(heap) == 500 and count_of(WearHeap.open()) == 500

  for address in 0..32 { Memory.weaken(address, endurance: 0) }
  expect heap.write(1, u32(501).le_bytes()) fails :no_space
  expect heap.report().lines[0].state is :retired and count_of(heap) == 500
  heap = WearHeap.open()
  expect heap.report().lines[0].state is :retired and count_of(heap) == 500

  heap.free(2)
  heap.write(1, u32(501).le_bytes())
  expect line_of(heap, 1) == 1 and count_of(heap) == 501
}

test "a save that changes a block moves it off any retired line" {
  var heap = WearHeap.format(defaults)
  heap.allocate(1, [7; 16], :rolling)
  heap.retire(each(0, 1))
  wear = Memory.wear
  heap.write(1, [7])
  expect Memory.wear == wear
  heap.write(1, [8])
  expect line_of(heap, 1) == 2 and heap.read(1) == concat([[8], [7; 15]])
  expect Memory.wear[..64] == wear[..64]
}

// Returns whether the save of `count` was finished before the cut.
fn check_torn_save(bytes: [u8], count: Int, writes: Int, torn: u8) -> Bool {
  var chip = CutMemory { bytes }
  var heap = with Memory = edit chip { WearHeap.open() }
  with Memory = edit chip { count_to(edit heap, count - 1) }
  chip.writes_left = writes
  with Memory = edit chip {
    if finishes(() => count_to(edit heap, count)) { return true }
  }

  chip.tear(torn)
  chip.writes_left = none
  with Memory = edit chip {
    found = count_of(WearHeap.open())
    heap = WearHeap.open()
    expect count - 1 <= found <= count and count_of(heap) == found
    for next in count + 1..=count + 7 {
      heap.write(1, u32(next).le_bytes())
      expect count_of(heap) == next
    }
  }

  false
}

test "a power cut never tears a count, whatever the interrupted byte holds" {
  set_time_limit(120s)
  var heap = with_counter()
  count_to(edit heap, 65_520)
  (bytes, count) = (Memory.bytes, each(65_530..=65_543))
  for torn in 0..256 {
    var writes = 0
    while not check_torn_save(bytes, count, writes, u8(torn)) { writes += 1 }
    expect writes >= 2
  }
}

test "a power cut leaves a partly written or resized block all old or all new" {
  var heap = WearHeap.format(defaults)
  heap.allocate(1, "lawn at 06:00", :rolling)
  is_resized = each(false, true)
  if is_resized { heap.write(1, "07:30", offset: 8) }
  before = heap.read(1)
  after = if is_resized { "lawn and beds at 07:30" } else { "lawn at 07:30" }

  writes = each(0..60)
  Memory.cut_power_after(writes)
  finished = finishes(() => {
    if is_resized { heap.replace(1, after) } else { heap.write(1, "07:30", offset: 8) }
  })

  found = WearHeap.open().read(1)
  expect found == after or (found == before and not finished)
  expect finished or writes < 59
}

test "wear is recorded however often the power fails" {
  var heap = with_counter()
  reopens = each(true, false)  // Or else only when the heap asks for it.
  for attempt in 0..1000 {
    before = count_of(heap)
    Memory.cut_power_after(attempt % 20)
    finished = finishes(() => count_to(edit heap, before + 1))
    Memory.restore_power()
    if reopens { heap = WearHeap.open() }
    _ = heap.read(1) catch :needs_reopening { heap = WearHeap.open() }
    expect count_of(heap) == before + 1 or (count_of(heap) == before and not finished)
    expect_wear_is_recorded(heap)
  }

  expect count_of(heap) > 100
}

// The few values make tags that are equal by chance.
test "whatever its lines hold, a rolling block can be read and saved" (seed: u32) {
  var rng = random.new(seed), heap = WearHeap.format(defaults)
  size = rng.between(1, 20)
  heap.allocate(1, rng.bytes(size), :rolling)
  for address in 0..64 { Memory.write(address, [u8(0), 1, 0xff][rng.below(3)]) }
  damage = Memory.wear
  for _ in 0..40 {
    (before, after) = (heap.read(1), rng.bytes(size))
    if rng.chance(0.3) { Memory.cut_power_after(rng.below(size + 12)) }
    finished = finishes(() => heap.write(1, after))
    Memory.restore_power()
    if not finished { heap = WearHeap.open() }
    expect before.size == size
    expect heap.read(1) == after or (heap.read(1) == before and not finished)
  }

  lines = heap.report().lines
  expect line_of(heap, 1) == 0
  for address in 0..64 {
    expect Memory.wear[address] - damage[address] <= lines[address / 32].wear
  }
}

// What the package wrote before it had rolling blocks, for a heap with one schedule.
const earlier_version: List<(Int, Text)> = [
  (0, "6c61776e2061742030363a3030"),
  (2216, "46"),
  (2287, "b32abb0204030001018d803ae5040101000d7cb68583"),
  (label_start, "a0860100200040001000f399d84a57485031"),
]

test "an earlier version's heap takes rolling blocks, and survives stuck bytes and a flip" {
  set_time_limit(120s)
  load_memory(earlier_version)
  var heap = WearHeap.open()
  for id in 2..=68 { heap.allocate(u16(id), u32(0).le_bytes(), :rolling) }
  stuck = List.filled_by(9, index => 2300 + 200 * index)
  for address in stuck { Memory.weaken(address, endurance: 0) }
  for count in 1..=2000 {
    for id in 2..=68 { heap.write(u16(id), u32(count).le_bytes()) }
  }

  before = heap.report()
  for address in lines_end..memory_size {
    if stuck.has(address) { continue }
    flip(address)
    heap = WearHeap.open()
    expect heap.report() == before and heap.read(1) == "lawn at 06:00"
    for id in 2..=68 { expect heap.read(u16(id)) == u32(2000).le_bytes() }
    flip(address)
  }
}

test "a save that the bookkeeping refuses leaves the old value" {
  var heap = with_counter()
  count_to(edit heap, 8)
  if each(false, true) { Memory.weaken(14, endurance: 0) }  // This is the next copy's tag.
  for address in lines_end..label_start { Memory.weaken(address, endurance: 0) }
  var saved = 8
  loop {
    heap.write(1, u32(saved + 1).le_bytes()) catch :journal_worn_out { break }
    saved += 1
  }

  expect count_of(heap) == saved and count_of(WearHeap.open()) == saved
}

test "a count wears its line far less in a block of its own than inside a long one" {
  var heap = WearHeap.format(defaults)
  (size, peak) = each((320, 3007), (4, 1023))
  heap.allocate(1, List.filled(size, u8(0)), :rolling)
  if size < 320 { heap.allocate(2, List.filled(320 - size, u8(0)), :rarely) }
  count_to(edit heap, 6000)
  expect heap.report().lines.max_by(line => line.wear)?.wear == u32(peak)
}
