// Moves that need resting space, in a controller's heap.

import wearheap { Move, Options, WearHeap }
import ../memory { Memory }
import ./controller { blank_memory, defaults }

with Memory = blank_memory()

const schedule = "lawn at 06:00"

// Block 0 is the counter.
fn beside_idle_blocks(options: Options, idle_count: Int) -> WearHeap {
  var heap = WearHeap.format(options)
  heap.allocate(0, u32(0).le_bytes(), :often)
  for id in 1..=idle_count { heap.allocate(u16(id), schedule, :rarely) }
  heap
}

test "a move that's only worthwhile with resting space is listed, and releases it" {
  var heap = beside_idle_blocks(defaults, idle_count: 68)
  for count in 1..=7000 { heap.write(0, u32(count).le_bytes()) }
  heap.free(68)
  wear = Memory.wear
  expect heap.report().moves == [Move { id: 0, reason: :wearing_its_lines }]
  expect not heap.move(1)
  expect Memory.wear == wear and heap.report().lines[68].state is :resting

  expect heap.move(0)
  if each(false, true) { heap = WearHeap.open() }
  expect heap.report().lines[68].state == :held(0) and heap.read(0) == u32(7000).le_bytes()
}

// This is a twentieth of a real life. slow/lifetime.stet has whole ones.
test "a counter that's saved by replace gets the idle blocks' lines, with upkeep each night" {
  set_time_limit(120s)
  idle_count = each(60, 67)
  var heap = beside_idle_blocks(Options { endurance: 5000 }, idle_count)
  for count in 1..=300_000 {
    heap.replace(0, u32(count).le_bytes())
    if count % 72 != 0 { continue }
    for move in heap.report().moves { heap.move(move.id) }
  }

  for id in 1..=idle_count { expect heap.read(u16(id)) == schedule }
}
