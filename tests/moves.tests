// Moves that need resting space, in a controller's heap.

import wearheap { LineReport, Move, Options, WearHeap }
import ../memory { Memory }
import ./controller { blank_memory, defaults, line_of }

with Memory = blank_memory()

const schedule = "lawn at 06:00"

// Block 0 is the counter.
fn beside_idle_blocks(options: Options, idle_count: Int) -> WearHeap {
  var heap = WearHeap.format(options)
  heap.allocate(0, u32(0).le_bytes(), :often)
  for id in 1..=idle_count { heap.allocate(u16(id), schedule, :rarely) }
  heap
}

test "a move that's only worthwhile with resting space is listed, and releases it" {
  var heap = beside_idle_blocks(defaults, idle_count: 68)
  for count in 1..=7000 { heap.write(0, u32(count).le_bytes()) }
  heap.free(68)
  wear = Memory.wear
  expect heap.report().moves == [Move { id: 0, reason: :wearing_its_lines }]
  expect not heap.move(1)
  expect Memory.wear == wear and heap.report().lines[68].state is :resting

  expect heap.move(0)
  if each(false, true) { heap = WearHeap.open() }
  expect heap.report().lines[68].state == :held(0) and heap.read(0) == u32(7000).le_bytes()
}

test "a block on a retired line releases resting space, even if it has no hole there" {
  var heap = WearHeap.format(defaults)
  heap.allocate(1, [1; 64], :rarely)
  heap.allocate(2, schedule, :rarely)
  heap.allocate(3, [3; 2112], :rarely)
  heap.retire(0)
  heap.free(2)
  expect heap.report().lines[2].state is :resting

  expect not heap.move(1)
  expect heap.report().lines[2].state is :free and heap.read(1) == [1; 64]
  expect heap.report().moves == [Move { id: 1, reason: :on_retired_line }]
}

test "an idle block takes a worn line that's resting" {
  var heap = WearHeap.format(defaults)
  heap.allocate(1, schedule, :rarely)
  heap.allocate(2, u32(0).le_bytes(), :often)
  heap.allocate(3, [3; 2144], :rarely)
  for count in 1..=13_000 { heap.write(2, u32(count).le_bytes()) }
  heap.free(2)
  expect heap.report().lines[1].state is :resting
  expect heap.report().moves == [Move { id: 1, reason: :holding_fresh_lines }]

  expect heap.move(1)
  expect line_of(heap, 1) == 1 and heap.read(1) == schedule
  expect heap.report().lines[0].state is :resting
}

test "a move that has a worthwhile free hole leaves a fresher one resting" {
  var heap = WearHeap.format(defaults)
  for id, count in [u32(0), 0, 1] { heap.allocate(u16(id + 1), count.le_bytes(), :often) }
  heap.allocate(4, [4; 2112], :rarely)
  heap.free(3)
  for count in 1..=7000 { heap.write(1, u32(count).le_bytes()) }
  heap.free(2)
  expect heap.report().lines[1] == LineReport { wear: 0, state: :resting }
  expect heap.report().lines[2] == LineReport { wear: 1, state: :free }

  expect heap.move(1)
  expect line_of(heap, 1) == 2 and heap.read(1) == u32(7000).le_bytes()
  expect heap.report().lines[1].state is :resting
}

// This is a twentieth of a real life. slow/lifetime.stet has whole ones.
test "a counter that's saved by replace gets the idle blocks' lines, with upkeep each night" {
  set_time_limit(120s)
  idle_count = each(60, 67)
  var heap = beside_idle_blocks(Options { endurance: 5000 }, idle_count)
  for count in 1..=300_000 {
    heap.replace(0, u32(count).le_bytes())
    if count % 72 != 0 { continue }
    for move in heap.report().moves { heap.move(move.id) }
  }

  for id in 1..=idle_count { expect heap.read(u16(id)) == schedule }
}
