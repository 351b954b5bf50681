// Rolling blocks in a controller's heap, which has 69 lines.

import wearheap { BlockId, Options, WearHeap }
import ../memory { Memory, SimulatedMemory }

const defaults = Options { endurance: 100_000 }

with Memory = SimulatedMemory.new(4096, endurance: 100_000)

fn line_of(heap: WearHeap, id: BlockId) -> Int? { heap.report().blocks.get(id)?.first_line }

test "a rolling block takes the fewest lines that hold two copies" {
  var heap = WearHeap.format(defaults)
  for index, size in [4, 15, 16, 32] {
    heap.allocate(u16(index + 1), List.filled(size, u8(7)), :rolling)
  }

  heap.allocate(5, [7; 4], :often)
  heap.allocate(6, [7; 4], :rarely)
  if each(false, true) { heap = WearHeap.open() }

  report = heap.report()
  blocks = report.blocks.values().sorted_by(block => block.first_line)
  expect blocks.map(block => block.first_line) == [0, 1, 2, 4, 7, 8]
  expect blocks.map(block => block.size) == [4, 15, 16, 32, 4, 4]
  expect blocks.map(block => block.rewrites)
    == [:rolling, :rolling, :rolling, :rolling, :often, :rarely]
  expect "{report}".contains("\n         @@@@@@@Or.")
  expect "{report}".contains("O often, @ rolling, r rarely, . free, ~ resting, x retired")
}

test "a rolling block can fill the heap" {
  var heap = WearHeap.format(defaults)
  expect heap.allocate(1, [7; 1104], :rolling) fails :no_space
  expect heap.allocate(1, "", :rolling) fails :empty_block
  heap.allocate(1, [7; 1103], :rolling)
  expect line_of(heap, 1) == 0 and WearHeap.open().read(1) == [7; 1103]
}
