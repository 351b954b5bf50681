// The heap that most tests use: a controller's 4,096 bytes, with the default options.

import codec
import wearheap { BlockId, Options, WearHeap }
import ../memory { Memory, SimulatedMemory }

pub const defaults = Options { endurance: 100_000 }

// Its 69 lines come first, then the bookkeeping area, and then the label.
pub const lines_end = 2208
pub const label_start = 4078
pub const memory_size = 4096

pub fn blank_memory() -> SimulatedMemory { SimulatedMemory.new(memory_size, defaults.endurance) }

// A helper uses its own test's memory. This line only lets it see a SimulatedMemory's fields.
with Memory = blank_memory()

pub fn line_of(heap: WearHeap, id: BlockId) -> Int? { heap.report().blocks.get(id)?.first_line }

// No byte of a line has had more writes than the line's recorded wear.
pub fn expect_wear_is_recorded(heap: WearHeap) {
  report = heap.report()
  for index, line in report.lines {
    expect Memory.wear.chunk(index, report.options.line_size).all(real => real <= line.wear)
  }
}

// Puts back a memory that an earlier version wrote. Each run is an address, and its bytes in hex.
pub fn load_memory(runs: [(Int, Text)]) {
  for (start, hex) in runs {
    for index, byte in codec.from_hex(hex) else panic("not hex") {
      Memory.write(start + index, byte)
    }
  }
}
