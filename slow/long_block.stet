// Replaces a block of 1 MiB on 8 MiB, and times `open` as its history grows. It takes about six
// minutes, so it's run by hand: `stet build slow/long_block.stet -o tmp/slow && tmp/slow`.

import wearheap { Options, WearHeap }
import ../memory { Memory, SimulatedMemory }

const endurance: u32 = 100_000

fn replace_and_open() {
  var heap = WearHeap.format(Options { endurance }), contents = List.filled(1 << 20, u8(7))
  heap.allocate(1, contents, :rarely)
  for count in 1..=110_000 {
    contents[..4].copy_from(u32(count).le_bytes())
    heap.replace(1, contents)
    if count is not 10 | 3000 | 10_000 | 110_000 { continue }

    start = Clock.monotonic()
    reopened = WearHeap.open()
    time = Clock.monotonic() - start
    Console.print("after {count.with_commas()} replaces, open took {time}")
    if time >= 5s { panic("opening is slow") }
    if reopened.read(1) != contents { panic("the block has changed") }
  }
}

fn main() {
  with Memory = SimulatedMemory.new(8 << 20, endurance) { replace_and_open() }
}
