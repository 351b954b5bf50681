// Times the calls on a small controller's memory, a large one's, and one far beyond either.

import random
import wearheap { Options, Rewrites, WearHeap }
import ../memory { Memory, SimulatedMemory }

const endurance: u32 = 1_000_000

fn measure<E>(name: Str, calls: Int, call: fn(Int) fails E) fails E {
  start = Clock.monotonic()
  for index in 0..calls { call(index) }
  nanoseconds = (Clock.monotonic() - start).micros() * 1000 / calls
  Console.print("  {name.pad_end(28)}{nanoseconds.with_commas().pad_start(14)} ns")
}

fn measure_calls() {
  var heap = WearHeap.format(Options { endurance }), rng = random.new(1)
  noise = rng.bytes(1000)
  blocks = min(heap.report().lines.size / 4, 1 << 16)
  Console.print(
    "{Memory.size().with_commas()} bytes, {blocks.with_commas()} blocks of 4 to 96 bytes"
  )

  measure("allocate", blocks, id => {
    heap.allocate(u16(id), noise[..rng.between(4, 96)], Rewrites.all[id % 2])
  })

  measure("write a counter", 2_000_000, count => heap.write(u16(count % 16), u32(count).le_bytes()))
  measure("write with no change", 2_000_000, count => heap.write(u16(count % 16), noise[..4]))
  for rewrites in [Rewrites.often, :rarely] {
    measure("free and allocate, {rewrites}", 100_000, _ => {
      id = u16(rng.below(blocks))
      heap.free(id)
      heap.allocate(id, noise[rng.below(900)..][..rng.between(4, 96)], rewrites)
    })

    var moves = 0
    measure("report", 3, _ => { moves = heap.report().moves.size })
    Console.print("    ({moves} moves)")
  }

  heap.free(0)
  heap.allocate(0, u32(0).le_bytes(), :rolling)
  measure("save a rolling counter", 2_000_000, count => heap.write(0, u32(count).le_bytes()))
  measure("wipe", 1, _ => { _ = heap.wipe() })
  measure("wipe with nothing to clear", 3, _ => { _ = heap.wipe() })
  measure("open", 3, _ => { heap = WearHeap.open() })
}

fn main() {
  for size in [4 << 10, 256 << 10, 8 << 20] {
    with Memory = SimulatedMemory.new(size, endurance) { measure_calls() }
  }
}
