// Saves a counter by `replace` each minute beside idle blocks, and makes the report's moves each
// night, until the heap wears out. Its life mustn't hang on how many idle blocks there are.
// It's run by hand: `stet build slow/lifetime.stet -o tmp/slow && tmp/slow`.

import wearheap { Options, Problem, WearHeap }
import ../memory { Memory, SimulatedMemory }

const endurance: u32 = 100_000
const schedule = "lawn at 06:00"

// Returns how many saves succeeded.
fn live(idle_count: Int) -> Int {
  var heap = WearHeap.format(Options { endurance }), saved = 0
  heap.allocate(0, u32(0).le_bytes(), :often)
  for id in 1..=idle_count { heap.allocate(u16(id), schedule, :rarely) }
  loop {
    {
      heap.replace(0, u32(saved + 1).le_bytes())
      saved += 1
      if saved % 1440 == 0 {
        for move in heap.report().moves { heap.move(move.id) }
      }
    } catch Problem.no_space | Problem.journal_worn_out {
      break
    }
  }

  heap = WearHeap.open()
  if heap.read(0) != u32(saved).le_bytes() { panic("the count is wrong") }
  for id in 1..=idle_count {
    if heap.read(u16(id)) != schedule { panic("block {id} has changed") }
  }

  saved
}

fn main() -> u8 {
  var short_lives = 0
  for idle_count in 52..=67 {
    saved = with Memory = SimulatedMemory.new(4096, endurance) { live(idle_count) }
    Console.print("{idle_count} idle blocks: {saved.with_commas()} saves")
    if saved < if idle_count == 60 { 6_000_001 } else { 5_500_000 } { short_lives += 1 }
  }

  u8(Int(short_lives > 0))
}
