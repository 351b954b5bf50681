// Measures the real wear that typical loads cause, against what the caller asked to write.

import random
import wearheap { Options, Problem, Rewrites, WearHeap }
import ../memory { Memory, PowerLost, SimulatedMemory }
import ./controller { defaults, expect_wear_is_recorded }

const short_lived = Options { endurance: 10_000 }

with Memory = SimulatedMemory.new(2048, endurance: 10_000)

test "a counter's wear is spread over the lines, for under a quarter more writes" {
  var heap = WearHeap.format(short_lived)
  heap.allocate(0, [0], :often)
  for id in 1..=12 { heap.allocate(u16(id), [u8(id); 64], :rarely) }  // These hold 24 of 33 lines.
  for count in 1..=100_000 {
    heap.write(0, [u8.wrap(count)])
    if count % 100 != 0 { continue }
    for move in heap.report().moves { heap.move(move.id) }
  }

  expect Memory.wear.sum() < 125_000
  expect Memory.wear.all(wear => wear < 5000)  // A perfect spread would be 3,030.
}

test "blocks that come and go leave no hot spot" {
  var heap = WearHeap.format(short_lived)
  rewrites = each(Rewrites.all)
  for count in 1..=3200 {
    heap.allocate(0, [u8(count % 251)], rewrites)
    heap.free(0)
  }

  // A perfect spread over the lines would be 97. The bookkeeping area is counted too.
  expect Memory.wear.all(wear => wear < 150)
}

test "a restart after every write doesn't lose or inflate the recorded wear" {
  var heap = WearHeap.format(short_lived)
  heap.allocate(0, [0], :often)
  for count in 1..=200 {
    heap.write(0, [u8(count)])
    heap = WearHeap.open()
  }

  expect heap.report().lines[0].wear == 200 and Memory.wear[0] == 200
  expect Memory.wear[1..].all(wear => wear <= 3)  // 200 nine-byte records just reach a third lap.
}

test "an allocation that meets many stuck bytes records no wear for the tries that it didn't make"
    with Memory = SimulatedMemory.new(1 << 20, endurance: 100_000) {
  set_time_limit(480s)
  for address in 0..400_000 by 200 { Memory.weaken(address, endurance: 0) }
  var heap = WearHeap.format(defaults)
  contents = List.filled(131_072, u8(7))
  heap.allocate(1, contents, :rarely)
  expect heap.read(1) == contents
  expect heap.report().lines.all(line => line.wear <= 64)
  expect_wear_is_recorded(heap)
}

// A line of one byte has had exactly that byte's writes, and a longer one at most all of its
// bytes'. After a power cut the heap is only opened again if it has to be, which may add a step.
test "recorded wear is at most a step above the writes, however a call is stopped" (seed: u32) {
  set_time_limit(120s)
  var rng = random.new(seed), restarts = 0
  line_size = [1, 1, 2, 4][rng.below(4)]
  wear_step = rng.between(1, 4)
  var heap =
    WearHeap.format(Options { ..short_lived, line_size: u16(line_size), wear_step: u16(wear_step) })
  line_count = heap.report().lines.size
  (stuck_chance, cut_chance) = [(0.2, 0.0), (0.0, 0.7), (0.1, 0.3)][rng.below(3)]
  for _ in 0..100 {
    if rng.chance(stuck_chance) {
      Memory.weaken(rng.below(line_count * line_size), endurance: 0)
    }

    if rng.chance(cut_chance) { Memory.cut_power_after(rng.below(8)) }
    id = u16(rng.below(2))
    bytes = rng.bytes(line_size * rng.between(1, 12))
    {
      if not heap.has(id) {
        heap.allocate(id, bytes, Rewrites.all[rng.below(3)])
      } else {
        match rng.below(8) {
          0 => heap.free(id)
          1 => heap.replace(id, bytes)
          2 | 3 => _ = heap.wipe()
          else => heap.write(id, rng.bytes(heap.read(id).size))
        }
      }
    } catch e {
      if e is Problem(:needs_reopening) {
        heap = WearHeap.open()
        restarts += 1
      }
    }

    Memory.restore_power()
    expect_wear_is_recorded(heap)
    for index, line in heap.report().lines {
      expect line.wear <= Memory.wear.chunk(index, line_size).sum() + (1 + restarts) * wear_step
    }
  }
}
