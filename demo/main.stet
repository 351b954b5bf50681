// A year in an irrigation controller, which saves four flow counters every minute. It runs once
// with a counter at a fixed address and once on a heap, where the counters are rolling and go
// through power cuts.

import wearheap { BlockId, Options, WearHeap }
import ../memory { Memory, PowerLost, SimulatedMemory }

const memory_size = 4096
const endurance: u32 = 100_000
const zones = 4
const days = 365
const minutes_per_day = 24 * 60

fn counter_id(zone: Int) -> BlockId { u16(zone) }

fn schedule_id(zone: Int) -> BlockId { u16(100 + zone) }

fn schedule(zone: Int, week: Int) -> Text {
  "zone {zone}: Monday, Wednesday and Saturday at 0{4 + zone}:30, for {10 + week % 20} minutes"
}

fn install() {
  var heap = WearHeap.format(Options { endurance })
  for zone in 0..zones {
    heap.allocate(counter_id(zone), u32(0).le_bytes(), :rolling)
    heap.allocate(schedule_id(zone), schedule(zone, week: 0), :rarely)
  }
}

fn liters(heap: WearHeap, zone: Int) -> u32 { heap.read(counter_id(zone)).load_le32(0) }

// Each zone takes a liter a minute. After a power cut, the zones that were saved before it are one
// ahead, and saving them again costs nothing.
fn count_until(edit heap: WearHeap, minute: Int) {
  saved = liters(heap, zones - 1)
  for zone in 0..zones {
    if not saved <= liters(heap, zone) <= saved + 1 { panic("a counter is torn") }
  }

  for count in saved + 1..=u32(minute) {
    for zone in 0..zones { heap.write(counter_id(zone), count.le_bytes()) }
  }
}

// Saving a schedule that hasn't changed costs nothing, so there's no need to check first.
fn nightly_upkeep(edit heap: WearHeap, day: Int) {
  heap.replace(schedule_id(0), schedule(0, week: day / 7))
  for move in heap.report().moves { heap.move(move.id) }
}

fn run_on_heap() {
  var chip = SimulatedMemory.new(memory_size, endurance), schedule_cuts = 0, counter_cuts = 0
  with Memory = edit chip { install() }
  for day in 1..=days {
    var heap = with Memory = edit chip { WearHeap.open() }

    // Every week, the power fails while a counter is being saved, and the controller restarts.
    if day % 7 == 0 {
      chip.cut_power_after(day)
      with Memory = edit chip {
        count_until(edit heap, day * minutes_per_day) catch PowerLost(_) { counter_cuts += 1 }
      }

      chip.restore_power()
      heap = with Memory = edit chip { WearHeap.open() }
    }

    with Memory = edit chip { count_until(edit heap, day * minutes_per_day) }

    // Every fourth week, the power fails while the new schedule is being saved.
    if day % 28 == 0 { chip.cut_power_after(3) }
    with Memory = edit chip {
      nightly_upkeep(edit heap, day) catch PowerLost(_) { schedule_cuts += 1 }
    }

    chip.restore_power()
  }

  Console.print("On the heap, after {days} days:")
  Console.print(
    "  {counter_cuts} power cuts hit a counter, and {schedule_cuts} power cuts a schedule"
  )
  if chip.wear.max() is some(peak) {
    Console.print("  the most worn byte has had {peak.with_commas()} writes")
  }

  with Memory = edit chip {
    heap = WearHeap.open()
    Console.print("  zone 0 has counted {Int(liters(heap, 0)).with_commas()} liters")
    Console.print("\n{heap.report()}")
  }
}

fn run_at_fixed_address() {
  with Memory = SimulatedMemory.new(memory_size, endurance) {
    for minute in 1..=days * minutes_per_day {
      for address, byte in u32(minute).le_bytes() {
        Memory.write(address, byte)
        if Memory.read(address) == byte { continue }
        day = minute.ceil_div(minutes_per_day)
        Console.print("At a fixed address, a counter wears out on day {day}.")
        return
      }
    }
  }
}

fn main() {
  run_at_fixed_address()
  run_on_heap()
}
