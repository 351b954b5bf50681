// Runs random calls, faults and restarts until much of a small memory has worn out, and checks the
// rules in NOTES.md after each step. Each call also has to do just what a plain heap does.

import random { Rng }
import wearheap { BlockId, Options, Problem, Report, Rewrites, WearHeap }
import ../memory { Memory, PowerLost, SimulatedMemory }
import ./plain
import ./plain_heap { Call, Forecast, State }

// The heap is told of a lower endurance than this, so that a write past it would be seen.
with Memory = SimulatedMemory.new(800, endurance: 1000)

type Contents = Map<BlockId, List<u8>>

type Trial {
  heap: WearHeap,
  model: State,
  contents: Contents = Map(),
  stuck: Set<Int> = Set(),   // The addresses of the bytes that were given a fault.
  doomed: Set<Int> = Set(),  // Lines that were given a fault, or retired by a call.
}

fn random_call(edit rng: Rng, contents: Contents, line_count: Int) -> Call {
  id = u16(rng.below(6))
  bytes = List.filled_by(1 + rng.below(1 + rng.below(20)), _ => u8(rng.below(3)))
  held = contents.get(id) else return :allocate(id, bytes, Rewrites.all[rng.below(2)])
  offset = rng.below(held.size)
  match rng.below(500) {
    0 => :retire(rng.below(line_count))
    1..=30 => :free(id)
    31..=45 => :replace(id, bytes)
    46..=100 => :move(id)
    else => :write(id, bytes.first_items(held.size - offset), offset)
  }
}

fn contents_after(take contents: Contents, call: Call) -> Contents {
  match call {
    :allocate(id, bytes, _) | :replace(id, bytes) => contents[id] = bytes
    :write(id, bytes, offset) => if edit contents.get(id) is some(held) {
      for index, byte in bytes { held[offset + index] = byte }
    }
    :free(id) => _ = contents.swap_remove(id)
    :move(_) | :retire(_) => {}
  }

  contents
}

// Returns whether the call was a `move` that moved its block.
fn perform(edit heap: WearHeap, call: Call) -> Bool {
  match call {
    :allocate(id, bytes, rewrites) => heap.allocate(id, bytes, rewrites)
    :write(id, bytes, offset) => heap.write(id, bytes, offset)
    :replace(id, bytes) => heap.replace(id, bytes)
    :free(id) => heap.free(id)
    :move(id) => return heap.move(id)
    :retire(line) => heap.retire(line)
  }

  false
}

fn read_all(heap: WearHeap) -> Contents {
  Map.of(heap.report().blocks.keys(), id => (id, heap.read(id)))
}

fn Trial.run(edit self, call: Call) {
  before = @heap.report()
  real_wear = Memory.wear
  intended = contents_after(@contents, call)
  line_bytes = before.lines.size * before.options.line_size
  forecast = Forecast.of(@model, Memory.bytes[..line_bytes], @stuck, call)
  if call is :retire(line) { @doomed.add(line) }

  has_moved = perform(edit @heap, call) catch e {
    match e {
      PowerLost(_) => {
        @heap = WearHeap.open()
        @stop_at_one_of(forecast.before_records + [forecast.state])
        @model.restart()
        @accept_interrupted(call, intended)
      }
      Problem(problem) => {
        @check_failure(problem, forecast)
        if problem is :partly_written { @accept_interrupted(call, intended) }
        if problem is :no_space { check_refusal(@heap.report(), call, intended) }
      }
    }

    return
  }

  if call is :write(_, _, _) | :replace(_, _) and intended == @contents {
    expect Memory.wear == real_wear
  }

  expect forecast.refusal is none and has_moved == forecast.has_moved
  expect Memory.bytes[..line_bytes] == forecast.bytes
  if forecast.before_records.is_empty() {
    expect Memory.wear[line_bytes..] == real_wear[line_bytes..]
  }

  @stop_at_one_of([forecast.state])
  @contents = intended
}

// A call fails as forecast, unless the journal wears out at one of its records.
fn Trial.check_failure(edit self, problem: Problem, forecast: Forecast) {
  report = @heap.report()
  if forecast.refusal == problem and forecast.state.matches(report) {
    @model = forecast.state
    return
  }

  expect problem is :journal_worn_out or (problem is :partly_written and forecast.met_stuck_byte)
  expect report.journal_laps == report.options.endurance
  @stop_at_one_of(forecast.before_records)
}

fn Trial.stop_at_one_of(edit self, states: [State]) {
  report = @heap.report()
  reached = states.first_where(state => state.matches(report))
  expect reached is not none
  if reached is some(state) { @model = state }
}

// A call happens wholly or not at all, except that the range of a write may hold anything.
fn Trial.accept_interrupted(edit self, call: Call, intended: Contents) {
  found = read_all(@heap)
  if call is :write(_, _, _) {
    expect contents_after(found, call) == intended
  } else {
    expect found == @contents or found == intended
  }

  @contents = found
}

fn check_refusal(report: Report, call: Call, intended: Contents) {
  expect report.lines.all(line => line.state is not :resting)
  expect call is :allocate(id, _, _) | :write(id, _, _) | :replace(id, _) | :move(id)
    and intended.get(id) is some(bytes)
    and plain.candidates(report, bytes.size).is_empty()
}

fn Trial.check_blocks(self) {
  expect read_all(@heap) == @contents

  report = @heap.report()
  var covered = List<Int>()
  for _, block in report.blocks {
    for index in 0..plain.lines_for(report, block.size) { covered.push(block.first_line + index) }
  }

  expect Set.of(covered).size == covered.size
  expect report.moves == plain.moves(report)
}

fn Trial.check_lines(self, before: Report) {
  report = @heap.report()
  Options { endurance, line_size, .. } = report.options
  for index, line in report.lines {
    expect before.lines[index].wear <= line.wear <= endurance
    expect Memory.wear.chunk(index, line_size).all(real => real <= line.wear)
    if before.lines[index].state is :retired { expect line.state is :retired }
    if line.state is :retired { expect line.wear == endurance or @doomed.has(index) }
  }
}

test "the rules hold through a heap's whole life" (seed: u32) {
  set_time_limit(120s)
  var rng = random.new(seed)
  options = Options {
    endurance: u32(rng.between(20, 80)),
    line_size: u16(rng.between(2, 8)),
    wear_step: u16(rng.between(1, 8)),
    rest: u16(rng.below(12)),
  }

  heap = WearHeap.format(options)
  var trial = Trial { model: State.new(options, heap.report().lines.size), heap }
  if rng.chance(0.5) { Memory.weaken(rng.between(400, 780), endurance: 0) }  // It's in the journal.
  for _ in 0..600 {
    before = trial.heap.report()
    if rng.chance(0.15) { Memory.cut_power_after(rng.below(80)) }
    if rng.chance(0.01) {
      address = rng.below(before.lines.size * options.line_size)
      Memory.weaken(address, endurance: 0)
      trial.stuck.add(address)
      trial.doomed.add(address / options.line_size)
    }

    trial.run(random_call(edit rng, trial.contents, before.lines.size))
    Memory.restore_power()
    trial.check_blocks()
    trial.check_lines(before)
    if rng.chance(0.1) {
      reopened = WearHeap.open()
      expect reopened.report() == trial.heap.report()
      if rng.chance(0.2) {
        trial.heap = reopened
        trial.model.restart()
      }
    }
  }
}
