// Runs random calls, faults and restarts until much of a small memory has worn out, and checks the
// rules in NOTES.md after each step. Each call also has to do just what a plain heap does.

import random { Rng }
import wearheap { BlockId, Options, Problem, Report, Rewrites, WearHeap }
import ../memory { Memory, PowerLost, SimulatedMemory }
import ./faults { flip }
import ./plain
import ./plain_heap { Call, Forecast, State }

const label_size = 18  // The journal lies between the lines and these last bytes.

// The heap is told of a lower endurance than this, so that a write past it would be seen.
const real_endurance: u32 = 100_000

type Contents = Map<BlockId, List<u8>>

type Trial {
  chip: SimulatedMemory,
  heap: WearHeap,
  model: State,
  ids: List<BlockId>,
  is_journal_crowded: Bool,
  contents: Contents = Map(),
  stuck: Set<Int> = Set(),   // The addresses of the bytes that were given a fault.
  doomed: Set<Int> = Set(),  // Lines that were given a fault, or retired by a call.
  is_torn: Bool = false,     // Whether the power was cut, and no call has made a record since.
}

fn Trial.random_call(self, edit rng: Rng, report: Report) -> Call {
  id = @ids[rng.below(@ids.size)]
  longest = max(20, 3 * Int(report.options.line_size))
  bytes = List.filled_by(1 + rng.below(1 + rng.below(longest)), _ => random_byte(edit rng))
  held = @contents.get(id) else return :allocate(id, bytes, Rewrites.all[rng.below(3)])
  offset = rng.below(held.size)
  match rng.below(500) {
    0 => :retire(rng.below(report.lines.size))
    1..=30 => :free(id)
    31..=45 => :replace(id, bytes)
    46..=100 => :move(id)
    101..=115 => :replace(id, List.filled_by(held.size, _ => random_byte(edit rng)))
    116..=125 => :wipe
    else => :write(id, bytes.first_items(held.size - offset), offset)
  }
}

// There are few values, so that a write often finds some or all of its bytes there already.
fn random_byte(edit rng: Rng) -> u8 { [u8(0), 1, 0xff][rng.below(3)] }

fn contents_after(take contents: Contents, call: Call) -> Contents {
  match call {
    :allocate(id, bytes, _) | :replace(id, bytes) => contents[id] = bytes
    :write(id, bytes, offset) => if edit contents.get(id) is some(held) {
      for index, byte in bytes { held[offset + index] = byte }
    }
    :free(id) => _ = contents.swap_remove(id)
    :move(_) | :retire(_) | :wipe => {}
  }

  contents
}

// What `move` and `wipe` return.
data Answer { has_moved: Bool = false, uncleared: List<Int> = [] }

fn perform(edit heap: WearHeap, call: Call) -> Answer {
  match call {
    :allocate(id, bytes, rewrites) => heap.allocate(id, bytes, rewrites)
    :write(id, bytes, offset) => heap.write(id, bytes, offset)
    :replace(id, bytes) => heap.replace(id, bytes)
    :free(id) => heap.free(id)
    :move(id) => return Answer { has_moved: heap.move(id) }
    :retire(line) => heap.retire(line)
    :wipe => return Answer { uncleared: heap.wipe() }
  }

  Answer {}
}

fn Trial.read_all(edit self) -> Contents {
  with Memory = edit @chip {
    Map.of(@heap.report().blocks.keys(), id => (id, @heap.read(id)))
  }
}

fn Trial.reopen(edit self) -> WearHeap {
  with Memory = edit @chip { WearHeap.open() }
}

fn Trial.run(edit self, call: Call) {
  before = @heap.report()
  real_wear = @chip.wear
  intended = contents_after(@contents, call)
  line_bytes = before.lines.size * before.options.line_size
  forecast = Forecast.of(@model, @chip.bytes[..line_bytes], @stuck, call)
  can_tear = call is :write(_, _, _) and kind_in(before, call) != :rolling
  if call is :retire(line) { @doomed.add(line) }

  answer = with Memory = edit @chip { perform(edit @heap, call) } catch e {
    match e {
      PowerLost(_) => {
        @is_torn = true
        @heap = @reopen()
        @stop_at_one_of(forecast.before_records + [forecast.state])
        @model.restart()
        @accept_interrupted(call, intended, can_tear)
      }
      Problem(problem) => {
        @check_failure(problem, forecast)
        if problem is :partly_written {
          expect can_tear
          @accept_interrupted(call, intended, can_tear)
        }

        if problem is :no_space { check_refusal(@heap.report(), call, intended) }
      }
    }

    return
  }

  if call is :write(_, _, _) | :replace(_, _) and intended == @contents {
    expect @chip.wear == real_wear
  }

  expect forecast.refusal is none
  expect answer == Answer { has_moved: forecast.has_moved, uncleared: forecast.uncleared }
  expect @chip.bytes[..line_bytes] == forecast.bytes
  if forecast.before_records.is_empty() {
    expect @chip.wear[line_bytes..] == real_wear[line_bytes..]
  } else {
    @is_torn = false
  }

  @stop_at_one_of([forecast.state])
  @contents = intended
}

// A call fails as forecast, unless the journal wears out at one of its records.
fn Trial.check_failure(edit self, problem: Problem, forecast: Forecast) {
  report = @heap.report()
  if forecast.refusal == problem and forecast.state.matches(report) {
    @model = forecast.state
    return
  }

  expect problem is :journal_worn_out or (problem is :partly_written and forecast.met_stuck_byte)
  expect report.journal_laps == report.options.endurance or @is_journal_crowded
  @stop_at_one_of(forecast.before_records)
}

fn Trial.stop_at_one_of(edit self, states: [State]) {
  report = @heap.report()
  reached = states.first_where(state => state.matches(report))
  expect reached is not none
  if reached is some(state) { @model = state }
}

// A call happens wholly or not at all, except that the range of a write in place may hold anything.
fn Trial.accept_interrupted(edit self, call: Call, intended: Contents, can_tear: Bool) {
  found = @read_all()
  if can_tear {
    expect contents_after(found, call) == intended
  } else {
    expect found == @contents or found == intended
  }

  @contents = found
}

fn check_refusal(report: Report, call: Call, intended: Contents) {
  expect report.lines.all(line => line.state is not :resting)
  expect call is :allocate(id, _, _) | :write(id, _, _) | :replace(id, _)
    and intended.get(id) is some(bytes)
    and kind_in(report, call) is some(rewrites)
    and plain.candidates(report, plain.lines_for(report, bytes.size, rewrites)).is_empty()
}

// The kind of the block that a call gives bytes to.
fn kind_in(report: Report, call: Call) -> Rewrites? {
  match call {
    :allocate(_, _, rewrites) => rewrites
    :write(id, _, _) | :replace(id, _) => report.blocks.get(id)?.rewrites
    :free(_) | :move(_) | :retire(_) | :wipe => none
  }
}

fn Trial.check_blocks(edit self) {
  expect @read_all() == @contents

  report = @heap.report()
  var covered = List<Int>()
  for _, block in report.blocks {
    for index in 0..plain.lines_of(report, block) { covered.push(block.first_line + index) }
  }

  expect Set.of(covered).size == covered.size
  expect report.moves == plain.moves(report)
}

fn Trial.check_lines(self, call: Call, before: Report, real_before: [Int]) {
  report = @heap.report()
  Options { endurance, line_size, .. } = report.options
  for index, line in report.lines {
    expect before.lines[index].wear <= line.wear <= endurance

    // See `used_chip`.
    expect @chip.wear.chunk(index, line_size).all(real => real - 1 <= line.wear)
    if before.lines[index].state is :retired {
      expect line.state is :retired
      expect call is :wipe
        or @chip.wear.chunk(index, line_size) == real_before.chunk(index, line_size)
    }

    if line.state is :retired { expect line.wear == endurance or @doomed.has(index) }
  }
}

// A flip can decide whether a torn record counts, which core/journal.tests follows.
fn Trial.check_flip(self, address: Int, bit: Int) {
  if @is_torn { return }
  with Memory = used_chip(@chip.bytes) {
    flip(address, bit)
    expect WearHeap.open().report() == @heap.report()
  }
}

// Gives every byte one write before the heap is made.
fn used_chip(bytes: [u8]) -> SimulatedMemory {
  var chip = SimulatedMemory.new(bytes.size, real_endurance)
  with Memory = edit chip {
    for address, byte in bytes { Memory.write(address, byte) }
  }

  chip
}

// The journal has to survive one stuck byte in 200, and any that are a third of it apart.
fn is_crowded(stuck: [Int], journal_size: Int) -> Bool {
  if Set.of(stuck).size <= journal_size / 200 { return false }
  stuck.any(a => stuck.any(b => a != b and (a - b).floor_mod(journal_size) < journal_size / 3))
}

// The memory starts out holding `found`. The journal's stuck bytes are given as offsets, which wrap
// around it.
fn live(edit rng: Rng, found: [u8], options: Options, ids: [BlockId], journal_faults: [Int]) {
  var chip = used_chip(found)
  heap = with Memory = edit chip { WearHeap.format(options) }
  line_count = heap.report().lines.size
  journal_start = line_count * options.line_size
  journal_size = found.size - label_size - journal_start
  offsets = journal_faults.map(offset => offset % journal_size)
  for offset in offsets { chip.weaken(journal_start + offset, endurance: 0) }

  var trial = Trial {
    chip,
    heap,
    model: State.new(options, line_count),
    ids,
    is_journal_crowded: is_crowded(offsets, journal_size),
  }

  for _ in 0..600 {
    before = trial.heap.report()
    real_before = trial.chip.wear
    if rng.chance(0.15) { trial.chip.cut_power_after(rng.below(80)) }
    if rng.chance(0.01) {
      address = rng.below(journal_start)
      trial.chip.weaken(address, endurance: 0)
      trial.stuck.add(address)
      trial.doomed.add(address / options.line_size)
    }

    call = trial.random_call(edit rng, before)
    trial.run(call)
    trial.chip.restore_power()
    trial.check_blocks()
    trial.check_lines(call, before, real_before)
    if rng.chance(0.1) {
      trial.check_flip(rng.between(journal_start, found.size - 1), bit: rng.below(8))
      reopened = trial.reopen()
      expect reopened.report() == trial.heap.report()
      if rng.chance(0.2) {
        trial.heap = reopened
        trial.model.restart()
      }
    }
  }
}

fn short_lived(edit rng: Rng) -> Options {
  Options {
    endurance: u32(rng.between(20, 80)),
    line_size: u16(rng.between(2, 8)),
    wear_step: u16(rng.between(1, 8)),
    rest: u16(rng.below(12)),
  }
}

test "the rules hold through a heap's whole life" (seed: u32) {
  set_time_limit(120s)
  var rng = random.new(seed)
  faults = List.filled_by(rng.below(2), _ => rng.below(1 << 20))
  options = short_lived(edit rng)
  live(edit rng, [0; 800], options, [0, 1, 2, 3, 4, 5], faults)
}

test "the rules hold on a used memory, with several stuck bytes in the journal" (seed: u32) {
  set_time_limit(120s)
  var rng = random.new(seed)
  found = if rng.chance(0.5) { List.filled(800, u8(0xff)) } else { rng.bytes(800) }
  faults = List.filled_by(rng.between(2, 6), _ => rng.below(1 << 20))
  options = short_lived(edit rng)
  live(edit rng, found, options, [0, 1, 2, 3, 4, 5], faults)
}

test "the rules hold for many blocks, with stuck bytes all round the journal" (seed: u32) {
  set_time_limit(120s)
  var rng = random.new(seed)
  gap = rng.between(20, 200)
  faults = List.filled_by([5, 5, 25][rng.below(3)], index => 30 + index * gap)
  options = Options { ..short_lived(edit rng), line_size: 20 }
  live(edit rng, [0; 2100], options, List.filled_by(44, id => u16(id)), faults)
}

// The ids and the line sizes are on both sides of where a varint grows by a byte.
test "the rules hold for ids and options at the ends of their ranges" (seed: u32) {
  set_time_limit(120s)
  var rng = random.new(seed)
  options = Options {
    endurance: [u32(1), 2, 15, 16, 300, 2048, real_endurance / 2][rng.below(7)],
    line_size: [u16(1), 3, 32, 127, 128, 200][rng.below(6)],
    wear_step: [u16(1), 2, 64, 0xffff][rng.below(4)],
    rest: [u16(0), 1, 16, 300, 0xffff][rng.below(5)],
  }

  ids = [u16(0), 127, 128, 255, 256, 16_383, 16_384, 0xffff, u16(rng.below(0x1_0000))]
  size = 300 + rng.between(1, 24) * (options.line_size + 24)
  found = List.filled_by(size, _ => random_byte(edit rng))
  live(edit rng, found, options, ids, [])
}
