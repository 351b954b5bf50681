// A slow and obvious heap, written from README.md and NOTES.md, that predicts each call exactly.
// It shares no code with the real one, and has no journal or indexes.

import wearheap { Block, BlockId, LineReport, Options, Problem, Report, Rewrites }
import ./plain

pub type Call =
  | allocate(BlockId, List<u8>, Rewrites)
  | write(BlockId, List<u8>, Int)
  | replace(BlockId, List<u8>)
  | free(BlockId)
  | move(BlockId)
  | retire(Int)
  | wipe

data Line {
  wear: Int = 0,
  is_retired: Bool = false,
  owner: BlockId? = none,
  rest_left: Int = 0,  // In records.
  credit: Int = 0,     // The writes that are recorded and not yet made.
  next_advance: Int = 1,
  reached: Int? = none,  // The address that the round in hand has got to.
}

pub type State {
  options: Options,
  lines: List<Line>,
  blocks: Map<BlockId, Block> = Map(),
  after_last_rare_block: Int = 0,
}

pub fn State.new(options: Options, line_count: Size) -> State {
  State { options, lines: List.filled(line_count, Line {}) }
}

pub fn State.restart(edit self) {
  for edit line in @lines {
    (line.credit, line.next_advance, line.reached) = (0, 1, none)
  }
}

// Whether a real heap's report shows this state.
pub fn State.matches(self, real: Report) -> Bool {
  @report().lines == real.lines and @blocks == real.blocks
}

fn State.report(self) -> Report {
  lines = @lines.map(line => LineReport {
    wear: u32(line.wear),
    state: if line.is_retired {
      :retired
    } else if line.owner is some(id) {
      :held(id)
    } else if line.rest_left > 0 {
      :resting
    } else {
      :free
    },
  })

  Report { options: @options, lines, blocks: @blocks, journal_laps: 0, moves: [] }
}

// What a call does if the power stays on and the journal has room.
pub type Forecast {
  pub readonly state: State,
  pub readonly bytes: List<u8>,                   // What the lines hold.
  pub readonly before_records: List<State> = [],  // The state just before each of its records.
  pub readonly refusal: Problem? = none,
  pub readonly has_moved: Bool = false,    // What `move` returns.
  pub readonly uncleared: List<Int> = [],  // What `wipe` returns.
  pub readonly met_stuck_byte: Bool = false,
  stuck: Set<Int>,
}

pub fn Forecast.of(state: State, bytes: [u8], stuck: Set<Int>, call: Call) -> Forecast {
  var forecast = Forecast { state, bytes, stuck }
  forecast.perform(call) catch problem { forecast.refusal = problem }
  forecast
}

fn Forecast.perform(edit self, call: Call) fails Problem {
  match call {
    :allocate(id, contents, rewrites) => @place(id, contents, rewrites)
    :write(id, bytes, offset) => @write(id, bytes, offset)
    :replace(id, contents) => if @block(id).rewrites is :rolling
        and contents.size == @block(id).size {
      @save(id, contents)
    } else if contents != @read(id) {
      @place(id, contents, @block(id).rewrites)
    }
    :free(id) => {
      @record()
      @vacate(id)
    }
    :move(id) => @has_moved = @move(id)
    :retire(line) => @retire(line)
    :wipe => @wipe()
  }
}

fn Forecast.block(self, id: BlockId) -> Block { @state.blocks.get(id) else panic("no such block") }

fn Forecast.read(self, id: BlockId) -> List<u8> {
  block = @block(id)
  @bytes[@value_start(block)..][..block.size]
}

fn Forecast.value_start(self, block: Block) -> Int {
  if block.rewrites is :rolling { @copies(block)[@current(block)] } else { @start(block) }
}

fn Forecast.start(self, block: Block) -> Int { block.first_line * @state.options.line_size }

// Where each of a rolling block's copies begins. Its tag comes after its bytes.
fn Forecast.copies(self, block: Block) -> List<Int> {
  end = @start(block) + plain.lines_of(@state.report(), block) * @state.options.line_size
  var starts = List<Int>()
  for start in @start(block)..end - block.size by block.size + 1 { starts.push(start) }
  starts
}

// The first copy whose tag isn't the same as the next one's, or else the last.
fn Forecast.current(self, block: Block) -> Int {
  tags = @copies(block).map(start => @bytes[start + block.size])
  var index = 0
  while tags.get(index + 1) == tags[index] { index += 1 }
  index
}

fn Forecast.record(edit self) {
  @before_records.push(@state)
  for edit line in @state.lines { line.rest_left = max(line.rest_left - 1, 0) }
}

fn Forecast.retire(edit self, line: Int) {
  if @state.lines[line].is_retired { return }
  @record()
  @state.lines[line].is_retired = true
}

fn Forecast.vacate(edit self, id: BlockId) {
  _ = @state.blocks.swap_remove(id)
  Options { endurance, rest, .. } = @state.options
  for edit line in @state.lines {
    if line.owner != id { continue }
    (line.owner, line.rest_left) = (none, rest)
    if line.wear == endurance { line.is_retired = true }
  }
}

fn Forecast.write(edit self, id: BlockId, bytes: [u8], offset: Int) fails Problem {
  block = @block(id)
  var contents = @read(id)
  for index, byte in bytes { contents[offset + index] = byte }
  if block.rewrites is :rolling { return @save(id, contents) }
  match @store(@start(block), contents) {
    :stored => {}
    :spent => @place(id, contents, block.rewrites)
    :stuck => @place(id, contents, block.rewrites) catch _ { fail :partly_written }
  }
}

fn Forecast.save(edit self, id: BlockId, contents: [u8]) fails Problem {
  if contents == @read(id) { return }
  if not @state.lines.any(line => line.owner == id and line.is_retired) {
    block = @block(id)
    copies = @copies(block)
    next = (@current(block) + 1) % copies.size
    tag = u8.wrap(Int(@bytes[copies[0] + block.size]) + Int(next == 0))
    if @store(copies[next], concat([contents, [tag]]), is_save: true) is :stored { return }
  }

  @place(id, contents, :rolling)
}

fn Forecast.move(edit self, id: BlockId) -> Bool fails Problem {
  block = @block(id)
  if @state.lines.any(line => line.owner == id and line.is_retired) {
    @place(id, @read(id), block.rewrites) catch :no_space { return false }
    return true
  }

  loop {
    if plain.needs_release(@state.report(), block) { @release() }
    first_line = plain.better_hole(@state.report(), block) else return false
    if @try_hole(id, Block { ..block, first_line }, @read(id)) { return true }
  }
}

fn Forecast.release(edit self) {
  @record()
  for edit line in @state.lines { line.rest_left = 0 }
}

fn Forecast.wipe(edit self) {
  Options { endurance, line_size, .. } = @state.options
  var is_leftover = List.filled(@bytes.size, true)
  for _, block in @state.blocks {
    is_leftover[@value_start(block)..][..block.size].fill(false)
    if block.rewrites is not :rolling { continue }
    for start in @copies(block) { is_leftover[start + block.size] = false }
  }

  var writable = List<Int>()
  for address, byte in @bytes {
    line = @state.lines[address / line_size]
    if is_leftover[address] and byte != 0 and (line.wear < endurance or line.credit > 0) {
      writable.push_unique(address / line_size)
    }
  }

  @pay_for(writable)
  for index in writable {
    @state.lines[index].credit -= 1
    @state.lines[index].reached = none
  }

  for address in 0..@bytes.size {
    if not is_leftover[address] or @bytes[address] == 0 { continue }
    if writable.has(address / line_size) and not @stuck.has(address) {
      @bytes[address] = 0
    } else {
      @uncleared.push_unique(address / line_size)
      @retire(address / line_size)
    }
  }
}

fn Forecast.place(edit self, id: BlockId, contents: [u8], rewrites: Rewrites) fails Problem {
  count = plain.lines_for(@state.report(), contents.size, rewrites)
  loop {
    holes = plain.holes(@state.report(), count, [:free])
    chosen = match rewrites {
      :often | :rolling => holes.min_by(hole => (hole.peak, hole.first))
      :rarely => holes.min_by(hole => (hole.first < @state.after_last_rare_block, hole.first))
    }

    if chosen is some(hole) {
      block = Block { first_line: hole.first, size: contents.size, rewrites }
      if @try_hole(id, block, contents) { return }
    } else {
      if @state.lines.all(line => line.rest_left == 0) { fail :no_space }
      @release()
    }
  }
}

fn Forecast.try_hole(edit self, id: BlockId, block: Block, contents: [u8]) -> Bool {
  var bytes = copy contents
  if block.rewrites is :rolling {  // It goes in the last copy, and all the tags match the first.
    bytes.clear()
    copies = @copies(block)
    for start in copies {
      bytes.extend(if start == copies.last() { contents } else { @bytes[start..][..block.size] })
      bytes.push(@bytes[copies[0] + block.size])
    }
  }

  if @store(@start(block), bytes) is not :stored { return false }
  @record()
  @vacate(id)
  @state.blocks[id] = block
  end = block.first_line + plain.lines_of(@state.report(), block)
  for edit line in @state.lines[block.first_line..end] { line.owner = id }
  if block.rewrites is :rarely { @state.after_last_rare_block = end }
  true
}

type Stored = stored | spent | stuck

// Writes from an address on, and retires the first line that can't take it.
fn Forecast.store(edit self, start: Int, contents: [u8], is_save: Bool = false) -> Stored {
  Options { endurance, line_size, .. } = @state.options
  var changed = List<Int>()
  for index, byte in contents {
    if @bytes[start + index] != byte { changed.push_unique((start + index) / line_size) }
  }

  // A save that goes on from where a line's latest one ended is part of the same round.
  unpaid = changed.filter(index => {
    not (is_save and @state.lines[index].reached is some(reached) and reached <= start)
  })

  for index in unpaid {
    line = @state.lines[index]
    if line.is_retired or (line.wear == endurance and line.credit == 0) {
      @retire(index)
      return :spent
    }
  }

  @pay_for(unpaid)

  // The lines past a stuck byte aren't written, so they keep their credit.
  var entered = Set<Int>()
  for index, byte in contents {
    line = (start + index) / line_size
    if changed.has(line) and not entered.has(line) {
      entered.add(line)
      if unpaid.has(line) { @state.lines[line].credit -= 1 }
      @state.lines[line].reached = if is_save { start + contents.size } else { none }
    }

    if @bytes[start + index] != byte and @stuck.has(start + index) {
      @met_stuck_byte = true
      @retire(line)
      return :stuck
    }

    @bytes[start + index] = byte
  }

  :stored
}

fn Forecast.pay_for(edit self, changed: [Int]) {
  Options { endurance, wear_step, .. } = @state.options
  var previous: (Int, Int)? = none
  for index in changed {
    line = @state.lines[index]
    if line.credit > 0 { continue }
    advance = min(line.next_advance, endurance - line.wear)
    if previous != (index - 1, advance) { @record() }  // Or else it shares its neighbor's.
    previous = (index, advance)
    @state.lines[index].wear += advance
    @state.lines[index].credit = advance
    @state.lines[index].reached = none
    @state.lines[index].next_advance = min(2 * advance, Int(wear_step))
  }
}
