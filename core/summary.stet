// Adds up a long run of changes, and gives the ledger that they lead to. `Ledger.apply` visits each
// line that a change covers, which would take minutes for a long block's history. A summary takes a
// step for each group of lines, and only visits the lines themselves once, at the end.

part proofs/summary

import ./ledger { Block, BlockId, Change, Charge, Ledger, Line, are_in_range }
import ./options { Options }
import ./problem { Problem }
import ./state { AbstractLine, State, abstract_line, state_of }

// A change then takes about a thousand steps at most, on 8 MiB.
const group_size = 256

// Times count changes. A rest that began this long ago is over, whatever the options.
const long_ago = -0xffff

// What has happened to a line. Effects can be added up in any order.
data Effect {
  wear: u32 = 0,  // It stops at the largest u32, which is past any endurance.
  is_retired: Bool = false,
  charged_at: Int = long_ago,
  vacated_at: Int = long_ago,
}

fn Effect.plus(self, other: Effect) -> Effect {
  Effect {
    wear: @wear.saturating_add(other.wear),
    is_retired: @is_retired or other.is_retired,
    charged_at: max(@charged_at, other.charged_at),
    vacated_at: max(@vacated_at, other.vacated_at),
  }
}

// An effect on all of a group's lines is only added to the group.
type Effects { lines: List<Effect>, groups: List<Effect> }
  claim @groups.size == @lines.size / group_size + 1

fn Effects.on(self, line: Size) -> Effect {
  proved require line < @lines.size

  @lines[line].plus(@groups[line / group_size])
}

fn Effects.add(edit self, from: Size, to: Size, effect: Effect) {
  proved require from <= to <= @lines.size

  claim @are_after(old self, from, to, effect)
  claim terminates

  var line = from
  while line < to {
    // It's as if each line so far had been visited, whichever way the effect was noted.
    invariant @are_after(old self, from, line, effect)
    decreases to - line

    if line % group_size == 0 and line + group_size <= to {
      @groups[line / group_size] = @groups[line / group_size].plus(effect)
      line += group_size
    } else {
      @lines[line] = @lines[line].plus(effect)
      line += 1
    }
  }
}

pub type Summary {
  pub readonly options: Options,
  blocks: Map<BlockId, Block>,
  next_rare_line: Size,
  effects: Effects,
  pub readonly clock: Int = 0,
  released_at: Int = long_ago,
}
  claim @next_rare_line <= @effects.lines.size and 0 <= @clock and @released_at <= @clock
  claim every _, block in @blocks {
    block.size > 0 and block.end(@options) <= @effects.lines.size
  }
  claim every line in 0..@effects.lines.size {
    @effects.on(line).charged_at <= @clock and @effects.on(line).vacated_at <= @clock
  }

pub fn Summary.of(ledger: Ledger) -> Summary {
  claim result.shows(state_of(ledger))
  claim result.options == ledger.options and result.line_count() == ledger.lines.size
  claim result.clock == 0

  lines = ledger.lines.map(line => Effect {
    wear: line.wear,
    is_retired: line.is_retired,
    charged_at: 0,
    vacated_at: if line.usage is :resting(until) {
      until - ledger.clock - ledger.options.rest
    } else {
      long_ago
    },
  })

  effects = Effects { lines, groups: List.filled(lines.size / group_size + 1, Effect {}) }
  Summary {
    options: ledger.options,
    blocks: ledger.blocks,
    next_rare_line: ledger.next_rare_line,
    effects,
  }
}

// It refuses a change that's outside the heap, but doesn't look at the lines that it covers.
pub fn Summary.add(edit self, change: Change) fails Problem {
  proved require @clock < 1 << 56

  claim every state: State {
    if (old self).shows(state) and state.allows(change) { succeeds and @shows(state.after(change)) }
  }

  claim @options == old @options and @line_count() == (old self).line_count()
  claim @clock == old @clock + 1

  @clock += 1
  line_count = @effects.lines.size
  match change {
    :place(id, block) => {
      if block.size == 0 or block.end(@options) > line_count { fail :damaged }
      @vacate(id)
      @blocks[id] = block
      if block.rewrites is :rarely { @next_rare_line = block.end(@options) }
    }
    :free(id) => {
      if not @blocks.has(id) { fail :damaged }
      @vacate(id)
    }
    :charge(Charge { first_line, count, writes }) => {
      if first_line + count > line_count { fail :damaged }
      if writes == 0 { return }
      @effects.add(first_line, first_line + count, Effect { wear: writes, charged_at: @clock })
    }
    :retire(line) => {
      if line >= line_count { fail :damaged }
      @effects.add(line, line + 1, Effect { is_retired: true })
    }
    :release => @released_at = @clock
  }
}

fn Summary.vacate(edit self, id: BlockId) {
  block = @blocks.swap_remove(id) else return
  @effects.add(block.first_line, block.end(@options), Effect { vacated_at: @clock })
}

// A line as it is if no block holds it. One that was worn out when a block left it is retired.
fn Summary.line(self, index: Size) -> Line {
  proved require index < @effects.lines.size

  Effect { wear, is_retired, charged_at, vacated_at } = @effects.on(index)
  is_resting = vacated_at > max(@released_at, @clock - @options.rest)
  Line {
    wear,
    is_retired: is_retired or (wear == @options.endurance and vacated_at > charged_at),
    usage: if is_resting { :resting(vacated_at - @clock + @options.rest) } else { :free },
  }
}

// It refuses lines that are past their endurance, and blocks on resting lines or on each other.
pub fn Summary.ledger(self) -> Ledger fails Problem {
  claim every state: State {
    if @shows(state) { succeeds and state_of(result) == state }
  }

  claim if succeeds {
    result.options == @options and result.lines.size == @line_count() and result.clock == 0
  }

  var lines = List.filled_by(@effects.lines.size, index => @line(index))
  if lines.any(line => line.wear > @options.endurance) { fail :damaged }
  for id, block in @blocks {
    invariant lines.size == @effects.lines.size
    invariant every index, line in lines {
      if line.usage is :held(holder) {
        @line(index) == Line { ..line, usage: :free }
          and not _rest.has(holder)
          and @blocks.get(holder) is some(held)
          and held.first_line <= index < held.end(@options)
      } else {
        @line(index) == line
      }
    }

    invariant every holder, held in @blocks {
      _rest.has(holder) or every index in held.first_line..held.end(@options) {
        lines[index].usage == :held(holder)
      }
    }

    if not hold(edit lines, id, block.first_line, block.end(@options)) { fail :damaged }
  }

  found = Ledger.of(@options, lines, @blocks, @next_rare_line)
  prove every state: State {
    if @shows(state) {
      every index in 0..state.lines.size { abstract_line(found, index) == state.lines[index] }
    }
  }

  found
}

// Gives a block the lines in `from..to`, and returns false if any of them isn't free.
fn hold(edit lines: [Line], id: BlockId, from: Size, to: Size) -> Bool {
  proved require from <= to <= lines.size

  claim result == every index in from..to { (old lines)[index].usage is :free }
  claim if result {
    every index, line in old lines {
      lines[index] == if from <= index < to { Line { ..line, usage: :held(id) } } else { line }
    }
  }

  if lines[from..to].any(line => line.usage is not :free) { return false }
  for edit line in lines[from..to] { line.usage = :held(id) }
  true
}
