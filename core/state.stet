// What a ledger means, without its clock or its indexes, and what each change does to that. Only
// claims use these.

import ./ledger { Block, BlockId, Change, Charge, Ledger }
import ./options { Options }

// A line as the claims see it.
pub spec data AbstractLine {
  wear: Int,
  is_retired: Bool,
  holder: BlockId?,
  begins: Block?,  // The holder's block, if this is its first line.
  rest_left: Int,  // How many more changes it rests for.
}

pub spec data State { options: Options, lines: List<AbstractLine>, next_rare_line: Int }

pub spec fn state_of(ledger: Ledger) -> State {
  State {
    options: ledger.options,
    lines: range_list(0, ledger.lines.size).map(index => abstract_line(ledger, index)),
    next_rare_line: ledger.next_rare_line,
  }
}

pub spec fn abstract_line(ledger: Ledger, index: Int) -> AbstractLine {
  require 0 <= index < ledger.lines.size

  line = ledger.lines[index]
  AbstractLine {
    wear: line.wear,
    is_retired: line.is_retired,
    holder: if line.usage is :held(id) { id } else { none },
    begins: if line.usage is :held(id)
        and ledger.blocks.get(id) is some(block)
        and block.first_line == index {
      block
    } else {
      none
    },
    rest_left: if line.usage is :resting(until) { until - ledger.clock } else { 0 },
  }
}

pub spec fn State.allows(self, change: Change) -> Bool {
  match change {
    :place(_, block) => block.size > 0
      and block.end(@options) <= @lines.size
      and every index in block.first_line..block.end(@options) {
        line = @lines[index]
        line.holder is none and line.rest_left == 0 and not line.is_retired
      }
    :free(id) => any line in @lines { line.holder == id }
    :charge(Charge { first_line, count, writes }) => first_line + count <= @lines.size
      and every index in first_line..first_line + count {
        @lines[index].wear + writes <= @options.endurance
      }
    :retire(line) => line < @lines.size
    :release => true
  }
}

pub spec fn State.allows_all(self, changes: [Change]) -> Bool {
  every index, change in changes { @after_all(changes[..index]).allows(change) }
}

pub spec fn State.after_all(self, changes: [Change]) -> State {
  last = changes.last() else return self
  @after_all(changes[..changes.size - 1]).after(last)
}

pub spec fn State.after(self, change: Change) -> State {
  State {
    options: @options,
    lines: range_list(0, @lines.size).map(index => @lines[index].after(change, index, @options)),
    next_rare_line: if change is :place(_, block) and block.rewrites is :rarely {
      block.end(@options)
    } else {
      @next_rare_line
    },
  }
}

// A rest begins when a block leaves the line. It lasts for `options.rest` more changes, and only a
// release ends it sooner.
pub spec fn AbstractLine.after(self, change: Change, index: Int, options: Options) -> AbstractLine {
  is_vacated = change is :place(id, _) | :free(id) and @holder == id
  AbstractLine {
    wear: if change is :charge(charge) and 0 <= index - charge.first_line < charge.count {
      @wear + charge.writes
    } else {
      @wear
    },
    is_retired: @is_retired
      or (change is :retire(line) and line == index)
      or (is_vacated and @wear == options.endurance),
    holder: if change is :place(id, block) and block.first_line <= index < block.end(options) {
      id
    } else if is_vacated {
      none
    } else {
      @holder
    },
    begins: if change is :place(_, block) and block.first_line == index {
      block
    } else if is_vacated {
      none
    } else {
      @begins
    },
    rest_left: if is_vacated {
      options.rest
    } else if change is :release {
      0
    } else {
      max(@rest_left - 1, 0)
    },
  }
}

pub proof fn each_line_follows(before: Ledger, after: Ledger, change: Change) {
  require state_of(after) == state_of(before).after(change)

  claim after.lines.size == before.lines.size and every index in 0..before.lines.size {
    abstract_line(after, index) == abstract_line(before, index).after(change, index, before.options)
  }
}

pub proof fn follows_line_by_line(before: Ledger, after: Ledger, change: Change) {
  require after.options == before.options
    and after.next_rare_line == state_of(before).after(change).next_rare_line
  require after.lines.size == before.lines.size and every index in 0..before.lines.size {
    abstract_line(after, index) == abstract_line(before, index).after(change, index, before.options)
  }

  claim state_of(after) == state_of(before).after(change)
}

// A state leaves out no block, and no line's wear or retirement.
pub proof fn state_says_all(a: Ledger, b: Ledger) {
  require state_of(a) == state_of(b)

  claim a.lines.size == b.lines.size and every index, line in a.lines {
    b.lines[index].wear == line.wear and b.lines[index].is_retired == line.is_retired
  }

  claim every id: BlockId { a.blocks.get(id) == b.blocks.get(id) }

  prove every index in 0..a.lines.size { abstract_line(a, index) == abstract_line(b, index) }
  prove every id, block in a.blocks { b.blocks.get(id) == block } by {
    prove abstract_line(b, block.first_line).begins == block
  }

  prove every id, block in b.blocks { a.blocks.get(id) == block } by {
    prove abstract_line(a, block.first_line).begins == block
  }
}
