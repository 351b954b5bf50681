// What it means for a summary to agree with a state.

part of summary

pub spec fn Summary.line_count(self) -> Int { @effects.lines.size }

pub spec fn Summary.shows(self, state: State) -> Bool {
  state.options == @options
    and state.next_rare_line == @next_rare_line
    and state.lines.size == @effects.lines.size
    and (every index, line in state.lines { @shows_line(index, line) })
    and every id, block in @blocks {
      every index in block.first_line..block.end(@options) { state.lines[index].holder == id }
    }
}

spec fn Summary.shows_line(self, index: Size, line: AbstractLine) -> Bool {
  require index < @effects.lines.size

  shown = @line(index)
  line.wear == shown.wear
    and line.wear <= @options.endurance
    and line.is_retired == shown.is_retired
    and line.rest_left == (if shown.usage is :resting(left) { left } else { 0 })
    and if line.holder is some(id) {
      line.rest_left == 0
        and @blocks.get(id) is some(block)
        and block.first_line <= index < block.end(@options)
        and line.begins == if block.first_line == index { block } else { none }
    } else {
      line.begins is none
    }
}

// The effect has been added to the lines in `from..to`, and to no others.
spec fn Effects.are_after(self, before: Effects, from: Int, to: Int, effect: Effect) -> Bool {
  @lines.size == before.lines.size and every line in 0..@lines.size {
    @on(line) == if from <= line < to { before.on(line).plus(effect) } else { before.on(line) }
  }
}
