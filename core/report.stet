// A picture of a heap's wear, with the blocks that should be moved.

import ./advice { Move }
import ./books { Books }
import ./ledger { Block, BlockId, Line }
import ./options { Options }

const lines_per_row = 64

// A retired line counts as retired even while a block is still on it.
pub type LineState = free | resting | retired | held(BlockId)

pub data LineReport { wear: u32, state: LineState }

pub data Report {
  options: Options,
  lines: List<LineReport>,
  blocks: Map<BlockId, Block>,
  journal_laps: Int,  // About how often each byte of the bookkeeping area has been written.
  moves: List<Move>,  // The most urgent comes first.
}

pub fn of(books: Books) -> Report {
  ledger = books.ledger
  lines = ledger.lines.map(line => LineReport { wear: line.wear, state: shown_state(line) })
  moves = advice.plan(ledger)
  journal_laps = books.journal.laps()
  Report { options: ledger.options, lines, blocks: ledger.blocks, journal_laps, moves }
}

fn shown_state(line: Line) -> LineState {
  if line.is_retired { return :retired }
  match line.usage {
    :free => :free
    :resting(_) => :resting
    :held(id) => :held(id)
  }
}

// Draws each line as a digit for its wear, above a symbol for its state.
pub Report is Shown {
  fn text(self) -> Text {
    peak = @lines.max_by(line => line.wear)?.wear else 0
    var out = "{@lines.size.with_noun("line", "lines")} of {@options.line_size} bytes, "
    out.add("rated for {Int(@options.endurance).with_commas()} writes\n")
    out.add("peak wear: {Int(peak).with_commas()} in the lines, ")
    out.add("{@journal_laps.with_commas()} in the bookkeeping area\n")
    for first in 0..@lines.size by lines_per_row {
      row = @lines[first..].first_items(lines_per_row)
      out.add("{"{first}".pad_start(7)}  ")
      for line in row { out.add_int(wear_digit(line.wear, peak)) }
      out.add("\n{" ".repeat(9)}")
      for line in row { out.add(@symbol(line.state)) }
      out.add("\n")
    }

    out.add("0 unworn to 9 peak; O often, @ rolling, r rarely, . free, ~ resting, x retired")
    for move in @moves { out.add("\nmove block {move.id}: {move.reason.explanation}") }
    out
  }
}

fn wear_digit(wear: u32, peak: u32) -> Int {
  if peak == 0 { 0 } else { (9 * Int(wear)).ceil_div(peak) }
}

fn Report.symbol(self, state: LineState) -> Str {
  match state {
    :free => "."
    :resting => "~"
    :retired => "x"
    :held(id) => match @blocks.get(id)?.rewrites {
      some(:often) => "O"
      some(:rolling) => "@"
      some(:rarely) | none => "r"
    }
  }
}
