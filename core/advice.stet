// Decides which blocks are worth moving.

import ./ledger { Block, Ledger }
import ./options { Options }

pub table Reason      | explanation: Str {
  on_retired_line     | "it's on a retired line"
  wearing_its_lines   | "it's rewritten often, and fresher lines are free"
  holding_fresh_lines | "it's rarely rewritten, and holds fresh lines"
}

// With no `first_line`, the block should go wherever a new one would.
pub data Advice { reason: Reason, first_line: Int? }

pub fn advise(ledger: Ledger, block: Block) -> Advice? {
  var peak = 0
  for line in ledger.lines[block.first_line..ledger.end_of(block)] {
    if line.is_retired { return Advice { reason: :on_retired_line, first_line: none } }
    peak = max(peak, Int(line.wear))
  }

  count = ledger.options.lines_for(block.size)
  gap = worthwhile_gap(ledger.options)
  match block.rewrites {
    :often => Advice {
      reason: :wearing_its_lines,
      first_line: try ledger.freshest_hole(count, max_wear: peak - gap),
    }
    // This move only helps once a busy block follows it, so it has to gain enough for both.
    :rarely => Advice {
      reason: :holding_fresh_lines,
      first_line: try ledger.most_worn_hole(count, min_wear: peak + 2 * gap),
    }
  }
}

// The difference in wear that pays for a move. Moving can itself add a step to the new lines'
// record, so with a gap of only one step, a block could be told to move again at once.
fn worthwhile_gap(options: Options) -> Int {
  max(Int(options.endurance) / 16, 2 * Int(options.wear_step))
}
