// Decides which blocks are worth moving.

import ./ledger { Block, BlockId, Ledger, is_index_of }
import ./options { Options }
import ./rules { is_well_placed }
import ./space { Space }

// The most urgent comes first.
pub table Reason      | explanation: Str {
  on_retired_line     | "it's on a retired line"
  wearing_its_lines   | "it's rewritten often, and fresher lines are free"
  holding_fresh_lines | "it's rarely rewritten, and holds fresh lines"
}

// With no `first_line`, the block should go wherever a new one would.
pub data Advice { first_line: Size? }

pub data Move { id: BlockId, reason: Reason }

// Lists the moves that are worthwhile, most urgent first. Each takes its hole out of the running,
// or one worn hole would put every idle block on the list.
pub fn plan(ledger: Ledger) -> List<Move> {
  var candidates = List<(Move, Block, u32)>()
  for id, block in ledger.blocks {
    move = Move { id, reason: reason_for(ledger, block) }
    candidates.push((move, block, peak_wear(ledger, block)))
  }

  candidates.sort_by(((move, _, peak)) => {
    (
      Int(move.reason),
      if move.reason is :holding_fresh_lines { Int(peak) } else { -Int(peak) },
      move.id,
    )
  })

  var space = copy ledger.space, moves = List<Move>()

  // This takes the place of `space` at the first move that needs it, as that move's release will.
  var released: Space? = if ledger.has_resting_lines() {
    ledger.space_once_released()
  } else {
    none
  }

  // A block gains no more from a hole than those before it with the same reason. So once one finds
  // no hole, only shorter ones are worth a search.
  var last_miss: (Reason, Size)? = none
  for (move, block, _) in candidates {
    count = block.line_count(ledger.options)
    if last_miss is some((reason, missed)) and reason == move.reason and count >= missed {
      continue
    }

    var found = advise(ledger, space, block)
    if found is none and released is some(wider) {
      found = advise(ledger, wider, block)
      if found is not none { space = released.take() else never }
    }

    advised = found else {
      last_miss = (move.reason, count)
      continue
    }

    moves.push(move)
    first = advised.first_line else continue
    for line in first..first + count {
      space.close(line)
      if edit released is some(wider) { wider.close(line) }
    }
  }

  moves
}

// Says whether a block should move to a hole in `space`.
pub fn advise(ledger: Ledger, space: Space, block: Block) -> Advice? {
  proved require ledger.could_hold(block)
  proved require space.endurance == ledger.options.endurance
    and space.wear().size == ledger.lines.size

  claim if result is none {
    every line in ledger.lines_of(block) { not line.is_retired }
  }

  claim if result?.first_line is some(first) {
    first + block.line_count(ledger.options) <= ledger.lines.size
  }

  claim if is_index_of(space, ledger.lines) and result?.first_line is some(first_line) {
    is_well_placed(ledger.lines, ledger.options, Block { ..block, first_line })
  }

  count = block.line_count(ledger.options)
  (min_wear, max_wear) = worthwhile_wear(ledger, block)
  match reason_for(ledger, block) {
    :on_retired_line => Advice { first_line: none }
    :wearing_its_lines => Advice { first_line: try space.freshest(count, max_wear) }
    :holding_fresh_lines => Advice { first_line: try space.most_worn(count, min_wear) }
  }
}

// Whether resting space would give a block a hole that's worth moving to.
pub fn gains_from_release(ledger: Ledger, block: Block) -> Bool {
  proved require ledger.could_hold(block)

  claim if result { ledger.has_resting_lines() }

  (min_wear, max_wear) = worthwhile_wear(ledger, block)
  ledger.release_opens_hole(block.line_count(ledger.options), min_wear, max_wear)
}

// The least and the most wear that a hole's lines may have, if a move there is to be worthwhile.
fn worthwhile_wear(ledger: Ledger, block: Block) -> (Size, Int) {
  proved require ledger.could_hold(block)

  claim result.1 <= ledger.options.endurance

  peak = Int(peak_wear(ledger, block))
  gap = worthwhile_gap(ledger.options)
  match block.rewrites {
    :often | :rolling => (0, peak - gap)
    // This move only helps once a busy block follows it, so it has to gain enough for both.
    :rarely => (peak + 2 * gap, ledger.options.endurance)
  }
}

// Why a block would move, given a good enough hole.
fn reason_for(ledger: Ledger, block: Block) -> Reason {
  proved require ledger.could_hold(block)

  if ledger.lines_of(block).any(line => line.is_retired) { return :on_retired_line }
  if block.rewrites is :often | :rolling { :wearing_its_lines } else { :holding_fresh_lines }
}

fn peak_wear(ledger: Ledger, block: Block) -> u32 {
  proved require ledger.could_hold(block)

  claim result <= ledger.options.endurance

  ledger.lines_of(block).max_by(line => line.wear)?.wear else never
}

// The difference in wear that pays for a move. Moving can itself add a step to the new lines'
// record, so with a gap of only one step, a block could be told to move again at once.
fn worthwhile_gap(options: Options) -> Int {
  max(Int(options.endurance) / 16, 2 * Int(options.wear_step))
}
