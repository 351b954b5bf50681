// Decides which blocks are worth moving.

import ./ledger { Block, BlockId, Ledger, is_index_of }
import ./options { Options }
import ./rules { is_well_placed }
import ./space { Space }

// The most urgent comes first.
pub table Reason      | explanation: Str {
  on_retired_line     | "it's on a retired line"
  wearing_its_lines   | "it's rewritten often, and fresher lines are free"
  holding_fresh_lines | "it's rarely rewritten, and holds fresh lines"
}

// Going anywhere is going wherever a new block would. `go_to` has a hole's first line.
pub type Advice = stay | go_anywhere | go_to(Size)

pub data Move { id: BlockId, reason: Reason }

// Lists the moves that are worthwhile, most urgent first. Each takes its hole out of the running,
// or one worn hole would put every idle block on the list.
pub fn plan(ledger: Ledger) -> List<Move> {
  var vacancies = Vacancies.of(ledger), moves = List<Move>()

  // A block gains no more from a hole than those before it with the same reason. So once one finds
  // no hole, only shorter ones are worth a search.
  var last_miss: (Reason, Size)? = none
  for Candidate { move, block, .. } in by_urgency(ledger) {
    count = block.line_count(ledger.options)
    if last_miss is some((reason, missed)) and reason == move.reason and count >= missed {
      continue
    }

    if vacancies.reserve(ledger, block) {
      moves.push(move)
    } else {
      last_miss = (move.reason, count)
    }
  }

  moves
}

data Candidate { move: Move, block: Block, peak_wear: u32 }

// Lists every block, with the move that it would make if there were a good enough hole.
fn by_urgency(ledger: Ledger) -> List<Candidate> {
  claim every candidate in result { ledger.could_hold(candidate.block) }

  var candidates = ledger.blocks.map((id, block) => Candidate {
    move: Move { id, reason: reason_for(ledger, block) },
    block,
    peak_wear: peak_wear(ledger, block),
  })

  candidates.sort_by(candidate => {
    Move { id, reason } = candidate.move
    peak = Int(candidate.peak_wear)
    (Int(reason), if reason is :holding_fresh_lines { peak } else { -peak }, id)
  })

  candidates
}

// The holes that a plan has yet to give out.
type Vacancies {
  free: Space,
  once_released: Space?,  // It's none if nothing rests, or a planned move releases it all.
}

fn Vacancies.of(ledger: Ledger) -> Vacancies {
  claim result.are_for(ledger)

  Vacancies {
    free: ledger.space,
    once_released: if ledger.has_resting_lines() { ledger.space_once_released() } else { none },
  }
}

// Sets aside the hole that a block's move would take. Returns false if the block should stay.
fn Vacancies.reserve(edit self, ledger: Ledger, block: Block) -> Bool {
  proved require ledger.could_hold(block), @are_for(ledger)

  claim @are_for(ledger)

  var advice = advise(ledger, @free, block)
  if advice is :stay and @once_released is some(wider) {
    advice = advise(ledger, wider, block)

    // This move will release resting space, so the later ones find it free.
    if advice is not :stay { @free = @once_released.take() else never }
  }

  if advice is :go_to(first) {
    for line in first..first + block.line_count(ledger.options) {
      @free.close(line)
      if edit @once_released is some(wider) { wider.close(line) }
    }
  }

  advice is not :stay
}

spec fn Vacancies.are_for(self, ledger: Ledger) -> Bool {
  is_for(@free, ledger) and if @once_released is some(wider) { is_for(wider, ledger) }
}

spec fn is_for(space: Space, ledger: Ledger) -> Bool {
  space.endurance == ledger.options.endurance and space.wear().size == ledger.lines.size
}

// Says whether a block should move to a hole in `space`.
pub fn advise(ledger: Ledger, space: Space, block: Block) -> Advice {
  proved require ledger.could_hold(block), is_for(space, ledger)

  claim if result is :stay {
    every line in ledger.lines_of(block) { not line.is_retired }
  }

  claim if result is :go_to(first) {
    first + block.line_count(ledger.options) <= ledger.lines.size
  }

  claim if is_index_of(space, ledger.lines) and result is :go_to(first_line) {
    is_well_placed(ledger.lines, ledger.options, Block { ..block, first_line })
  }

  count = block.line_count(ledger.options)
  (min_wear, max_wear) = worthwhile_wear(ledger, block)
  hole = match reason_for(ledger, block) {
    :on_retired_line => return :go_anywhere
    :wearing_its_lines => space.freshest(count, max_wear)
    :holding_fresh_lines => space.most_worn(count, min_wear)
  }

  if hole is some(first_line) { :go_to(first_line) } else { :stay }
}

// Whether resting space would give a block a hole that's worth moving to. `plan` finds that out by
// searching `space_once_released`, but making that copy would be too slow for a single move. The
// two have to agree, or the report would list a move that isn't made. advice.tests compares them.
pub fn gains_from_release(ledger: Ledger, block: Block) -> Bool {
  proved require ledger.could_hold(block)

  claim if result { ledger.has_resting_lines() }

  (min_wear, max_wear) = worthwhile_wear(ledger, block)
  ledger.release_opens_hole(block.line_count(ledger.options), min_wear, max_wear)
}

// The least and the most wear that a hole's lines may have, if a move there is to be worthwhile.
fn worthwhile_wear(ledger: Ledger, block: Block) -> (Size, Int) {
  proved require ledger.could_hold(block)

  claim result.1 <= ledger.options.endurance

  peak = Int(peak_wear(ledger, block))
  gap = worthwhile_gap(ledger.options)
  match block.rewrites {
    :often | :rolling => (0, peak - gap)
    // This move only helps once a busy block follows it, so it has to gain enough for both.
    :rarely => (peak + 2 * gap, ledger.options.endurance)
  }
}

// Why a block would move, given a good enough hole.
fn reason_for(ledger: Ledger, block: Block) -> Reason {
  proved require ledger.could_hold(block)

  if ledger.lines_of(block).any(line => line.is_retired) { return :on_retired_line }
  if block.rewrites is :often | :rolling { :wearing_its_lines } else { :holding_fresh_lines }
}

fn peak_wear(ledger: Ledger, block: Block) -> u32 {
  proved require ledger.could_hold(block)

  claim result <= ledger.options.endurance

  ledger.lines_of(block).max_by(line => line.wear)?.wear else never
}

// The difference in wear that pays for a move. Moving can itself add a step to the new lines'
// record, so with a gap of only one step, a block could be told to move again at once.
fn worthwhile_gap(options: Options) -> Int {
  max(Int(options.endurance) / 16, 2 * Int(options.wear_step))
}
