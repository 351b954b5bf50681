import random { Rng }
import ./ledger { Rewrites }

fn random_change(edit rng: Rng, ledger: Ledger) -> Change {
  id = u16(rng.below(4))
  first_line = rng.below(ledger.lines.size)
  count = rng.between(1, [3, 300, 700][rng.below(3)])
  rewrites = Rewrites.all[rng.below(3)]
  match rng.below(20) {
    0 => :release
    1 => :retire(first_line)
    2..=5 => :free(id)
    6..=9 => :charge(Charge { first_line, count, writes: u16(rng.below(3)) })
    else => :place(id, Block {
      first_line: ledger.hole_for(count, rewrites) else 0,
      size: count,
      rewrites,
    })
  }
}

// What a line is with the clock set to 0.
fn lines_from_now(ledger: Ledger) -> List<Line> {
  ledger.lines.map(line => {
    :resting(until) = line.usage else return line
    Line { ..line, usage: :resting(until - ledger.clock) }
  })
}

// The runs cover parts of groups and whole ones, and the lines soon wear out.
test "a summary gives the ledger that the changes do one at a time" (seed: u32) {
  set_time_limit(120s)
  var rng = random.new(seed)
  options = Options { endurance: u32(rng.between(2, 8)), line_size: 1, rest: u16(rng.below(9)) }
  var ledger = Ledger.new(options, line_count: rng.between(1000, 1100))
  for _ in 0..5 {
    var summary = Summary.of(ledger)
    for _ in 0..rng.below(40) {
      change = random_change(edit rng, ledger)
      if not ledger.allows(change) { continue }
      ledger.apply(change)
      summary.add(change)
    }

    found = summary.ledger()
    expect found.lines == lines_from_now(ledger)
    expect found.blocks == ledger.blocks and found.next_rare_line == ledger.next_rare_line
  }
}

fn place(id: BlockId, first_line: Size, size: Size = 2) -> Change {
  :place(id, Block { first_line, size, rewrites: :rarely })
}

fn add_up(changes: [Change]) -> Ledger {
  var summary = Summary.of(Ledger.new(Options { endurance: 3, line_size: 1 }, line_count: 4))
  for change in changes { summary.add(change) }
  summary.ledger()
}

test "changes that add up to no ledger are damage" {
  changes: List<Change> = each(
    [place(1, 3)],
    [place(1, 0, size: 0)],
    [place(1, 0), place(2, 1)],
    [place(1, 0), place(1, 1)],
    [:free(1)],
    [:retire(4)],
    [:charge(Charge { first_line: 3, count: 2, writes: 1 })],
    [:charge(Charge { first_line: 3, count: 1, writes: 4 })],
  )

  expect add_up(changes) fails :damaged
}
