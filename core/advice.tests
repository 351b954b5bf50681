import random
import ./ledger { Line, Rewrites }

// Where a block on the first two lines should go. The gap is 10.
fn destination(rewrites: Rewrites, wear: [u32]) -> Int? {
  settings = Options { endurance: 160, line_size: 1, wear_step: 4 }
  var ledger =
    Ledger.of(settings, wear.map(writes => Line { wear: writes }), Map(), next_rare_line: 0)
  block = Block { first_line: 0, size: 2, rewrites }
  ledger.apply(:place(1, block))
  advise(ledger, ledger.space, block)?.first_line
}

test destination {
  :often, [0, 15, 5, 5]       => 2
  :often, [0, 15, 0, 6]       => none
  :often, [15, 0, 5, 4, 4]    => 3
  :often, [5, 5, 99, 99]      => none
  :rarely, [0, 5, 25, 25]     => 2
  :rarely, [0, 5, 24, 99]     => none
  :rarely, [5, 0, 25, 30, 30] => 3
  :rarely, [99, 99, 0, 0]     => none
}

test "a hole is planned for the block that gains most from it" {
  settings = Options { endurance: 160, line_size: 1, wear_step: 4 }
  lines = [u32(5), 2, 40, 50, 0, 99].map(wear => Line { wear })
  var ledger = Ledger.of(settings, lines, Map(), next_rare_line: 0)
  for line, rewrites in [Rewrites.rarely, :rarely, :often, :often] {
    ledger.apply(:place(u16(line), Block { first_line: line, size: 1, rewrites }))
  }

  expect plan(ledger).map(move => move.id) == [3, 1]
}

// A search for each block would take this far past a test's time limit.
test "a plan is quick when many blocks would move, but are too long for many holes" {
  settings = Options { endurance: 160, line_size: 1, wear_step: 4 }
  rewrites = each(Rewrites.all)
  (held_wear, free_wear) = if rewrites is :rarely { (0, 100) } else { (100, 0) }
  var rng = random.new(1), lines = List<Line>(), blocks = List<Block>()
  for _ in 0..65_000 {
    block = Block { first_line: lines.size, size: rng.between(2, 4), rewrites }
    blocks.push(block)
    for _ in 0..block.line_count(settings) {
      lines.push(Line { wear: u32(held_wear + rng.below(50)) })
    }

    lines.push(Line { wear: u32(free_wear + rng.below(50)) })
  }

  var ledger = Ledger.of(settings, lines, Map(), next_rare_line: 0)
  for id, block in blocks { ledger.apply(:place(u16(id), block)) }
  expect plan(ledger).is_empty()
}

expect worthwhile_gap(Options { endurance: 160, wear_step: 64 }) == 128
