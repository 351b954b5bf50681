import random
import ./ledger { Line, Rewrites }

// Where a block on the first two lines should go. The gap is 10.
fn destination(rewrites: Rewrites, wear: [u32]) -> Advice {
  settings = Options { endurance: 160, line_size: 1, wear_step: 4 }
  var ledger =
    Ledger.of(settings, wear.map(writes => Line { wear: writes }), Map(), next_rare_line: 0)
  block = Block { first_line: 0, size: 2, rewrites }
  ledger.apply(:place(1, block))
  advise(ledger, ledger.space, block)
}

test destination {
  :often, [0, 15, 5, 5]       => :go_to(2)
  :often, [0, 15, 0, 6]       => :stay
  :often, [15, 0, 5, 4, 4]    => :go_to(3)
  :often, [5, 5, 99, 99]      => :stay
  :rarely, [0, 5, 25, 25]     => :go_to(2)
  :rarely, [0, 5, 24, 99]     => :stay
  :rarely, [5, 0, 25, 30, 30] => :go_to(3)
  :rarely, [99, 99, 0, 0]     => :stay
}

test "a hole is planned for the block that gains most from it" {
  settings = Options { endurance: 160, line_size: 1, wear_step: 4 }
  lines = [u32(5), 2, 40, 50, 0, 99].map(wear => Line { wear })
  var ledger = Ledger.of(settings, lines, Map(), next_rare_line: 0)
  for line, rewrites in [Rewrites.rarely, :rarely, :often, :often] {
    ledger.apply(:place(u16(line), Block { first_line: line, size: 1, rewrites }))
  }

  expect plan(ledger).map(move => move.id) == [3, 1]
}

// The wear is on both sides of one gap, which is 10, and of two.
test "a plan and a single move agree on whether a release opens a hole" (seed: u32) {
  var rng = random.new(seed)
  settings = Options { endurance: 160, line_size: 1, wear_step: 4 }
  lines = List.filled_by(16, index => Line {
    wear: [u32(0), 9, 10, 19, 20, 30][rng.below(6)],
    is_retired: index >= 4 and rng.chance(0.1),
    usage: if index >= 4 and rng.chance(0.6) { :resting(rng.between(1, 16)) } else { :free },
  })

  for rewrites in Rewrites.all {
    var ledger = Ledger.of(settings, lines, Map(), next_rare_line: 0)
    size = if rewrites is :rolling { 1 } else { rng.between(1, 3) }
    block = Block { first_line: 0, size, rewrites }
    ledger.apply(:place(1, block))
    is_worthwhile =
      advise(ledger, ledger.space, block) is not :stay or gains_from_release(ledger, block)
    expect is_worthwhile == not plan(ledger).is_empty()
  }
}

// A search for each block would take this far past a test's time limit.
test "a plan is quick when many blocks would move, but are too long for many holes" {
  settings = Options { endurance: 160, line_size: 1, wear_step: 4 }
  rewrites = each(Rewrites.all)
  (held_wear, free_wear) = if rewrites is :rarely { (0, 100) } else { (100, 0) }
  var rng = random.new(1), lines = List<Line>(), blocks = List<Block>()
  for _ in 0..65_000 {
    block = Block { first_line: lines.size, size: rng.between(2, 4), rewrites }
    blocks.push(block)
    for _ in 0..block.line_count(settings) {
      lines.push(Line { wear: u32(held_wear + rng.below(50)) })
    }

    lines.push(Line { wear: u32(free_wear + rng.below(50)) })
  }

  var ledger = Ledger.of(settings, lines, Map(), next_rare_line: 0)
  for id, block in blocks { ledger.apply(:place(u16(id), block)) }
  expect plan(ledger).is_empty()
}

expect worthwhile_gap(Options { endurance: 160, wear_step: 64 }) == 128
