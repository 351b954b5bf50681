const small = Options { endurance: 100, line_size: 4, rest: 2 }

fn with_wear(wear: [u32]) -> Ledger {
  Ledger.of(small, wear.map(writes => Line { wear: writes }), Map(), next_rare_line: 0)
}

fn place(id: BlockId, first_line: Size, size: Size = 4) -> Change {
  :place(id, Block { first_line, size, rewrites: :rarely })
}

test "a frequently rewritten block gets the lowest peak wear that fits" {
  ledger = with_wear([9, 0, 9, 5, 4, 7, 1])
  expect ledger.hole_for(4, :often) == 1
  expect ledger.hole_for(5, :often) == 3
  expect ledger.hole_for(28, :often) == 0
  expect ledger.hole_for(29, :often) is none
}

test "rarely rewritten blocks go round the memory" {
  var ledger = with_wear([9, 0, 5])
  for line in [0, 1, 2, 0] {
    expect ledger.hole_for(4, :rarely) == line
    for change in [place(1, line), :free(1), :release] { ledger.apply(change) }
  }
}

test "a freed line rests for the given number of changes" {
  var ledger = with_wear([0, 5, 5])
  for change in [place(1, 0), :free(1), place(2, 2)] { ledger.apply(change) }
  expect ledger.hole_for(4, :often) == 1
  ledger.apply(:free(2))
  expect ledger.hole_for(4, :often) == 0
}

test "releasing doesn't bring back a line that's retired or worn out" {
  var ledger = with_wear([0, 100, 99])
  for change in [place(1, 0, size: 12), :free(1), :retire(0), :release] { ledger.apply(change) }
  expect ledger.lines.map(line => line.is_available()) == [false, false, true]
  expect not ledger.has_resting_lines()
}

test "a change that makes no sense isn't allowed" {
  var ledger = with_wear([0, 0, 99])
  for change in [place(1, 0), :retire(1)] { ledger.apply(change) }
  expect not ledger.allows(
    each(
      place(2, 0),
      place(2, 1),
      place(2, 2, size: 0),
      place(2, 2, size: 5),
      :free(2),
      :retire(3),
      :charge(Charge { first_line: 1, count: 2, writes: 2 }),
      :charge(Charge { first_line: 2, count: 2, writes: 1 }),
    )
  )
}
