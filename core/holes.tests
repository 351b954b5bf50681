// A negative cost stands for a closed line.
fn holes_of(costs: [Int]) -> Holes {
  var holes = Holes.new(costs.size)
  for line in 0..costs.size { holes.open(line, 1) }
  for line, cost in costs {
    if cost < 0 { holes.close(line) } else { holes.open(line, cost) }
  }

  holes
}

fn expect_plain_answers(costs: [Int], count: Int) {
  var fits = List<Hole>()
  for first in 0..costs.size - count + 1 {
    run = costs[first..first + count]
    if run.all(cost => cost >= 0) and run.max() is some(cost) { fits.push(Hole { first, cost }) }
  }

  holes = holes_of(costs)
  by_cost = fits.sorted_by(hole => hole.cost)
  expect holes.cheapest(count) == by_cost.first()
  expect holes.cheapest(count, below: 2) == by_cost.first_where(hole => hole.cost < 2)
  for from in 0..=costs.size {
    expect holes.next(from, count) == fits.min_by(hole => (hole.first < from, hole.first))?.first
  }
}

test "a hole costs as much as its dearest line, and not their sum" {
  expect holes_of([0, 9, -1, 8, 6, 6]).cheapest(2) == Hole { first: 4, cost: 6 }
}

test "every map of up to six lines agrees with a plain search" {
  for size in 0..=6 {
    for pattern in 0..4.pow(size) {
      costs = List.filled_by(size, line => pattern / 4.pow(line) % 4 - 1)
      for count in 1..=3 { expect_plain_answers(costs, count) }
    }
  }
}

test "longer maps agree with a plain search" (costs: List<u8>, count: u8) {
  expect_plain_answers(costs.map(cost => Int(cost) % 16 - 1), count % 6 + 1)
}
