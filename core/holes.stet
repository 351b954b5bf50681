// Finds room among lines that each have a cost. A hole is a run of open lines that's as long as the
// request, and its cost is that of its dearest line.

part proofs/holes

// The cost of a line that can't be used.
pub const closed: u32 = 0xffff_ffff

// A binary tree in which node n has the lower cost of nodes 2n and 2n + 1, so that a search can
// skip long runs of lines. The root is node 1, and the lines begin at `first_leaf`.
pub type Holes { pub readonly line_count: Size, first_leaf: Size, tree: List<u32> }
  claim starts_level(@first_leaf) and @line_count <= @first_leaf and @tree.size == 2 * @first_leaf
  claim every node in 1..@first_leaf { has_lower_cost(@tree, node) }
  claim every leaf in @first_leaf + @line_count..@tree.size { @tree[leaf] == closed }

pub data Hole { first: Size, cost: Int }

// Each line's cost, in order.
pub spec fn Holes.costs(self) -> [u32] { @tree[@first_leaf..@first_leaf + @line_count] }

// There are `count` lines from `first` on, and each costs less than `bound`.
pub spec fn fits(costs: [u32], first: Int, count: Int, bound: Int) -> Bool {
  0 <= first
    and first + count <= costs.size
    and every line in first..first + count { costs[line] < bound }
}

// No such hole begins in `from..to`.
pub spec fn none_fits(costs: [u32], from: Int, to: Int, count: Int, bound: Int) -> Bool {
  every first in from..to { not fits(costs, first, count, bound) }
}

// Every line starts out closed.
pub fn Holes.new(line_count: Size) -> Holes {
  require line_count <= 1 << 55

  claim result.line_count == line_count and every cost in result.costs() { cost == closed }

  var first_leaf = 1
  while first_leaf < line_count { first_leaf *= 2 }

  Holes { line_count, first_leaf, tree: List.filled(2 * first_leaf, closed) }
}

pub fn Holes.open(edit self, line: Int, cost: Int) {
  require 0 <= line < @line_count, 0 <= cost < closed

  claim @costs() == (old self).costs().with_item_at(line, u32(cost))

  @set(line, u32(cost))
}

pub fn Holes.close(edit self, line: Int) {
  require 0 <= line < @line_count

  claim @costs() == (old self).costs().with_item_at(line, closed)

  @set(line, closed)
}

fn Holes.set(edit self, line: Int, cost: u32) {
  require 0 <= line < @line_count

  claim @costs() == (old self).costs().with_item_at(line, cost)

  var node = @first_leaf + line
  @tree[node] = cost
  while node > 1 {
    invariant every other in 1..@first_leaf { other == node / 2 or has_lower_cost(@tree, other) }

    node /= 2
    lowest = min(@tree[2 * node], @tree[2 * node + 1])
    if @tree[node] == lowest { break }
    @tree[node] = lowest
  }
}

// Returns the cheapest hole of `count` lines that costs less than `below`. The first one wins a
// tie.
pub fn Holes.cheapest(self, count: Size, below: Int = closed) -> Hole? {
  require count > 0, below <= closed

  claim is_cheapest(@costs(), count, below, result)
  claim terminates

  var best: Hole? = none, bound = below, from = 0

  // The root says what the cheapest single line costs, so the search can go straight to it.
  if count == 1 { bound = min(bound, Int(@tree[1]) + 1) }
  spec first_bound = bound
  proof root_is_a_line(self)

  while @first_below(from, count, bound) is some(first) {
    invariant none_fits(@costs(), 0, from, count, bound)
    invariant if best is some(hole) {
      bound == hole.cost < below
        and fits(@costs(), hole.first, count, bound + 1)
        and none_fits(@costs(), 0, hole.first, count, bound + 1)
    } else {
      bound == first_bound
    }

    decreases @line_count - from

    var dearest = first
    for line in first..first + count {
      invariant first <= dearest < first + count
      invariant every earlier in first..line { @costs()[earlier] <= @costs()[dearest] }

      if @cost(line) >= @cost(dearest) { dearest = line }
    }

    bound = @cost(dearest)
    best = Hole { first, cost: bound }
    from = dearest + 1
  }

  best
}

pub spec fn is_cheapest(costs: [u32], count: Int, below: Int, found: Hole?) -> Bool {
  hole = found else return none_fits(costs, 0, costs.size, count, below)
  hole.cost < below
    and fits(costs, hole.first, count, hole.cost + 1)
    and none_fits(costs, 0, hole.first, count, hole.cost + 1)
    and none_fits(costs, 0, costs.size, count, hole.cost)
}

// Returns where the next hole of `count` lines begins, going on from `from` and then from line 0.
pub fn Holes.next(self, from: Size, count: Size) -> Size? {
  require count > 0

  claim is_next(@costs(), from, count, result)
  claim terminates

  @first_below(from, count, closed) else @first_below(0, count, closed)
}

pub spec fn is_next(costs: [u32], from: Int, count: Int, found: Size?) -> Bool {
  first = found else return none_fits(costs, 0, costs.size, count, closed)
  fits(costs, first, count, closed)
    and if first >= from {
      none_fits(costs, from, first, count, closed)
    } else {
      none_fits(costs, from, costs.size, count, closed)
        and none_fits(costs, 0, first, count, closed)
    }
}

// Returns where the first hole begins that's at or after `from` and costs less than `bound`.
fn Holes.first_below(self, from: Size, count: Size, bound: Int) -> Size? {
  require count > 0, bound <= closed

  claim if result is some(first) { from <= first and fits(@costs(), first, count, bound) }
  claim none_fits(@costs(), from, result else @line_count, count, bound)
  claim terminates

  var start = from
  while start + count <= @line_count {
    invariant from <= start and none_fits(@costs(), from, start, count, bound)
    decreases @line_count - start

    first = try @next_line_below(start, bound)
    if first + count > @line_count { return none }

    // Looking from the far end finds the obstacle that rules out the most positions.
    var last = first + count - 1
    while last > first and @cost(last) < bound {
      invariant every line in last + 1..first + count { @costs()[line] < bound }

      last -= 1
    }

    if last == first { return first }
    start = last + 1
  }

  none
}

fn Holes.next_line_below(self, from: Size, bound: Int) -> Size? {
  require from < @line_count, bound <= closed

  claim if result is some(line) { from <= line < @line_count and @costs()[line] < bound }
  claim every line in from..(result else @line_count) { @costs()[line] >= bound }
  claim terminates

  proof subtree_costs(self, 1)
  proof level_edges(@first_leaf, 1)
  if @tree[1] >= bound { return none }

  // Move right, through ever larger subtrees, until one has such a line.
  var node = @first_leaf + from
  while @tree[node] >= bound {
    // No line that's been passed is cheap enough.
    invariant every leaf in @first_leaf + from..start_of(@first_leaf, node) { @tree[leaf] >= bound }
    decreases @tree.size - start_of(@first_leaf, node)

    // No line under this node is cheap enough, and the next node's lines come right after them.
    proof subtree_costs(self, node)
    proof level_edges(@first_leaf, node)
    node += 1
    proof climb(@first_leaf, node)
    node >>= u64(node).trailing_zeros()
    if node == 1 { return none }
  }

  while node < @first_leaf {
    invariant 1 <= node < @tree.size and @first_leaf + from <= start_of(@first_leaf, node)
    invariant every leaf in @first_leaf + from..start_of(@first_leaf, node) { @tree[leaf] >= bound }
    invariant @tree[node] < bound
    decreases @tree.size - node

    proof level_edges(@first_leaf, 2 * node)
    node = 2 * node + Int(@tree[2 * node] >= bound)
  }

  node - @first_leaf
}

fn Holes.cost(self, line: Size) -> Int {
  proved require line < @line_count

  @tree[@first_leaf + line]
}
