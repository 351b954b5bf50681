// Finds room among lines that each have a cost. A hole is a run of open lines that's as long as the
// request, and its cost is that of its dearest line.

// The cost of a line that can't be used.
const closed: u32 = 0xffff_ffff

// A binary tree in which node n has the lower cost of nodes 2n and 2n + 1, so that a search can
// skip long runs of lines. The root is node 1, and the lines begin at `first_leaf`.
pub type Holes { line_count: Size, first_leaf: Size, tree: List<u32> }

pub data Hole { first: Int, cost: Int }

// Every line starts out closed.
pub fn Holes.new(line_count: Size) -> Holes {
  var first_leaf = 1
  while first_leaf < line_count { first_leaf *= 2 }
  Holes { line_count, first_leaf, tree: List.filled(2 * first_leaf, closed) }
}

pub fn Holes.open(edit self, line: Int, cost: Int) {
  require 0 <= cost < closed

  @set(line, u32(cost))
}

pub fn Holes.close(edit self, line: Int) { @set(line, closed) }

fn Holes.set(edit self, line: Int, cost: u32) {
  require 0 <= line < @line_count

  var node = @first_leaf + line
  @tree[node] = cost
  while node > 1 {
    node /= 2
    lowest = min(@tree[2 * node], @tree[2 * node + 1])
    if @tree[node] == lowest { break }
    @tree[node] = lowest
  }
}

// Returns the cheapest hole of `count` lines that costs less than `below`. The first one wins a
// tie.
pub fn Holes.cheapest(self, count: Int, below: Int = closed) -> Hole? {
  require count > 0

  var best: Hole? = none, bound = below, from = 0

  // The root says what the cheapest single line costs, so the search can go straight to it.
  if count == 1 { bound = min(bound, Int(@tree[1]) + 1) }

  while @first_below(from, count, bound) is some(first) {
    var dearest = first
    for line in first..first + count {
      if @cost(line) >= @cost(dearest) { dearest = line }
    }

    bound = @cost(dearest)
    best = Hole { first, cost: bound }
    from = dearest + 1
  }

  best
}

// Returns where the next hole of `count` lines begins, going on from `from` and then from line 0.
pub fn Holes.next(self, from: Int, count: Int) -> Int? {
  require count > 0

  @first_below(from, count, closed) else @first_below(0, count, closed)
}

// Returns where the first hole begins that's at or after `from` and costs less than `bound`.
fn Holes.first_below(self, from: Int, count: Int, bound: Int) -> Int? {
  require bound <= closed

  var start = from
  while start + count <= @line_count {
    first = try @next_line_below(start, bound)
    if first + count > @line_count { return none }

    // Looking from the far end finds the obstacle that rules out the most positions.
    var last = first + count - 1
    while last > first and @cost(last) < bound { last -= 1 }
    if last == first { return first }
    start = last + 1
  }

  none
}

fn Holes.next_line_below(self, from: Int, bound: Int) -> Int? {
  if @tree[1] >= bound { return none }

  // Move right, through ever larger subtrees, until one has such a line.
  var node = @first_leaf + from
  while @tree[node] >= bound {
    node += 1
    node >>= u64(node).trailing_zeros()
    if node == 1 { return none }
  }

  while node < @first_leaf { node = 2 * node + Int(@tree[2 * node] >= bound) }
  node - @first_leaf
}

fn Holes.cost(self, line: Int) -> Int { @tree[@first_leaf + line] }
