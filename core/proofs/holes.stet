// The shape of the tree, and which leaves lie under each node.

part of holes

spec fn has_lower_cost(tree: [u32], node: Int) -> Bool {
  0 <= node and 2 * node + 1 < tree.size and tree[node] == min(tree[2 * node], tree[2 * node + 1])
}

// The first node of each level is a power of two.
spec fn starts_level(node: Int) -> Bool {
  claim if result { node >= 1 }

  if node <= 1 { node == 1 } else { node % 2 == 0 and starts_level(node / 2) }
}

// The leaves under a node are `start_of..end_of`.
spec fn start_of(first_leaf: Int, node: Int) -> Int {
  decreases max(first_leaf - node, 0)
  claim if 1 <= node < 2 * first_leaf { first_leaf <= result < 2 * first_leaf }

  if 1 <= node < first_leaf { start_of(first_leaf, 2 * node) } else { node }
}

spec fn end_of(first_leaf: Int, node: Int) -> Int {
  decreases max(first_leaf - node, 0)
  claim if 1 <= node < 2 * first_leaf { first_leaf < result <= 2 * first_leaf }

  if 1 <= node < first_leaf { end_of(first_leaf, 2 * node + 1) } else { node + 1 }
}

proof fn levels_double(low: Int, high: Int) {
  require starts_level(low), starts_level(high), low < high
  decreases low

  claim 2 * low <= high

  if low > 1 { levels_double(low / 2, high / 2) }
}

// The nodes of a level share out the leaves, from left to right.
proof fn level_edges(first_leaf: Int, node: Int) {
  require starts_level(first_leaf), 1 <= node < 2 * first_leaf
  decreases 2 * first_leaf - node

  claim if starts_level(node) { start_of(first_leaf, node) == first_leaf }
  claim end_of(first_leaf, node)
    == if starts_level(node + 1) { 2 * first_leaf } else { start_of(first_leaf, node + 1) }
  claim start_of(first_leaf, node) < end_of(first_leaf, node)

  if node < first_leaf {
    level_edges(first_leaf, 2 * node)
    level_edges(first_leaf, 2 * node + 1)
  } else {
    if starts_level(node + 1) { levels_double(first_leaf, node + 1) }
  }
}

// No leaf costs less than a node above it.
proof fn subtree_costs(holes: Holes, node: Int) {
  require 1 <= node < holes.tree.size
  decreases holes.tree.size - node

  claim every leaf in start_of(holes.first_leaf, node)..end_of(holes.first_leaf, node) {
    holes.tree[leaf] >= holes.tree[node]
  }

  if node < holes.first_leaf {
    subtree_costs(holes, 2 * node)
    subtree_costs(holes, 2 * node + 1)
    level_edges(holes.first_leaf, 2 * node)
  }
}

spec fn cheapest_leaf(holes: Holes, node: Int) -> Int {
  require 1 <= node < holes.tree.size
  decreases holes.tree.size - node

  claim holes.first_leaf <= result < holes.tree.size and holes.tree[result] == holes.tree[node]

  if node >= holes.first_leaf { return node }
  cheapest_leaf(
    holes,
    if holes.tree[2 * node] == holes.tree[node] { 2 * node } else { 2 * node + 1 },
  )
}

proof fn root_is_a_line(holes: Holes) {
  spec cost = Int(holes.tree[1])

  claim cost == closed or not none_fits(holes.costs(), 0, holes.line_count, 1, cost + 1)

  prove cost == closed
    or fits(holes.costs(), cheapest_leaf(holes, 1) - holes.first_leaf, 1, cost + 1)
}

// Dropping a node's trailing zeros climbs to the highest node that has the same first leaf.
proof fn climb(first_leaf: Int, node: Int) {
  require 1 <= node <= 2 * first_leaf <= 1 << 60
  decreases node

  spec top = node >> u64(node).trailing_zeros()

  claim 1 <= top <= node and (top == 1) == starts_level(node)
  claim if node < 2 * first_leaf { start_of(first_leaf, top) == start_of(first_leaf, node) }

  drop_one_zero(u64(node))
  if node % 2 == 0 { climb(first_leaf, node / 2) }
}

proof fn drop_one_zero(n: u64) {
  require n > 0

  claim n.trailing_zeros() == if n % 2 == 0 { (n / 2).trailing_zeros() + 1 } else { 0 } by bits
  claim if n % 2 == 0 {
    (n >> n.trailing_zeros()) == ((n / 2) >> (n / 2).trailing_zeros())
  } by bits
}
