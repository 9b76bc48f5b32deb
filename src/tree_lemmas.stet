// Lemmas that carry the claims about a tree over to the list of its nodes, and that bound its size.
part of tree

// Whether a tree of this height can start at `start`, in a digest of this many bits.
spec fn is_placed(start: Int, height: Height, bits: Height) -> Bool {
  height <= bits
    and 0 <= start
    and start + width(height) <= width(bits)
    and start % width(height) == 0
}

pub proof fn listed_is_well_formed(tree: Tree, height: Height, start: Int, bits: Height) {
  require is_placed(start, height, bits)
  claim listing.is_well_formed(listed(tree, height, start), bits)

  if tree is :branch(_, left, right) and height > 0 {
    listed_is_well_formed(left, height - 1, start, bits)
    listed_is_well_formed(right, height - 1, start + width(height - 1), bits)
  }
}

pub proof fn listed_is_detailed(tree: Tree, height: Height, start: Int, threshold: Int) {
  require is_in_range(start, height), is_capped(tree, height, threshold)
  claim listing.is_detailed(listed(tree, height, start), threshold)

  if tree is :branch(_, left, right) and height > 0 {
    listed_is_detailed(left, height - 1, start, threshold)
    listed_is_detailed(right, height - 1, start + width(height - 1), threshold)
  }
}

// `low` and `high` are from the start of the tree's range, and may be cut off at its ends.
pub proof fn listed_counts_agree(
  tree: Tree,
  height: Height,
  start: Int,
  first: Int,
  last: Int,
  low: Int,
  high: Int,
) {
  require is_sound(tree, height), is_in_range(start, height)
  require max(low, 0) == max(first - start, 0)
  require max(-1, min(high, width(height) - 1)) == max(-1, min(last - start, width(height) - 1))
  claim listing.listed_within(listed(tree, height, start), first, last)
    == counted_within(tree, height, low, high)

  if tree is :branch(_, left, right) and height > 0 {
    half = width(height - 1)
    listed_counts_agree(left, height - 1, start, first, last, low, min(high, half - 1))
    listed_counts_agree(
      right,
      height - 1,
      start + half,
      first,
      last,
      max(low - half, 0),
      max(high - half, -1),
    )
  }
}

proof fn family_count_grows(first: [Node], second: [Node], third: [Node], node: Node) {
  require every other in first + second + third { other.count > 0 }
  claim listing.family_count(first + second + third, node)
    == listing.family_count(first, node)
      + listing.family_count(second, node)
      + listing.family_count(third, node)
  claim listing.family_count(first, node) >= 0,
    listing.family_count(second, node) >= 0,
    listing.family_count(third, node) >= 0
}

// A family that has the tree's top node in it has that node's count.
proof fn top_is_listed(tree: Tree, height: Height, start: Int, node: Node) {
  require is_sound(tree, height), is_in_range(start, height)
  require listing.is_in_family(Node { low: start, high: start + width(height) - 1, count: 0 }, node)
  claim listing.family_count(listed(tree, height, start), node) >= count_of(tree)
}

proof fn half_has_parent(start: Int, height: Height, bits: Height, node: Node) {
  require height > 0, is_placed(start, height, bits)
  require listing.size_of(node) == width(height - 1),
    node.low == start or node.low == start + width(height - 1)
  claim node.low - node.low % (2 * listing.size_of(node)) == start
}

proof fn listed_node_survives(
  tree: Tree,
  height: Height,
  start: Int,
  bits: Height,
  threshold: Int,
  node: Node,
) {
  require is_placed(start, height, bits), is_sound(tree, height), is_compressed(tree, threshold)
  require listed(tree, height, start).has(node)
  claim if listing.size_of(node) == width(height) {
    node.low == start and node.count == count_of(tree)
  } else {
    listing.family_count(listed(tree, height, start), node) > threshold
  }

  if tree is :branch(count, left, right) and height > 0 {
    half = width(height - 1)
    lower = listed(left, height - 1, start)
    upper = listed(right, height - 1, start + half)
    own: [Node] = if count > 0 {
      [Node { low: start, high: start + width(height) - 1, count }]
    } else {
      []
    }

    family_count_grows(own, lower, upper, node)
    if lower.has(node) {
      listed_node_survives(left, height - 1, start, bits, threshold, node)
    }

    if upper.has(node) {
      listed_node_survives(right, height - 1, start + half, bits, threshold, node)
    }

    if listing.size_of(node) == half {
      half_has_parent(start, height, bits, node)
      top_is_listed(left, height - 1, start, node)
      top_is_listed(right, height - 1, start + half, node)
    }
  }
}

pub proof fn listed_nodes_survive(tree: Tree, bits: Height, threshold: Int) {
  require is_sound(tree, bits), is_compressed(tree, threshold)
  claim listing.has_only_survivors(listed(tree, bits, 0), bits, threshold)

  nodes = listed(tree, bits, 0)
  prove every node in nodes {
    listing.size_of(node) == 1 << bits or listing.family_count(nodes, node) > threshold
  } by {
    listed_node_survives(tree, bits, 0, bits, threshold, node)
  }
}

// Two siblings are at most two nodes, and their family exceeds the threshold. Each count is in at
// most two families, as a child and as a parent, and the top's is in just one.
proof fn nodes_below_top_are_few(tree: Tree, height: Height, threshold: Int) {
  require threshold >= 0, is_sound(tree, height), is_compressed(tree, threshold)
  claim (threshold + 1) * (node_count(tree) - one_if(count_of(tree) > 0))
    <= 4 * sum_of_counts(tree) - 2 * count_of(tree)

  if tree is :branch(_, left, right) and height > 0 {
    nodes_below_top_are_few(left, height - 1, threshold)
    nodes_below_top_are_few(right, height - 1, threshold)
  }
}

pub proof fn nodes_are_few(tree: Tree, height: Height, k: Int) {
  require k >= 1, is_sound(tree, height), is_compressed(tree, sum_of_counts(tree) / k)
  claim node_count(tree) <= 4 * k

  nodes_below_top_are_few(tree, height, sum_of_counts(tree) / k)
}

// Each branch is on the path to some node, and a path has one branch on each level.
pub proof fn branches_are_few(tree: Tree, height: Height) {
  require is_sound(tree, height), is_trimmed(tree)
  claim branch_count(tree) <= (height + 1) * node_count(tree)
  claim tree is :empty or node_count(tree) > 0

  if tree is :branch(_, left, right) and height > 0 {
    branches_are_few(left, height - 1)
    branches_are_few(right, height - 1)
  }
}
