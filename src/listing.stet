// Terms for the claims about the nodes that a `digest` reply lists. They're worded from the list
// alone, as a client would check it, and share nothing with the tree that it's read from.
import ./tree { Height, Node }

pub spec fn size_of(node: Node) -> Int { node.high - node.low + 1 }

// A node's range is the whole range of readings, or a half of it, or a half of a half, and so on.
pub spec fn has_tree_range(node: Node, bits: Height) -> Bool {
  0 <= node.low <= node.high < 1 << bits
    and node.low % size_of(node) == 0
    and any level in 0..=bits { size_of(node) == 1 << level }
}

// Each node is before its children and before any higher range, so no range is listed twice.
pub spec fn is_in_order(nodes: [Node]) -> Bool {
  every i in 1..nodes.size {
    nodes[i - 1].low < nodes[i].low
      or (nodes[i - 1].low == nodes[i].low and nodes[i - 1].high > nodes[i].high)
  }
}

pub spec fn is_well_formed(nodes: [Node], bits: Height) -> Bool {
  is_in_order(nodes) and every node in nodes { node.count > 0 and has_tree_range(node, bits) }
}

// How many readings the nodes say are surely from `low` to `high`, inclusive.
pub spec fn listed_within(nodes: [Node], low: Int, high: Int) -> Int {
  nodes.sum(node => if low <= node.low and node.high <= high { node.count } else { 0 })
}

// No range of several values hides more than n/k readings, so the nodes give the error bound too.
pub spec fn is_detailed(nodes: [Node], threshold: Int) -> Bool {
  every node in nodes { node.low == node.high or node.count <= threshold }
}

// The count of a node, its parent and its sibling together. A node that isn't listed counts as 0.
pub spec fn family_count(nodes: [Node], node: Node) -> Int {
  nodes.sum(other => if is_in_family(other, node) { other.count } else { 0 })
}

pub spec fn is_in_family(other: Node, node: Node) -> Bool {
  size = size_of(node)
  if size <= 0 { return false }
  parent_low = node.low - node.low % (2 * size)
  (other.low == parent_low and size_of(other) == 2 * size)
    or ((other.low == parent_low or other.low == parent_low + size) and size_of(other) == size)
}

// The spec's rule: each node other than the root, with its parent and its sibling, exceeds n/k.
pub spec fn has_only_survivors(nodes: [Node], bits: Height, threshold: Int) -> Bool {
  every node in nodes {
    size_of(node) == 1 << bits or family_count(nodes, node) > threshold
  }
}
