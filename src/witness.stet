// A digest's claims are about its readings, which aren't saved. This finds, for the proofs alone,
// some readings that a restored digest could have come from.
import ./digest { readings_within }
import ./listing { listed_within }
import ./tree { Height, Node, Tree }

spec fn total_of(nodes: [Node]) -> Int { nodes.sum(node => node.count) }

// Puts each node's readings as high as its range and `highest` allow.
spec fn tops(nodes: [Node], highest: Int) -> [Int] {
  node = nodes.last() else return []
  tops(nodes[..nodes.size - 1], highest)
    + range_list(0, node.count).map(_ => min(node.high, highest))
}

spec fn are_between(nodes: [Node], lowest: Int, highest: Int) -> Bool {
  lowest <= highest and every node in nodes {
    node.count >= 0 and 0 <= node.low <= node.high and node.low <= highest and node.high >= lowest
  }
}

proof fn tops_fit(nodes: [Node], lowest: Int, highest: Int) {
  require are_between(nodes, lowest, highest)
  claim tops(nodes, highest).size == total_of(nodes)
  claim every reading in tops(nodes, highest) { lowest <= reading <= highest }
  claim listed_within(nodes, 0, highest - 1) == total_of(nodes) or tops(nodes, highest).has(highest)

  if nodes.size > 0 { tops_fit(nodes[..nodes.size - 1], lowest, highest) }
}

proof fn tops_are_in_range(nodes: [Node], lowest: Int, highest: Int, low: Int, high: Int) {
  require are_between(nodes, lowest, highest)
  claim listed_within(nodes, low, high) <= readings_within(tops(nodes, highest), low, high)

  if nodes.size > 0 {
    tops_are_in_range(nodes[..nodes.size - 1], lowest, highest, low, high)
  }
}

// The node to hold the lowest reading. One that can't hold the highest is chosen if there is one.
spec fn holder(nodes: [Node], lowest: Int, highest: Int) -> Int? {
  nodes.find_where(node => node.low <= lowest and node.high < highest)
    else nodes.find_where(node => node.low <= lowest)
}

spec fn with_one_fewer(nodes: [Node], at: Int) -> [Node] {
  if not (0 <= at < nodes.size and nodes[at].count > 0) { return nodes }
  nodes.with_item_at(at, Node { ..nodes[at], count: nodes[at].count - 1 })
}

spec fn readings_of_nodes(nodes: [Node], lowest: Int, highest: Int) -> [Int] {
  at = holder(nodes, lowest, highest) else return []
  tops(with_one_fewer(nodes, at), highest) + [lowest]
}

pub spec fn readings_of(counts: Tree, bits: Height, lowest: Int, highest: Int) -> [Int] {
  readings_of_nodes(tree.listed(counts, bits, 0), lowest, highest)
}

// No count is beyond the extremes, and each extreme can have a count of its own.
pub spec fn fits_extremes(counts: Tree, bits: Height, lowest: Int, highest: Int) -> Bool {
  total = tree.sum_of_counts(counts)
  last = tree.width(bits) - 1
  0 <= lowest <= highest <= last
    and tree.counted_within(counts, bits, 0, lowest - 1) == 0
    and tree.counted_within(counts, bits, highest + 1, last) == 0
    and tree.counted_within(counts, bits, lowest + 1, last) < total
    and tree.counted_within(counts, bits, 0, highest - 1) < total
    and (lowest == highest
      or tree.counted_within(counts, bits, lowest + 1, highest - 1) <= total - 2)
}

proof fn counts_agree(counts: Tree, bits: Height, low: Int, high: Int) {
  require tree.is_sound(counts, bits)
  claim listed_within(tree.listed(counts, bits, 0), low, high)
    == tree.counted_within(counts, bits, low, high)

  tree.listed_counts_agree(counts, bits, 0, low, high, low, high)
}

proof fn nodes_explained(nodes: [Node], lowest: Int, highest: Int, last: Int) {
  require 0 <= lowest <= highest <= last < 1 << 32
  require every node in nodes { node.count > 0 and 0 <= node.low <= node.high <= last }
  require listed_within(nodes, 0, lowest - 1) == 0, listed_within(nodes, highest + 1, last) == 0
  require listed_within(nodes, lowest + 1, last) < total_of(nodes)
  require listed_within(nodes, 0, highest - 1) < total_of(nodes)
  require lowest == highest or listed_within(nodes, lowest + 1, highest - 1) <= total_of(nodes) - 2

  spec readings = readings_of_nodes(nodes, lowest, highest)
  claim readings.size == total_of(nodes), readings.has(lowest), readings.has(highest)
  claim every reading in readings { lowest <= reading <= highest }
  claim every low: Int, high: Int {
    listed_within(nodes, low, high) <= readings_within(readings, low, high)
  }

  prove are_between(nodes, lowest, highest)
  prove holder(nodes, lowest, highest) is not none
  if holder(nodes, lowest, highest) is some(at) {
    others = with_one_fewer(nodes, at)
    tops_fit(others, lowest, highest)
    prove lowest == highest or listed_within(others, 0, highest - 1) < total_of(others)
    prove every low: Int, high: Int {
      listed_within(nodes, low, high) <= readings_within(readings, low, high)
    } by {
      tops_are_in_range(others, lowest, highest, low, high)
    }
  }
}

pub proof fn counts_explained(counts: Tree, bits: Height, lowest: Int, highest: Int) {
  require tree.is_sound(counts, bits), fits_extremes(counts, bits, lowest, highest)

  spec readings = readings_of(counts, bits, lowest, highest)
  claim readings.size == tree.sum_of_counts(counts), readings.has(lowest), readings.has(highest)
  claim every reading in readings { lowest <= reading <= highest }
  claim every low: Int, high: Int {
    tree.counted_within(counts, bits, low, high) <= readings_within(readings, low, high)
  }

  nodes = tree.listed(counts, bits, 0)
  last = tree.width(bits) - 1
  prove every low: Int, high: Int {
    listed_within(nodes, low, high) == tree.counted_within(counts, bits, low, high)
  } by {
    counts_agree(counts, bits, low, high)
  }

  prove total_of(nodes) == listed_within(nodes, 0, last)
  nodes_explained(nodes, lowest, highest, last)
}
