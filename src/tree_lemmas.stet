// Lemmas that carry the claims about a tree over to the list of its nodes.
part of tree

// Whether a tree of this height can start at `start`, in a digest of this many bits.
spec fn is_placed(start: Int, height: Height, bits: Height) -> Bool {
  height <= bits
    and 0 <= start
    and start + width(height) <= width(bits)
    and start % width(height) == 0
}

proof fn halves_are_placed(start: Int, height: Height, bits: Height) {
  require height > 0, is_placed(start, height, bits)
  claim is_placed(start, height - 1, bits), is_placed(start + width(height - 1), height - 1, bits)
}

pub proof fn listed_is_well_formed(tree: Tree, height: Height, start: Int, bits: Height) {
  require is_placed(start, height, bits)
  claim listing.is_well_formed(listed(tree, height, start), bits)

  if tree is :branch(_, left, right) and height > 0 {
    halves_are_placed(start, height, bits)
    listed_is_well_formed(left, height - 1, start, bits)
    listed_is_well_formed(right, height - 1, start + width(height - 1), bits)
  }
}

// `low` and `high` are from the start of the tree's range, and may be cut off at its ends.
pub proof fn listed_counts_agree(
  tree: Tree,
  height: Height,
  start: Int,
  first: Int,
  last: Int,
  low: Int,
  high: Int,
) {
  require is_sound(tree, height), is_in_range(start, height)
  require max(low, 0) == max(first - start, 0)
  require max(-1, min(high, width(height) - 1)) == max(-1, min(last - start, width(height) - 1))
  claim listing.listed_within(listed(tree, height, start), first, last)
    == counted_within(tree, height, low, high)

  if tree is :branch(_, left, right) and height > 0 {
    half = width(height - 1)
    listed_counts_agree(left, height - 1, start, first, last, low, min(high, half - 1))
    listed_counts_agree(
      right,
      height - 1,
      start + half,
      first,
      last,
      max(low - half, 0),
      max(high - half, -1),
    )
  }
}
