// The counts of a q-digest, as a binary tree over a range of values.
//
// A tree of height h covers the 2^h values from 0, and its two children cover a half each. A count
// stands for readings that are somewhere in its node's range. A node whose count is 0 isn't part of
// the digest, and is only stored while it leads to one that is.
part tree_lemmas

import bytes { Bytes }
import ./listing

pub type Height = Int where 0 <= it <= 32

pub type Tree = empty | branch(count: Int, left: Tree, right: Tree)

pub Tree is Bytes

// A node of the digest: `count` readings are from `low` to `high`, inclusive.
pub data Node { low: Int, high: Int, count: Int }

// The number of values that a tree of this height covers.
pub fn width(height: Height) -> Int { 1 << height }

fn Tree.top(self) -> Int {
  match self {
    :empty => 0
    :branch(count, _, _) => count
  }
}

// ## Terms for the claims

pub spec fn sum_of_counts(tree: Tree) -> Int {
  match tree {
    :empty => 0
    :branch(count, left, right) => count + sum_of_counts(left) + sum_of_counts(right)
  }
}

// How many nodes the digest has.
pub spec fn node_count(tree: Tree) -> Int {
  claim result >= 0

  :branch(count, left, right) = tree else return 0
  one_if(count > 0) + node_count(left) + node_count(right)
}

// How many branches are stored, including those that only lead to a node.
pub spec fn branch_count(tree: Tree) -> Int {
  :branch(_, left, right) = tree else return 0
  1 + branch_count(left) + branch_count(right)
}

spec fn count_of(tree: Tree) -> Int {
  if tree is :branch(count, _, _) { count } else { 0 }
}

// No count is negative, and nothing hangs below a leaf.
pub spec fn is_sound(tree: Tree, height: Height) -> Bool {
  claim if result { sum_of_counts(tree) >= 0 }

  :branch(count, left, right) = tree else return true
  if height == 0 { return count >= 0 and left is :empty and right is :empty }
  count >= 0 and is_sound(left, height - 1) and is_sound(right, height - 1)
}

// The largest count above the leaves, where a reading's exact value is no longer known.
pub spec fn largest_inner_count(tree: Tree, height: Height) -> Int {
  claim result >= 0

  :branch(count, left, right) = tree else return 0
  if height == 0 { return 0 }
  max(count, max(largest_inner_count(left, height - 1), largest_inner_count(right, height - 1)))
}

pub spec fn is_capped(tree: Tree, height: Height, threshold: Int) -> Bool {
  is_sound(tree, height) and largest_inner_count(tree, height) <= threshold
}

// A node is gone, or else it, its parent and its sibling together exceed the threshold.
spec fn may_remain(node: Tree, parent: Int, sibling: Tree, threshold: Int) -> Bool {
  count_of(node) == 0 or count_of(node) + parent + count_of(sibling) > threshold
}

pub spec fn is_compressed(tree: Tree, threshold: Int) -> Bool {
  :branch(count, left, right) = tree else return true
  may_remain(left, count, right, threshold)
    and may_remain(right, count, left, threshold)
    and is_compressed(left, threshold)
    and is_compressed(right, threshold)
}

spec fn has_compressed_children(tree: Tree, threshold: Int) -> Bool {
  :branch(_, left, right) = tree else return true
  is_compressed(left, threshold) and is_compressed(right, threshold)
}

// No branch is stored that has neither a count nor a child.
pub spec fn is_trimmed(tree: Tree) -> Bool {
  :branch(count, left, right) = tree else return true
  not (count == 0 and left is :empty and right is :empty) and is_trimmed(left) and is_trimmed(right)
}

spec fn has_trimmed_children(tree: Tree) -> Bool {
  :branch(_, left, right) = tree else return true
  is_trimmed(left) and is_trimmed(right)
}

// The counts of the nodes whose ranges lie wholly within `low` to `high`, inclusive.
pub spec fn counted_within(tree: Tree, height: Height, low: Int, high: Int) -> Int {
  claim if is_sound(tree, height) { 0 <= result <= sum_of_counts(tree) }
  claim if high < 0 or low >= width(height) { result == 0 }
  claim if is_sound(tree, height) and covers(low, high, height) { result == sum_of_counts(tree) }

  :branch(count, left, right) = tree else return 0
  own = if covers(low, high, height) { count } else { 0 }
  if height == 0 { return own }
  half = width(height - 1)
  own
    + counted_within(left, height - 1, low, min(high, half - 1))
    + counted_within(right, height - 1, max(low - half, 0), max(high - half, -1))
}

spec fn covers(low: Int, high: Int, height: Height) -> Bool {
  low <= 0 and high >= width(height) - 1
}

// `after` places no more readings within any range than `before` does.
pub spec fn is_no_sharper(after: Tree, before: Tree, height: Height) -> Bool {
  every low: Int, high: Int {
    counted_within(after, height, low, high) <= counted_within(before, height, low, high)
  }
}

spec fn is_in_range(start: Int, height: Height) -> Bool { 0 <= start <= (1 << 32) - width(height) }

// The nodes of a tree whose range begins at `start`, each before its children.
pub spec fn listed(tree: Tree, height: Height, start: Int) -> [Node] {
  require is_in_range(start, height)
  claim if is_sound(tree, height) { result.size == node_count(tree) }
  claim every node in result {
    node.count > 0 and start <= node.low <= node.high < start + width(height)
  }

  :branch(count, left, right) = tree else return []
  own: [Node] = if count > 0 {
    [Node { low: start, high: start + width(height) - 1, count }]
  } else {
    []
  }

  if height == 0 { return own }
  own + listed(left, height - 1, start) + listed(right, height - 1, start + width(height - 1))
}

spec fn one_if(condition: Bool) -> Int {
  if condition { 1 } else { 0 }
}

// ## Changing a tree

// Whether two siblings' counts have to move into their parent's.
fn should_fold(parent: Int, siblings: Int, threshold: Int) -> Bool {
  siblings > 0 and parent + siblings <= threshold
}

// Removes the top count, and lets the counts below move up into the room that leaves.
fn Tree.clear_top(edit self, height: Height, threshold: Int) {
  proved require is_capped(self, height, threshold), is_compressed(self, threshold)
  proved require is_trimmed(self)
  claim is_capped(self, height, threshold), is_compressed(self, threshold), is_trimmed(self)
  claim sum_of_counts(self) == sum_of_counts(old self) - count_of(old self)
  claim every low: Int, high: Int {
    counted_within(self, height, low, high)
      <= counted_within(old self, height, low, high)
        - if covers(low, high, height) { count_of(old self) } else { 0 }
  }

  decreases 2 * height + 1

  :branch(count, _, _) = edit self else return
  count = 0

  // allow(deep-input): `settle` only comes back here with a lower height.
  @settle(height, threshold)
}

// Compresses a tree whose children are compressed already.
//
// The textbook's single pass from the leaves up isn't enough. It can move a parent's count away
// after its children have survived because of it, so here they're looked at again.
fn Tree.settle(edit self, height: Height, threshold: Int) {
  proved require is_capped(self, height, threshold), has_compressed_children(self, threshold)
  proved require has_trimmed_children(self)
  claim terminates
  claim is_capped(self, height, threshold), is_compressed(self, threshold), is_trimmed(self)
  claim sum_of_counts(self) == sum_of_counts(old self)
  claim is_no_sharper(self, old self, height)
  decreases 2 * height

  :branch(count, left, right) = edit self else return
  while height > 0 and should_fold(count, left.top() + right.top(), threshold) {
    decreases sum_of_counts(left) + sum_of_counts(right)

    count += left.top() + right.top()
    left.clear_top(height - 1, threshold)
    right.clear_top(height - 1, threshold)
  }

  if count == 0 and left is :empty and right is :empty { self = :empty }
}

// Moves counts up until every node that's left below the top, together with its parent and its
// sibling, exceeds the threshold.
pub fn Tree.compress(edit self, height: Height, threshold: Int) {
  proved require is_capped(self, height, threshold), is_trimmed(self)
  claim is_capped(self, height, threshold), is_compressed(self, threshold), is_trimmed(self)
  claim sum_of_counts(self) == sum_of_counts(old self)
  claim is_no_sharper(self, old self, height)

  if height == 0 { return }
  :branch(_, left, right) = edit self else return
  left.compress(height - 1, threshold)
  right.compress(height - 1, threshold)
  @settle(height, threshold)
}

// Counts one reading. A tree that was compressed stays so.
pub fn Tree.insert(edit self, height: Height, reading: Int, threshold: Int) {
  proved require 0 <= reading < width(height)
  proved require is_capped(self, height, threshold), is_compressed(self, threshold)
  proved require is_trimmed(self)
  claim terminates
  claim is_capped(self, height, threshold), is_compressed(self, threshold), is_trimmed(self)
  claim sum_of_counts(self) == sum_of_counts(old self) + 1
  claim every low: Int, high: Int {
    counted_within(self, height, low, high)
      <= counted_within(old self, height, low, high) + one_if(low <= reading <= high)
  }

  decreases height

  if self is :empty { self = :branch(0, :empty, :empty) }
  :branch(count, left, right) = edit self else never
  if height == 0 {
    count += 1
    return
  }

  half = width(height - 1)
  if reading < half {
    // allow(deep-input): the height falls with each call.
    left.insert(height - 1, reading, threshold)
  } else {
    right.insert(height - 1, reading - half, threshold)
  }

  @settle(height, threshold)
}

// Counts the readings of a tree that has them all in its leaves, and visits only the paths to them.
// A tree that was compressed stays so.
pub fn Tree.insert_leaves(edit self, height: Height, other: Tree, threshold: Int) {
  proved require is_capped(other, height, 0)
  proved require is_capped(self, height, threshold), is_compressed(self, threshold)
  proved require is_trimmed(self), is_trimmed(other)
  claim is_capped(self, height, threshold), is_compressed(self, threshold), is_trimmed(self)
  claim sum_of_counts(self) == sum_of_counts(old self) + sum_of_counts(other)
  claim every low: Int, high: Int {
    counted_within(self, height, low, high)
      <= counted_within(old self, height, low, high) + counted_within(other, height, low, high)
  }

  :branch(other_count, other_left, other_right) = other else return
  if self is :empty { self = :branch(0, :empty, :empty) }
  :branch(count, left, right) = edit self else never
  if height == 0 {
    count += other_count
    return
  }

  left.insert_leaves(height - 1, other_left, threshold)
  right.insert_leaves(height - 1, other_right, threshold)
  @settle(height, threshold)
}

// Adds the other tree's counts to this one's, node by node.
pub fn Tree.absorb(edit self, height: Height, other: Tree) {
  proved require is_sound(self, height), is_sound(other, height)
  proved require is_trimmed(self), is_trimmed(other)
  claim sum_of_counts(self) == sum_of_counts(old self) + sum_of_counts(other)
  claim is_sound(self, height), is_trimmed(self)
  claim (self is :empty) == (old self is :empty and other is :empty)
  claim largest_inner_count(self, height)
    <= largest_inner_count(old self, height) + largest_inner_count(other, height)
  claim every low: Int, high: Int {
    counted_within(self, height, low, high)
      == counted_within(old self, height, low, high) + counted_within(other, height, low, high)
  }

  :branch(other_count, other_left, other_right) = other else return
  if self is :empty { self = :branch(0, :empty, :empty) }
  :branch(count, left, right) = edit self else never
  count += other_count
  if height == 0 { return }
  left.absorb(height - 1, other_left)
  right.absorb(height - 1, other_right)
}

// ## Reading a tree

// Appends the digest's nodes, each before its children, for a tree whose range starts at `low`.
pub fn Tree.list_nodes(self, height: Height, low: Int, edit nodes: List<Node>) {
  proved require is_sound(self, height), is_in_range(low, height)
  claim nodes == old nodes + listed(self, height, low)
  claim nodes.sum(node => node.count) == (old nodes).sum(node => node.count) + sum_of_counts(self)

  :branch(count, left, right) = self else return
  if count > 0 {
    nodes.push(Node { low, high: low + width(height) - 1, count })
  }

  if height == 0 { return }
  left.list_nodes(height - 1, low, edit nodes)
  right.list_nodes(height - 1, low + width(height - 1), edit nodes)
}

fn Tree.total(self) -> Int {
  claim result == sum_of_counts(self)

  match self {
    :empty => 0
    :branch(count, left, right) => count + left.total() + right.total()
  }
}

// How many readings are `surely` at or below a value, and how many more `maybe` are.
pub data Split { surely: Int, maybe: Int }

pub fn Tree.split_at(self, height: Height, value: Int) -> Split {
  proved require is_sound(self, height)
  claim result.surely == counted_within(self, height, 0, value)
  claim result.surely + result.maybe
    == sum_of_counts(self) - counted_within(self, height, max(value + 1, 0), width(height) - 1)
  claim 0 <= result.maybe <= height * largest_inner_count(self, height)
  claim if value < 0 or value >= width(height) - 1 { result.maybe == 0 }

  :branch(count, left, right) = self else return Split { surely: 0, maybe: 0 }
  if value < 0 { return Split { surely: 0, maybe: 0 } }
  if value >= width(height) - 1 { return Split { surely: @total(), maybe: 0 } }
  lower = left.split_at(height - 1, value)
  upper = right.split_at(height - 1, value - width(height - 1))
  Split { surely: lower.surely + upper.surely, maybe: count + lower.maybe + upper.maybe }
}

// ## Checking a tree that was saved

// The sum of the counts, or none if the tree isn't sound or that doesn't fit.
pub fn Tree.checked_total(self, height: Height) -> Int? {
  claim (result is not none) == (is_sound(self, height) and sum_of_counts(self) <= Int.max_value())
  claim if result is some(total) { total == sum_of_counts(self) }

  :branch(count, left, right) = self else return 0
  if count < 0 { return none }
  if height == 0 {
    return if left is :empty and right is :empty { count } else { none }
  }

  below = try (try left.checked_total(height - 1)).checked_add(try right.checked_total(height - 1))
  below.checked_add(count)
}

// Whether compressing at this threshold could have left the tree.
pub fn Tree.is_settled(self, height: Height, threshold: Int) -> Bool {
  proved require is_sound(self, height), threshold >= 0
  claim result
    == (is_capped(self, height, threshold) and is_compressed(self, threshold) and is_trimmed(self))

  :branch(count, left, right) = self else return true
  if count == 0 and left is :empty and right is :empty { return false }
  height == 0
    or (count <= threshold
      and not should_fold(count, left.top() + right.top(), threshold)
      and left.is_settled(height - 1, threshold)
      and right.is_settled(height - 1, threshold))
}

// How many readings are surely from `low` to `high`, inclusive.
pub fn Tree.count_within(self, height: Height, low: Int, high: Int) -> Int {
  claim result == counted_within(self, height, low, high)

  :branch(count, left, right) = self else return 0
  if high < 0 or low >= width(height) { return 0 }
  own = if low <= 0 and high >= width(height) - 1 { count } else { 0 }
  if height == 0 { return own }
  half = width(height - 1)
  own
    + left.count_within(height - 1, low, min(high, half - 1))
    + right.count_within(height - 1, max(low - half, 0), max(high - half, -1))
}
