// The counts of a q-digest, as a binary tree over a range of values.
//
// A tree of height h covers the 2^h values from 0, and its two children cover a half each. A count
// stands for readings that are somewhere in its node's range. A node whose count is 0 isn't part of
// the digest, and is only stored while it leads to one that is.

pub type Height = Int where 0 <= it <= 32

pub type Tree = empty | branch(count: Int, left: Tree, right: Tree)

// A node of the digest: `count` readings are from `low` to `high`, inclusive.
pub data Node { low: Int, high: Int, count: Int }

// The number of values that a tree of this height covers.
pub fn width(height: Height) -> Int { 1 << height }

fn Tree.top(self) -> Int {
  match self {
    :empty => 0
    :branch(count, _, _) => count
  }
}

// Whether two siblings' counts have to move into their parent's.
fn should_fold(parent: Int, siblings: Int, threshold: Int) -> Bool {
  siblings > 0 and parent + siblings <= threshold
}

// Removes the top count, and lets the counts below move up into the room that leaves.
fn Tree.vacate(edit self, height: Height, threshold: Int) {
  :branch(count, _, _) = edit self else return
  count = 0
  @settle(height, threshold)
}

// Compresses a tree whose children are compressed already.
//
// The textbook's single pass from the leaves up isn't enough. It can move a parent's count away
// after its children have survived because of it, so here they're looked at again.
fn Tree.settle(edit self, height: Height, threshold: Int) {
  :branch(count, left, right) = edit self else return
  while height > 0 and should_fold(count, left.top() + right.top(), threshold) {
    count += left.top() + right.top()
    left.vacate(height - 1, threshold)
    right.vacate(height - 1, threshold)
  }

  if count == 0 and left is :empty and right is :empty { self = :empty }
}

// Moves counts up until every node that's left below the top, together with its parent and its
// sibling, exceeds the threshold.
pub fn Tree.compress(edit self, height: Height, threshold: Int) {
  if height == 0 { return }
  :branch(_, left, right) = edit self else return
  left.compress(height - 1, threshold)
  right.compress(height - 1, threshold)
  @settle(height, threshold)
}

// Counts one reading. A tree that was compressed stays so.
pub fn Tree.insert(edit self, height: Height, value: Int, threshold: Int) {
  if self is :empty { self = :branch(0, :empty, :empty) }
  :branch(count, left, right) = edit self else never
  if height == 0 {
    count += 1
    return
  }

  half = width(height - 1)
  if value < half {
    left.insert(height - 1, value, threshold)
  } else {
    right.insert(height - 1, value - half, threshold)
  }

  @settle(height, threshold)
}

// Adds the other tree's counts to this one's, node by node.
pub fn Tree.absorb(edit self, other: Tree) {
  :branch(other_count, other_left, other_right) = other else return
  if self is :empty { self = :branch(0, :empty, :empty) }
  :branch(count, left, right) = edit self else never
  count += other_count
  left.absorb(other_left)
  right.absorb(other_right)
}

// Appends the digest's nodes, each before its children, for a tree whose range starts at `low`.
pub fn Tree.list_nodes(self, height: Height, low: Int, edit nodes: List<Node>) {
  :branch(count, left, right) = self else return
  if count > 0 {
    nodes.push(Node { low, high: low + width(height) - 1, count })
  }

  if height == 0 { return }
  left.list_nodes(height - 1, low, edit nodes)
  right.list_nodes(height - 1, low + width(height - 1), edit nodes)
}

fn Tree.total(self) -> Int {
  match self {
    :empty => 0
    :branch(count, left, right) => count + left.total() + right.total()
  }
}

// How many readings are `surely` at or below a value, and how many more `maybe` are.
pub data Split { surely: Int, maybe: Int }

pub fn Tree.split_at(self, height: Height, value: Int) -> Split {
  :branch(count, left, right) = self else return Split { surely: 0, maybe: 0 }
  if value < 0 { return Split { surely: 0, maybe: 0 } }
  if value >= width(height) - 1 { return Split { surely: @total(), maybe: 0 } }
  lower = left.split_at(height - 1, value)
  upper = right.split_at(height - 1, value - width(height - 1))
  Split { surely: lower.surely + upper.surely, maybe: count + lower.maybe + upper.maybe }
}
