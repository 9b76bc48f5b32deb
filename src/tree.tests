fn leaf(count: Int) -> Tree { :branch(count, :empty, :empty) }

test "siblings fold when they and their parent reach the threshold, and not when they exceed it" {
  var tree: Tree = :branch(1, leaf(2), leaf(3))
  tree.compress(1, 5)
  expect tree == :branch(1, leaf(2), leaf(3))
  tree.compress(1, 6)
  expect tree == leaf(6)
}

test "a node is looked at again once its parent's count has moved up" {
  // The 2 survives beside the 3 at first, but then the 3 moves to the root.
  var tree: Tree = :branch(0, :branch(3, leaf(2), :empty), :empty)
  tree.compress(2, 4)
  expect tree == :branch(3, leaf(2), :empty)
}

test "a path that leads to no count is freed" {
  var tree = Tree.empty
  tree.insert(32, 12345, 1)
  expect tree == leaf(1)
}
