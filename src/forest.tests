test "trees are numbered by their lowest nodes, and one that's passed over takes no number" {
  var forest = Forest.new(6)
  forest.join(5, 3)
  forest.join(4, 1)
  forest.join(3, 0)
  expect forest.number_trees(_ => true) == ([0, 1, 2, 0, 1, 0], 3)
  expect forest.number_trees(root => root != 1) == ([0, none, 1, 0, none, 0], 2)
  expect forest.root_of(5) == 0 and forest.root_of(4) == 1
}
