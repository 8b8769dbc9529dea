test "a place is one click deeper than the one that it was reached from" {
  var tree = Tree.new()
  for from in [0, 0, 2, 1, 3] { tree.add(Arrival { from, at: 0 }) }
  expect List.filled_by(6, place => tree.depth_of(place)) == [0, 1, 1, 2, 2, 3]
}
