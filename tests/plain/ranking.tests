test "components list each node once, even on a loop" {
  expect components(Digraph.of(5, [(0, 1), (1, 2), (2, 0), (1, 3), (4, 4)]).successors)
    == [[3], [0, 1, 2], [4]]
}
