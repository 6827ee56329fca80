test "postorder lists each node once, even on a loop" {
  expect postorder(Digraph.of(5, [(0, 1), (1, 2), (2, 0), (1, 3), (4, 4)]).successors)
    == [2, 3, 1, 0, 4]
}
