import reachability { EdgeChanges, Index, UnknownNode }
import ./model { all_labels, answers, closure }

test "one input replaces another, and a repeat counts once" {
  var index = Index.build(5, [(0, 3), (1, 3), (3, 4)])
  expect index.set_inputs(3, [2, 1, 2]) == EdgeChanges { added: 1, removed: 1 }
  expect index.predecessors(3) == [1, 2] and index.successors(3) == [4]
  expect index.edge_count() == 3
  expect answers(index)[0] == [true, false, false, false, false]
  expect index.path(2, 4) == [2, 3, 4]
}

test "an empty list leaves a node with no inputs" {
  var index = Index.build(4, [(0, 2), (1, 2), (2, 3), (0, 3)])
  expect index.set_inputs(2, []) == EdgeChanges { added: 0, removed: 2 }
  expect index.edge_count() == 2
  expect index.reaches(0, 3) and index.reaches(2, 3) and not index.reaches(1, 3)
}

test "a new node can be given inputs, and one that reaches it a longer way counts too" {
  var index = Index.build(3, [(0, 1), (1, 2)])
  expect index.add_node() == 3
  expect index.set_inputs(3, [2, 0]) == EdgeChanges { added: 2, removed: 0 }
  expect index.path(0, 3) == [0, 3] and index.path(1, 3) == [1, 2, 3]
  expect index.edge_count() == 4
}

test "an input may be the node itself, or downstream of it" {
  var index = Index.build(4, [(0, 1), (1, 2), (2, 3)])
  expect index.set_inputs(1, [3, 1]) == EdgeChanges { added: 2, removed: 1 }
  expect index.successors(1) == [1, 2] and index.predecessors(1) == [1, 3]
  expect index.path(3, 2) == [3, 1, 2]
  expect answers(index)[0] == [true, false, false, false]

  expect index.set_inputs(1, [0]) == EdgeChanges { added: 1, removed: 2 }
  expect index.reaches(0, 3) and answers(index)[3] == [false, false, false, true]
}

test "an unknown node or input is refused, and changes nothing" {
  var index = Index.build(3, [(0, 1), (1, 2)])
  before = all_labels(index)
  node = each(-1, 3, 1 << 32)
  expect index.set_inputs(node, [0]) fails UnknownNode { node, node_count: 3 }
  expect index.set_inputs(node, []) fails UnknownNode { node, node_count: 3 }
  expect index.set_inputs(0, [node]) fails UnknownNode { node, node_count: 3 }
  expect index.set_inputs(1, [2, node]) fails UnknownNode { node, node_count: 3 }

  // Of several, it names the node itself, or else the first in the list.
  expect index.set_inputs(node, [7]) fails UnknownNode { node, node_count: 3 }
  expect index.set_inputs(1, [2, node, -7, 7]) fails UnknownNode { node, node_count: 3 }

  expect index.edge_count() == 2 and all_labels(index) == before
  expect answers(index) == closure(3, [(0, 1), (1, 2)])
}

test "hundreds of inputs can come and go at once" {
  var index = Index.build(1001, List.filled_by(600, from => (from, 1000)))
  expect index.set_inputs(1000, List.filled_by(700, at => 999 - at))
    == EdgeChanges { added: 400, removed: 300 }
  expect index.edge_count() == 700
  for from in 0..1000 { expect index.reaches(from, 1000) == (from >= 300) }
}

// Removing first would cut the node off for a moment, and mending drops the redundant entries.
test "an input can be swapped for another on the same loop without a change to the labels" {
  var index = Index.build(21, List.filled_by(20, from => (from, from + 1)))
  index.add_edge(19, 0)
  before = all_labels(index)
  input = each(0..19)
  expect index.set_inputs(20, [input]) == EdgeChanges { added: 1, removed: 1 }
  expect all_labels(index) == before
}

// This runs out of time if the two lists are compared pair by pair.
test "a node can be given a great many inputs, and keep half of them" {
  var index = Index.build(600_001, List.filled_by(400_000, at => (at + 1, 0)))
  inputs = List.filled_by(400_000, at => 600_000 - at)
  expect index.set_inputs(0, inputs) == EdgeChanges { added: 200_000, removed: 200_000 }
  expect index.predecessors(0) == inputs.reversed()
  for from in 1..=600_000 { expect index.reaches(from, 0) == (from > 200_000) }
}
