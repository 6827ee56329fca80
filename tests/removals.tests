import reachability { Index, UnknownNode }
import ./model { all_labels, answers, closure }

test "an edge that was supplied twice goes in one removal, and can be added again" {
  var index = Index.build(4, [(0, 1), (1, 2), (2, 3), (1, 2)])
  expect index.remove_edge(0, 2) == :absent and index.edge_count() == 3
  expect index.remove_edge(1, 2) == :cut and index.edge_count() == 2
  expect index.reaches(0, 1) and index.reaches(2, 3)
  expect not index.reaches(0, 3) and index.path(0, 3) is none
  expect index.remove_edge(1, 2) == :absent
  expect index.add_edge(1, 2) and index.path(0, 3) == [0, 1, 2, 3]
}

test "a shortcut goes without a change to the labels, and counts once the other way is gone" {
  var index = Index.build(3, [(0, 1), (1, 2)])
  expect not index.add_edge(0, 2)
  before = all_labels(index)
  expect index.remove_edge(0, 2) == :still_connected
  expect all_labels(index) == before and index.path(0, 2) == [0, 1, 2]

  index.add_edge(0, 2)
  expect index.remove_edge(0, 1) == :cut
  expect not index.reaches(0, 1) and index.path(0, 2) == [0, 2]
}

test "a loop can be cut off, and then broken" {
  var index = Index.build(4, [(0, 1), (1, 2), (2, 0), (2, 3), (3, 3)])
  expect index.remove_edge(3, 3) == :still_connected and index.reaches(3, 3)
  expect index.remove_edge(2, 3) == :cut
  for node in 0..3 { expect not index.reaches(node, 3) }
  expect index.remove_edge(2, 0) == :cut
  expect index.reaches(0, 2) and not index.reaches(1, 0)
  expect answers(index)[2] == [false, false, true, false]
}

test "a list may be empty, or have absent and repeated edges" {
  var index = Index.build(4, [(0, 1), (0, 2), (1, 3), (2, 3), (0, 3)])
  before = all_labels(index)
  expect index.remove_edges([(0, 3), (3, 0), (0, 3)]) == 1 and all_labels(index) == before
  expect index.remove_edges([]) == 0
  expect index.remove_edges([(1, 3), (0, 2)]) == 2
  expect not index.reaches(0, 3) and index.edge_count() == 2
}

test "a disconnected node stays, and can be given edges again" {
  var index = Index.build(5, [(1, 2), (0, 2), (2, 4), (2, 3), (2, 2), (0, 4)])
  expect index.successors(2) == [2, 3, 4] and index.predecessors(2) == [0, 1, 2]
  expect index.disconnect(2) == 5
  expect index.successors(2).is_empty() and index.predecessors(2).is_empty()
  expect index.node_count() == 5 and index.edge_count() == 1
  expect answers(index) == closure(5, [(0, 4)])
  expect index.disconnect(2) == 0

  index.add_edge(3, 2)
  index.add_edge(2, 0)
  expect index.path(3, 4) == [3, 2, 0, 4]
}

test "a removal that names an unknown node is refused, and changes nothing" {
  var index = Index.build(3, [(0, 1), (1, 2)])
  before = all_labels(index)
  node = each(-1, 3, 7, 1 << 32)
  expect index.remove_edge(0, node) fails UnknownNode { node, node_count: 3 }
  expect index.remove_edge(node, 1) fails UnknownNode { node, node_count: 3 }
  expect index.remove_edges([(0, 1), (1, node)]) fails UnknownNode { node, node_count: 3 }
  expect index.remove_edges([(node, 1), (0, 1)]) fails UnknownNode { node, node_count: 3 }
  expect index.disconnect(node) fails UnknownNode { node, node_count: 3 }
  expect index.edge_count() == 2 and index.reaches(0, 2) and all_labels(index) == before
}

test "a ring can be cut twice, and rebuilt" {
  ring = List.filled_by(1000, node => (node, (node + 1) % 1000))
  var index = Index.build(1000, ring)
  expect index.remove_edge(499, 500) == :cut
  expect index.path(500, 499) == List.filled_by(1000, at => (500 + at) % 1000)
  for node in 0..1000 { expect index.reaches(499, node) == (node == 499) }

  expect index.disconnect(0) == 2
  expect index.reaches(500, 999) and index.reaches(1, 499) and not index.reaches(500, 1)

  index.rebuild()
  remaining = ring.filter(((from, to)) => from != 499 and from != 0 and to != 0)
  expect remaining.size == 997 and all_labels(index) == all_labels(Index.build(1000, remaining))
}

// A rebuild would drop the entries that became redundant as a separate loop was closed.
test "one of a popular node's many edges goes without a rebuild" {
  is_source = each(true, false)
  edges = List.filled_by(20_000, at => if is_source { (0, at + 1) } else { (at + 1, 0) })
  var index = Index.build(20_100, edges)
  for node in 20_001..20_100 { index.add_edge(node, 20_001 + (node - 20_000) % 99) }
  loop_labels = copy all_labels(index).outgoing[20_001..]

  for (from, to) in edges[..20] { expect index.remove_edge(from, to) == :cut }
  expect all_labels(index).outgoing[20_001..] == loop_labels
  index.rebuild()
  expect all_labels(index).outgoing[20_001..] != loop_labels
}

test "a copy and its original change apart" {
  var original = Index.build(4, [(0, 1), (1, 2)]), other = copy original
  expect other.remove_edge(1, 2) == :cut and other.add_node() == 4
  expect original.add_edge(2, 3)
  expect original.node_count() == 4 and original.edge_count() == 3
  expect original.path(0, 3) == [0, 1, 2, 3]
  expect other.node_count() == 5 and other.edge_count() == 1
  expect not other.reaches(0, 2) and not other.reaches(2, 3)
}

test "an index of no nodes can be rebuilt, lose no edges and gain a node" {
  var index = Index.build(0, [])
  index.rebuild()
  expect index.remove_edges([]) == 0 and index.entry_count() == 0
  expect index.disconnect(0) fails UnknownNode { node: 0, node_count: 0 }

  expect index.add_node() == 0
  expect index.node_count() == 1 and index.edge_count() == 0 and index.entry_count() == 2
  expect index.path(0, 0) == [0]
  expect index.disconnect(1) fails UnknownNode { node: 1, node_count: 1 }
}
