fn rows(links: Links) -> List<List<Node>> {
  List.filled_by(links.node_count(), node => copy links.row(Node(node)))
}

test "an edge is kept once, and can be followed both ways" {
  graph = Digraph.of(4, [(0, 2), (1, 1), (0, 1), (2, 0), (0, 2)])
  expect rows(graph.successors) == [[1, 2], [1], [0], []]
  expect rows(graph.predecessors) == [[2], [0, 1], [0], []]
  expect graph.node_count() == 4 and graph.edge_count() == 4
}

test "a graph may have no nodes" {
  graph = Digraph.of(0, [])
  expect graph.node_count() == 0 and graph.edge_count() == 0
}

test "an added edge is kept once, whichever of its ends has more edges" {
  var graph = Digraph.of(3, [(0, 1), (0, 2), (1, 2)])
  graph.add_node()
  for (from, to) in [(0, 1), (1, 2), (3, 0), (3, 0)] { graph.add_edge(Node(from), Node(to)) }
  expect rows(graph.successors) == [[1, 2], [2], [], [0]]
  expect rows(graph.predecessors) == [[3], [0], [0, 1], []]
  expect graph.edge_count() == 4
}

test "rows keep their order when enough have grown for them to be packed again" {
  var graph = Digraph.of(100, List.filled_by(100, node => (node, 50)))
  for to in [70, 60] {
    for from in 0..100 { graph.add_edge(Node(from), Node(to)) }
  }

  expect rows(graph.successors).all(row => row == [50, 70, 60]) and graph.edge_count() == 300
}

test "removed edges go from both directions, and the others keep their order" {
  var graph = Digraph.of(4, [(0, 2), (0, 3), (1, 2), (2, 2)])
  graph.add_edge(0, 1)
  expect graph.remove_edges([(2, 2), (0, 2), (3, 0), (2, 2)]) == [(0, 2), (2, 2)]
  expect rows(graph.successors) == [[3, 1], [2], [], []]
  expect rows(graph.predecessors) == [[], [0], [1], [0]]
  expect graph.edge_count() == 3
}
