import /tests/model { sample }

fn weights(graph: Digraph) -> List<Weight> {
  all = Weights.of(graph)
  List.filled_by(graph.node_count(), node => all.at(Node(node)))
}

test "a bottleneck outweighs nodes that have more edges" {
  // 0, 1 and 2 lead to 3, which leads through 4 to 5, and so to 6, 7 and 8. 9 has five successors.
  narrow = [(0, 3), (1, 3), (2, 3), (3, 4), (4, 5), (5, 6), (5, 7), (5, 8)]
  ranked = weights(Digraph.of(15, List.filled_by(5, i => (9, 10 + i)) + narrow))
  expect [0, 1, 2, 6, 7, 8, 9].all(other => ranked[4] > ranked[other])
}

// Each node gets the count of its component.
fn counts(graph: Digraph) -> List<F64> {
  components = Components.of(graph.successors)
  ahead = counts_ahead(graph.successors, graph.predecessors, components, is_reversed: false)
  var by_node = List.filled(graph.node_count(), 0.0)
  for component, count in ahead {
    for node in components.members(component) { by_node[node] = count }
  }

  by_node
}

test "a node's total is divided among the nodes that link to it" {
  diamond = Digraph.of(4, [(0, 1), (0, 2), (1, 3), (2, 3)])
  expect counts(diamond) == [4.0, (1.5 * 2.0).sqrt(), (1.5 * 2.0).sqrt(), 1.0]
}

test "a side input takes part of the total, but not of the least that lies ahead" {
  // Node 0 has a total of 1 + 6 / 2, and leads to at least 1 + 6 nodes.
  graph = Digraph.of(8, [(0, 2), (1, 2)] + List.filled_by(5, at => (2, 3 + at)))
  expect counts(graph)[0] == (4.0 * 7.0).sqrt()
}

test "a loop is counted as a whole, and passes all of that on" {
  graph = Digraph.of(6, [(0, 1), (1, 2), (2, 0), (1, 3), (4, 4), (4, 2), (5, 4)])
  expect counts(graph) == [4.0, 4.0, 4.0, 1.0, 5.0, 6.0]
}

test "the counts are the same to the last bit, whatever order the edges came in" (seed: Int) {
  given = sample(seed)
  var grown = Digraph.of(given.node_count, [])
  for (from, to) in given.edges { grown.add_edge(Node(from), Node(to)) }
  expect counts(grown) == counts(Digraph.of(given.node_count, given.edges))
}

test "about one node in 16 is promoted, and one in 64 further" {
  promotions = List.filled_by(64_000, node => promotion(Node(node)))
  expect 3800 < promotions.count(steps => steps >= 1) < 4200
  expect 900 < promotions.count(steps => steps >= 2) < 1100
}

test "nodes of equal worth have different weights" {
  expect Set.of(weights(Digraph.of(10_000, []))).size == 10_000
}

test "a new node weighs what one with no edges does" {
  var grown = Weights.of(Digraph.of(2, [(0, 1)]))
  grown.add_node()
  expect grown.at(2) == weights(Digraph.of(3, [(0, 1)]))[2]
}
