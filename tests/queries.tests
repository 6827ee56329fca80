import reachability { Index, InvalidNodeCount, UnknownNode, max_nodes }
import ./model { answers, closure, numbered_graph, sample }

test "a node reaches itself and what's downstream, and nothing else" {
  index = Index.build(4, [(0, 1), (1, 2)])
  expect index.reaches(0, 2) and index.reaches(3, 3)
  expect not index.reaches(2, 0) and not index.reaches(0, 3)
}

test "the nodes of a loop all reach each other" {
  index = Index.build(5, [(0, 1), (1, 2), (2, 3), (3, 1), (3, 3), (2, 4)])
  expect index.reaches(3, 2) and index.reaches(2, 1) and index.reaches(3, 4)
  expect not index.reaches(1, 0) and not index.reaches(4, 3)
}

test "answers agree with a plain search on every graph of four nodes" {
  for number in 0..1 << 12 {
    edges = numbered_graph(4, number)
    expect answers(Index.build(4, edges)) == closure(4, edges)
  }
}

test "answers agree with a plain search on random graphs" (seed: Int) {
  graph = sample(seed)
  index = Index.build(graph.node_count, graph.edges)
  expect answers(index) == closure(graph.node_count, graph.edges)
}

test "a node that doesn't exist is refused" {
  node = each(-1, 3, 1 << 32, Int.min_value(), Int.max_value())
  expect Index.build(3, [(0, 1), (node, 1)]) fails UnknownNode { node, node_count: 3 }
  expect Index.build(3, [(0, 1), (1, node)]) fails UnknownNode { node, node_count: 3 }

  index = Index.build(3, [(0, 1)])
  unknown = UnknownNode { node, node_count: 3 }
  expect index.reaches(node, 0) fails unknown
  expect index.reaches(0, node) fails unknown
  expect index.reaches(node, node) fails unknown
}

test "a graph can be empty, but can't have an impossible number of nodes" {
  expect Index.build(0, []).reaches(0, 0) fails UnknownNode { node: 0, node_count: 0 }
  expect Index.build(-1, []) fails InvalidNodeCount { node_count: -1 }
  expect Index.build(max_nodes + 1, []) fails InvalidNodeCount { node_count: 4_294_967_297 }
}

expect "{UnknownNode { node: 7, node_count: 3 }}" == "there is no node 7 in a graph of 3 nodes"

expect "{InvalidNodeCount { node_count: -1 }}"
  == "a graph can have 0 to 4294967296 nodes, but not -1"

test "a refusal names the first number that's wrong" {
  edges = [(0, 1), (1, 9), (8, 0)]
  expect Index.build(-1, [(5, 6)]) fails InvalidNodeCount { node_count: -1 }
  expect Index.build(3, edges) fails UnknownNode { node: 9, node_count: 3 }

  var index = Index.build(3, [(0, 1)])
  expect index.remove_edges(edges) fails UnknownNode { node: 9, node_count: 3 }
  expect index.successors(0) == [1]

  unknown = UnknownNode { node: 7, node_count: 3 }
  expect index.reaches(7, 5) fails unknown
  expect index.path(7, 5) fails unknown
  expect index.add_edge(7, 5) fails unknown
  expect index.remove_edge(7, 5) fails unknown
}
