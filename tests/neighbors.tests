import reachability { Index, UnknownNode }
import ./model { sample }

test "a node's direct edges are listed in order, without repeats" {
  var index = Index.build(5, [(1, 2), (2, 4), (2, 4), (0, 4)])
  for (from, to) in [(2, 3), (2, 2), (0, 2), (2, 3)] { index.add_edge(from, to) }
  expect index.successors(2) == [2, 3, 4] and index.predecessors(2) == [0, 1, 2]
  expect index.successors(4).is_empty() and index.predecessors(0).is_empty()
}

test "the lists have just the edges that were built or added" (seed: Int, split: u8) {
  graph = sample(seed)
  built = Int(split) % (graph.edges.size + 1)
  var index = Index.build(graph.node_count, graph.edges[..built])
  for (from, to) in graph.edges[built..] { index.add_edge(from, to) }

  nodes = List.filled_by(graph.node_count, node => node)
  for node in nodes {
    expect index.successors(node) == nodes.filter(to => graph.edges.has((node, to)))
    expect index.predecessors(node) == nodes.filter(from => graph.edges.has((from, node)))
  }
}

test "a node that doesn't exist has no lists" {
  node = each(-1, 3, 1 << 32)
  index = Index.build(3, [(0, 1), (1, 2)])
  expect index.successors(node) fails UnknownNode { node, node_count: 3 }
  expect index.predecessors(node) fails UnknownNode { node, node_count: 3 }
}
