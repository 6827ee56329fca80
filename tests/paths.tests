import reachability { Index, UnknownNode }
import ../bench/shapes { Shape }
import ./model { numbered_graph, sample }
import ./session { Session }

test "a path lists its nodes, from one end to the other" {
  index = Index.build(5, [(0, 1), (1, 2), (2, 1), (2, 3), (0, 4)])
  expect index.path(0, 3) == [0, 1, 2, 3]
  expect index.path(1, 1) == [1]
  expect index.path(3, 0) is none
}

test "a path takes a shortcut that added nothing to the labels" {
  var index = Index.build(4, [(0, 1), (1, 2), (2, 3)])
  index.add_edge(0, 2)
  expect index.path(0, 3) == [0, 2, 3]
}

test "paths are real and shortest on every graph of four nodes" {
  for number in 0..1 << 12 { Session(4, numbered_graph(4, number)).check_all_ways() }
}

test "paths are real and shortest on random graphs, after additions" (seed: Int, split: u8) {
  graph = sample(seed)
  built = Int(split) % (graph.edges.size + 1)
  var session = Session(graph.node_count, graph.edges[..built])
  for (from, to) in graph.edges[built..] { session.add_edge(from, to) }
  session.check_all_ways()
}

test "a path is shortest when too many nodes lie between its ends to list them" {
  // There are 600 ways of four edges from 0 to 1, and one of three.
  var edges: List<(Int, Int)> = [(2, 3), (3, 1)]
  for way in 0..600 {
    first = 4 + 3 * way
    edges += [(0, first), (first, first + 1), (first + 1, first + 2), (first + 2, 1)]
  }

  expect Index.build(1804, edges).path(0, 1).map(path => path.size) == 5
  expect Index.build(1804, edges + [(0, 2)]).path(0, 1) == [0, 2, 3, 1]
}

test "a path can be far longer than a stack is deep" {
  index = Index.build(100_000, Shape.chain.edges(100_000))
  expect index.path(0, 99_999) == List.filled_by(100_000, node => node)
}

test "a path to or from an unknown node is refused" {
  node = each(-1, 2)
  index = Index.build(2, [])
  expect index.path(node, 0) fails UnknownNode { node, node_count: 2 }
  expect index.path(0, node) fails UnknownNode { node, node_count: 2 }
}
