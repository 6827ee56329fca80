import reachability { Index, UnknownNode }
import ./model { all_labels, answers, bottlenecks, closure, numbered_graph, sample }
import ./session { Session, expect_no_new_implied_entry }

test "an added edge connects what's behind it to what's ahead" {
  var index = Index.build(4, [(0, 1), (2, 3)])
  expect index.add_edge(1, 2)
  expect index.reaches(0, 3) and not index.reaches(3, 0)
  expect index.add_edge(3, 0)
  expect index.reaches(2, 1)
}

test "a shortcut, a repeat or an edge to itself adds no entries" {
  var index = Index.build(3, [(0, 1), (1, 2)])
  before = all_labels(index)
  expect not index.add_edge(0, 2) and not index.add_edge(0, 1) and not index.add_edge(1, 1)
  expect all_labels(index) == before
  expect index.edge_count() == 4
}

test "any edge can be added to any graph of four nodes" {
  (from, to) = (each(0..4), each(0..4))
  for number in 0..1 << 12 {
    var session = Session(4, numbered_graph(4, number))
    session.add_edge(from, to)
  }
}

test "a random graph can be built in part, and the rest added" (seed: Int, split: u8) {
  graph = sample(seed)
  built = Int(split) % (graph.edges.size + 1)
  var session = Session(graph.node_count, graph.edges[..built])
  for (from, to) in graph.edges[built..] { session.add_edge(from, to) }
}

test "a random graph can be grown from nothing" (seed: Int) {
  var session = Session(0, [])
  for (from, to) in sample(seed).edges {
    while session.index.node_count() <= max(from, to) { session.add_node() }
    session.add_edge(from, to)
  }
}

test "edges can be added around bottlenecks" (seed: Int) {
  graph = bottlenecks(seed, 20)
  var session = Session(graph.node_count, [])
  for (from, to) in graph.edges { session.add_edge(from, to) }
}

// Node 0 becomes a bottleneck as it gains the edge to node 1, which is a larger one, and which has
// the same readers. Those can do without node 0 however heavy that gets, short of outweighing 1.
test "a node isn't made heavier by an edge that would imply its new entries" {
  var edges = List.filled_by(100, at => (100 + at, 0))
  for at in 0..2000 { edges += [(200 + at, 1), (1, 2200 + at)] }
  var index = Index.build(4200, edges)
  for reader in 2200..2211 { index.add_edge(0, reader) }
  before = all_labels(index)
  expect index.add_edge(0, 1)
  expect_no_new_implied_entry(before, all_labels(index))
}

test "a new node reaches only itself" {
  var index = Index.build(2, [(0, 1)])
  expect index.add_node() == 2
  expect answers(index) == closure(3, [(0, 1)])
  expect index.entry_count() == all_labels(index).counted()
}

test "an edge with an unknown end is refused, and changes nothing" {
  var index = Index.build(3, [(0, 1)])
  before = all_labels(index)
  node = each(-1, 3, 1 << 32)
  expect index.add_edge(node, 2) fails UnknownNode { node, node_count: 3 }
  expect index.add_edge(2, node) fails UnknownNode { node, node_count: 3 }
  expect all_labels(index) == before and index.edge_count() == 1
}

// This runs out of time if each edge costs as much as all those before it.
test "one node can be given a great many edges, one at a time" {
  is_source = each(true, false)
  var index = Index.build(1, [])
  for _ in 0..300_000 {
    node = index.add_node()
    expect if is_source { index.add_edge(0, node) } else { index.add_edge(node, 0) }
  }

  expect index.reaches(0, 300_000) == is_source and index.reaches(300_000, 0) != is_source
}
