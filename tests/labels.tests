import random
import reachability { EdgeChanges, Index, UnknownNode }
import ./model { AllLabels, all_labels, answers, closure, numbered_graph, sample }

// An entry is implied if the node and its hub also share some other hub.
fn expect_no_implied_entry(labels: AllLabels) {
  for node in 0..labels.outgoing.size {
    for hub in labels.outgoing[node] { expect labels.shared_hubs(node, hub) == [hub] }
    for hub in labels.incoming[node] { expect labels.shared_hubs(hub, node) == [hub] }
  }
}

test "no entry is implied by the others, on every graph of four nodes" {
  for number in 0..1 << 12 {
    expect_no_implied_entry(all_labels(Index.build(4, numbered_graph(4, number))))
  }
}

test "no entry is implied by the others, on random graphs" (seed: Int) {
  graph = sample(seed)
  expect_no_implied_entry(all_labels(Index.build(graph.node_count, graph.edges)))
}

test "a rebuild leaves no implied entry, and changes no answer" (seed: Int) {
  graph = sample(seed)
  var index = Index.build(graph.node_count, [])
  for (from, to) in graph.edges { index.add_edge(from, to) }
  index.rebuild()
  expect_no_implied_entry(all_labels(index))
  expect answers(index) == closure(graph.node_count, graph.edges)
  expect index.entry_count() == all_labels(index).counted()
}

// In this order, the sum behind one node's weight rounds to the other side of a power of two.
test "a rebuild gives the labels of a fresh build, whatever order the edges were added in" {
  edges = [(1, 3), (3, 4), (4, 8), (0, 2), (2, 5), (4, 6), (2, 4), (4, 7), (0, 5), (6, 7), (0, 3)]
  var index = Index.build(9, [])
  for (from, to) in edges { index.add_edge(from, to) }
  index.rebuild()
  expect all_labels(index) == all_labels(Index.build(9, edges))
}

// That isn't promised, but it's what keeps the labels short.
test "removals from a fresh build leave no implied entry" (seed: Int) {
  graph = sample(seed)
  var index = Index.build(graph.node_count, graph.edges)
  for (from, to) in graph.edges {
    index.remove_edge(from, to)
    expect_no_implied_entry(all_labels(index))
  }
}

test "a node's labels are in order, and list hubs that it reaches or that reach it" (seed: Int) {
  graph = sample(seed)
  labels = all_labels(Index.build(graph.node_count, graph.edges))
  leads = closure(graph.node_count, graph.edges)
  for node in 0..graph.node_count {
    expect labels.outgoing[node].is_sorted() and labels.incoming[node].is_sorted()
    expect labels.outgoing[node].all(hub => leads[node][hub])
    expect labels.incoming[node].all(hub => leads[hub][node])
  }
}

test "the reported size is what can be counted" (seed: Int) {
  graph = sample(seed)
  index = Index.build(graph.node_count, graph.edges)
  expect index.node_count() == graph.node_count
  expect index.edge_count() == Set.of(graph.edges).size
  expect index.entry_count() == all_labels(index).counted()
}

test "a loop needs only one hub" {
  index = Index.build(100, List.filled_by(100, node => (node, (node + 1) % 100)))
  expect index.entry_count() == 200
}

test "the order of the edges, and repeats, don't change the labels" (seed: Int) {
  graph = sample(seed)
  var rng = random.new(seed), shuffled = graph.edges + graph.edges
  rng.shuffle(edit shuffled)
  expect all_labels(Index.build(graph.node_count, shuffled))
    == all_labels(Index.build(graph.node_count, graph.edges))
}

test "a node that doesn't exist has no labels" {
  node = each(-1, 2)
  index = Index.build(2, [])
  expect index.hubs_reached_by(node) fails UnknownNode { node, node_count: 2 }
  expect index.hubs_reaching(node) fails UnknownNode { node, node_count: 2 }
}

fn grown_labels(node_count: Int, edges: [(Int, Int)]) -> AllLabels {
  var index = Index.build(node_count, edges[..edges.size / 2])
  for (from, to) in edges[edges.size / 2..] { index.add_edge(from, to) }
  all_labels(index)
}

test "the same additions in the same order give the same labels" (seed: Int) {
  graph = sample(seed)
  expect grown_labels(graph.node_count, graph.edges) == grown_labels(graph.node_count, graph.edges)
}

// This would notice labels that differ from one run, machine or compiler to the next.
test "a known input gives known labels" {
  labels = grown_labels(6, [(0, 2), (1, 2), (2, 3), (3, 4), (3, 5), (4, 3)])
  expect labels.outgoing == [[0, 2], [1, 2], [2], [3], [3, 4], [5]]
  expect labels.incoming == [[0], [1], [2], [2, 3], [2, 3, 4], [2, 3, 5]]
}

test "an edge from a node to itself comes and goes without a change to the labels" {
  var index = Index.build(3, [(0, 1), (2, 2)])
  before = all_labels(index)
  expect index.disconnect(2) == 1 and index.reaches(2, 2) and all_labels(index) == before
  expect not index.add_edge(2, 2) and all_labels(index) == before
  expect index.set_inputs(2, []) == EdgeChanges { added: 0, removed: 1 }
  expect all_labels(index) == before
}

test "a cut mends only the labels that it affects, and leaves redundant entries to a rebuild" {
  var index = Index.build(6, [(0, 2), (1, 2), (2, 3)])
  for (from, to) in [(3, 4), (3, 5), (4, 3)] { index.add_edge(from, to) }
  var expected = all_labels(index)
  expect index.entry_count() == 20 and expected.outgoing[1] == [1, 2]

  expected.outgoing[1] = [1]
  expect index.remove_edge(1, 2) == :cut
  expect index.entry_count() == 19 and all_labels(index) == expected
  index.rebuild()
  expect index.entry_count() == 16
}

test "additions may double the labels, and the next one rebuilds them" {
  edges = List.filled_by(40, at => if at < 20 { (at + 1, 0) } else { (0, at + 1) })
  var index = Index.build(41, edges[..20])
  expect index.entry_count() == 102
  for to in 21..=28 { index.add_edge(0, to) }
  expect index.entry_count() == 204

  index.add_edge(0, 29)
  expect index.entry_count() == 111
  expect all_labels(index) == all_labels(Index.build(41, edges[..29]))
  for to in 30..=40 { index.add_edge(0, to) }
  expect index.entry_count() == 122
}
