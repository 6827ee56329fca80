import reachability { Index }
import ../bench/shapes { Shape }

// A poor choice of hubs gives the chain and the hourglass hundreds of entries for each node.
table most_entries_per_node(shape: Shape) -> Int {
  :chain          => 25
  :hourglass      => 15
  :tree           => 6
  :grid           => 40
  :lineage        => 30
  :random_acyclic => 8
  :random_loops   => 3
}

test "labels are short on every shape of graph" {
  shape = each(Shape.all)
  index = Index.build(4000, shape.edges(4000))
  expect index.entry_count() <= 4000 * most_entries_per_node(shape)
}

test "labels stay short when a graph is grown an edge at a time" {
  shape = each(Shape.all)
  edges = shape.edges(4000)

  // Just before its loops merge, that shape needs 4.8 entries a node even when freshly built.
  per_node = if shape is :random_loops { 5 } else { most_entries_per_node(shape) }
  var index = Index.build(0, [])
  for (from, to) in each(edges, edges.reversed()) {
    while index.node_count() <= max(from, to) { _ = index.add_node() }
    index.add_edge(from, to)
    expect index.entry_count() <= 2 * 4000 * per_node
  }
}

test "one edge that connects a million pairs doesn't take an entry for each" {
  // The bottleneck is two nodes that are added later, so their weights say nothing about it.
  var index = Index.build(4000, List.filled_by(2000, i => (2 * i, 2 * i + 1)))
  (inlet, outlet) = (index.add_node(), index.add_node())
  for i in 0..1000 {
    index.add_edge(2 * i + 1, inlet)
    index.add_edge(outlet, 2000 + 2 * i)
  }

  index.add_edge(inlet, outlet)
  expect index.reaches(0, 3999) and not index.reaches(0, 3)
  expect index.entry_count() <= 4 * 4002
}
