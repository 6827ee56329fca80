import reachability { Index }
import ../bench/shapes { Shape }

// A poor choice of hubs gives the chain and the hourglass hundreds of entries for each node.
table most_entries_per_node(shape: Shape) -> Int {
  :chain          => 25
  :hourglass      => 15
  :tree           => 6
  :grid           => 40
  :lineage        => 30
  :random_acyclic => 8
  :random_loops   => 3
}

test "labels are short on every shape of graph" {
  shape = each(Shape.all)
  index = Index.build(4000, shape.edges(4000))
  expect index.entry_count() <= 4000 * most_entries_per_node(shape)
}

test "labels stay short when a graph is grown an edge at a time" {
  shape = each(Shape.all)
  edges = shape.edges(4000)

  // Just before its loops merge, that shape needs 4.8 entries a node even when freshly built.
  per_node = if shape is :random_loops { 5 } else { most_entries_per_node(shape) }
  var index = Index.build(0, [])
  for (from, to) in each(edges, edges.reversed()) {
    while index.node_count() <= max(from, to) { _ = index.add_node() }
    index.add_edge(from, to)
    expect index.entry_count() <= 2 * 4000 * per_node
  }
}

test "one edge that connects a million pairs doesn't take an entry for each" {
  // The bottleneck is two nodes that are added later, so their weights say nothing about it.
  var index = Index.build(4000, List.filled_by(2000, i => (2 * i, 2 * i + 1)))
  (inlet, outlet) = (index.add_node(), index.add_node())
  for i in 0..1000 {
    index.add_edge(2 * i + 1, inlet)
    index.add_edge(outlet, 2000 + 2 * i)
  }

  index.add_edge(inlet, outlet)
  expect index.reaches(0, 3999) and not index.reaches(0, 3)
  expect index.entry_count() <= 4 * 4002
}

// Adds 200 chains of 20 nodes from node 100 on. Half lead to node 0, and half start from `outlet`.
fn with_teams(take edges: List<(Int, Int)>, outlet: Int) -> Index {
  for team in 0..200 {
    first = 100 + 20 * team
    for node in first + 1..first + 20 { edges.push((node - 1, node)) }
    edges.push(if team % 2 == 0 { (first + 19, 0) } else { (outlet, first) })
  }

  Index.build(4100, edges)
}

test "labels are short around a bottleneck that has loops" {
  // Each of its steps also leads back to the one before, or to itself.
  back = each(1, 0)
  var edges = List<(Int, Int)>()
  for step in 1..30 { edges += [(step - 1, step), (step, step - back)] }
  expect with_teams(edges, 29).entry_count() <= 15 * 4100
}

test "labels are short around a bottleneck whose steps each have an input and an output" {
  var edges = List<(Int, Int)>()
  for step in 1..30 {
    edges += [(step - 1, step), (30 + step, step), (step, 60 + step)]
  }

  expect with_teams(edges, 29).entry_count() <= 15 * 4100
}

test "labels are short when each day's job adds to a running total" {
  // A job has nine inputs and nine reports. It may also read settings that are carried forward.
  has_settings = each(false, true)
  var edges = List<(Int, Int)>()
  for day in 0..1500 {
    (job, total, settings) = (21 * day + 9, 21 * day + 19, 21 * day + 20)
    for step in 1..=9 { edges += [(job - step, job), (job, job + step)] }
    edges.push((job, total))
    if has_settings { edges.push((settings, job)) }
    if day > 0 { edges += [(total - 21, total), (settings - 21, settings)] }
  }

  expect Index.build(21 * 1500, edges).entry_count() <= 15 * 21 * 1500
}
