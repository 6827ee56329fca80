// Checks that the index grows about as fast as its graph does, on graphs that allow it. They have
// to be large for that to show, so the program has to be built.
import reachability { Index }
import ./narrow { Layout }

const seed_count = 200
const node_count = 20_000

// A series can be cut at three nodes and halved 14 times, while a core only has to be cut once. A
// missed bottleneck takes hundreds.
table most_entries_per_node(layout: Layout) -> Int {
  :series      => 42
  :around_core => 20
}

fn main() -> u8 {
  var failures = 0
  for layout in Layout.all {
    for seed in 0..seed_count { failures += Int(not has_short_labels(layout, seed)) }
  }

  u8(failures > 0)
}

fn has_short_labels(layout: Layout, seed: Int) -> Bool {
  graph = layout.graph(seed, node_count)
  per_node = Index.build(graph.node_count, graph.edges).entry_count() / graph.node_count
  is_short = per_node <= most_entries_per_node(layout)
  if not is_short {
    Console.print("{layout.name} {seed} has {per_node} entries a node")
  }

  is_short
}
