// Checks that the size of the index, and the time to add its edges, grow about as fast as its graph
// does, on graphs that allow it. They have to be large, so the program has to be built.
import reachability { Index }
import ../bench/timing { time_of }
import ../bench/workloads { Graph }
import ./narrow { Layout }

const seed_count = 200
const node_count = 20_000

// A series can be cut at three nodes and halved 14 times, while a core only has to be cut once. A
// missed bottleneck takes hundreds.
table most_entries_per_node(layout: Layout) -> Int {
  :series      => 42
  :around_core => 20
}

// A series takes longer to add, as its labels are longer.
table timed_seed_count(layout: Layout) -> Int {
  :series      => 8
  :around_core => 80
}

fn main() -> u8 {
  var failures = 0
  for layout in Layout.all {
    for seed in 0..seed_count { failures += Int(not has_short_labels(layout, seed)) }

    for seed in 0..timed_seed_count(layout) { failures += Int(not grows_steadily(layout, seed)) }
  }

  u8(failures > 0)
}

fn has_short_labels(layout: Layout, seed: Int) -> Bool {
  graph = layout.graph(seed, node_count)
  per_node = Index.build(graph.node_count, graph.edges).entry_count() / graph.node_count
  is_short = per_node <= most_entries_per_node(layout)
  if not is_short {
    Console.print("{layout.name} {seed} has {per_node} entries a node")
  }

  is_short
}

// One large graph takes up to three times as long to add as 32 small ones, or about 20 times if
// each edge costs as much as those before it. A busy machine can slow any one run, so it gets
// three.
fn grows_steadily(layout: Layout, seed: Int) -> Bool {
  (small, large) = (layout.graph(seed, 2000), layout.graph(seed, 32 * 2000))
  for _ in 0..3 {
    if time_to_add(large, times: 1) <= time_to_add(small, times: 32) * 8 { return true }
  }

  Console.print("{layout.name} {seed} gets much slower to add to as it grows")
  false
}

fn time_to_add(graph: Graph, times: Int) -> Duration {
  time_of(() => {
    for _ in 0..times {
      var index = Index.build(0, [])
      for _ in 0..graph.node_count { _ = index.add_node() }
      for (from, to) in graph.edges { index.add_edge(from, to) }
    }
  })
}
