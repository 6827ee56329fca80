// Checks that nodes with a great many edges don't slow down the removal of other edges.
import random
import reachability { Index, Removal }
import /bench/timing { time_of, time_to_build }
import /bench/workloads { Graph, Workload }
import ./graphs { mirrored, with_ends, with_monitor }
import ./measuring { Times, check, check_time }

fn main() {
  check_warehouse()
  for seed in 1..=12 { check_drawn(seed) }
}

fn check_warehouse() {
  plain = Workload.warehouse.graph(100.0)
  var rng = random.new(1)
  gone = rng.sample(plain.edges, 1000)
  var index = Index.build(plain.node_count, plain.edges)
  results = gone.map(((from, to)) => index.remove_edge(from, to))

  _ = removed_from("a start and an end", with_ends(plain), gone, results)
  monitored = removed_from("a monitor", with_monitor(plain, plain.node_count), gone, results)
  for node in 0..plain.node_count {
    check(monitored.reaches(node, plain.node_count), "every node reaches the monitor")
  }
}

// Removes the edges one at a time, which has to give these results and take under 30 builds.
fn removed_from(what: Str, graph: Graph, gone: [(Int, Int)], results: [Removal]) -> Index {
  var index = Index.build(0, [])
  check_time(what, 30, () => {
    unit = time_of(() => { index = Index.build(graph.node_count, graph.edges) })
    var taken = 0s
    for at, (from, to) in gone {
      if taken > unit * 30 { break }
      taken += time_of(() => check(index.remove_edge(from, to) == results[at], "the result"))
    }

    Times { taken, unit }
  })

  index
}

// With the busy nodes, each removal may take twice what it does without, and 3% of a build.
fn check_drawn(seed: Int) {
  var rng = random.new(seed)
  var plain = Workload.all[seed % 3].graph(F64(rng.between(10, 25)))
  if rng.chance(0.5) { plain = mirrored(plain) }
  busy = with_busy_nodes(plain, edit rng)
  gone = rng.sample(plain.edges, 100)
  check_time("drawn graph {seed}", 1, () => Times {
    taken: time_to_remove(busy, gone),
    unit: time_to_remove(plain, gone) * 2 + time_to_build(busy) * 3,
  })
}

// Adds a start and an end, or nodes that read or feed much of the graph, or both.
fn with_busy_nodes(take graph: Graph, edit rng: random.Rng) -> Graph {
  node_count = graph.node_count
  if rng.chance(0.5) { graph = with_ends(graph) }
  for _ in 0..rng.between(Int(graph.node_count == node_count), 2) {
    (share, is_reader) = ([1.0, 0.5, 0.1][rng.below(3)], rng.chance(0.5))

    // It may be the first of a few steps, which makes it a heavier hub.
    var links = List.filled_by(node_count, node => (node, graph.node_count))
    links.retain(_ => rng.chance(share))
    for _ in 0..rng.below(4) {
      links.push((graph.node_count, graph.node_count + 1))
      graph.node_count += 1
    }

    graph.node_count += 1
    graph.edges += links.map(((from, to)) => if is_reader { (from, to) } else { (to, from) })
  }

  graph
}

fn time_to_remove(graph: Graph, gone: [(Int, Int)]) -> Duration {
  var index = Index.build(graph.node_count, graph.edges)
  time_of(() => {
    for (from, to) in gone { index.remove_edge(from, to) }
  })
}
