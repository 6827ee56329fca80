// Checks that nodes with a great many edges don't slow down the removal of other edges.
import random
import reachability { Index, Removal }
import /bench/workloads { Graph, Workload }
import ./graphs { with_ends, with_monitor }
import ./measuring { Times, check, check_time, time_of }

fn main() { check_warehouse() }

fn check_warehouse() {
  plain = Workload.warehouse.graph(100.0)
  var rng = random.new(1)
  gone = rng.sample(plain.edges, 1000)
  var index = Index.build(plain.node_count, plain.edges)
  results = gone.map(((from, to)) => index.remove_edge(from, to))

  _ = removed_from("a start and an end", with_ends(plain), gone, results)
  monitored = removed_from("a monitor", with_monitor(plain, plain.node_count), gone, results)
  for node in 0..plain.node_count {
    check(monitored.reaches(node, plain.node_count), "every node reaches the monitor")
  }
}

// Removes the edges one at a time, which has to give these results and take under 30 builds.
fn removed_from(what: Str, graph: Graph, gone: [(Int, Int)], results: [Removal]) -> Index {
  var index = Index.build(0, [])
  check_time(what, 30, () => {
    unit = time_of(() => { index = Index.build(graph.node_count, graph.edges) })
    var taken = 0s
    for at, (from, to) in gone {
      if taken > unit * 30 { break }
      taken += time_of(() => check(index.remove_edge(from, to) == results[at], "the result"))
    }

    Times { taken, unit }
  })

  index
}
