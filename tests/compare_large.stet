// Compares the package with its plain version on the workloads and on every shape of graph. It has
// to be built, since the graphs are too large for a test. Its argument is their size, in percent.
import random
import ../bench/shapes { Shape }
import ../bench/workloads { Graph, Workload }
import ./comparison { Difference }

fn main() -> u8 {
  percent = (Env.args().first() else "100").to_float() else return 2
  var failures = 0
  for workload in Workload.all {
    failures += Int(differs(workload.name, workload.graph(percent)))
  }

  node_count = (2000.0 * percent).to_int() else return 2
  for shape in Shape.all {
    failures += Int(differs(shape.name, Graph { node_count, edges: shape.edges(node_count) }))
  }

  // At full size, this has more hubs than the sketches have tags.
  many = 10 * node_count
  failures += Int(differs("many hubs", Graph {
    node_count: many,
    edges: Shape.random_acyclic.edges(many),
  }))

  u8(failures)
}

fn differs(name: Str, take graph: Graph) -> Bool {
  var rng = random.new(4)
  rng.shuffle(edit graph.edges)
  built_count = graph.edges.size * 98 / 100
  comparison.compare(
    graph.node_count, graph.edges, built_count, graph.node_count,
  ) catch Difference(e) {
    Console.print("{name}: they differ in {e.what}")
    return true
  }

  Console.print("{name}: the same")
  false
}
