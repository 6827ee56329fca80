// Draws several unrelated graphs for one index: a large and sparse one, and some that have a busy
// node or many edges. A seed always gives the same ones.
import random
import /bench/shapes { Shape }
import /bench/workloads { Graph, Workload }
import ./graphs { chain, clique, full_layers, mirrored, rolling_days, store, unused }

pub fn parts(seed: Int) -> List<Graph> {
  var rng = random.new(seed)
  var all: List<Graph> = [sparse(edit rng), unused(rng.between(0, 20_000)), busy(edit rng)]
  if rng.chance(0.7) { all.push(dense(edit rng)) }
  rng.shuffle(edit all)
  all.map(part => if rng.chance(0.5) { mirrored(part) } else { part })
}

fn sparse(edit rng: random.Rng) -> Graph {
  node_count = rng.between(50_000, 300_000)
  match rng.below(5) {
    0 => Workload.warehouse.graph(F64(node_count) / 10_000.0)
    1 => Graph { node_count, edges: Shape.lineage.edges(node_count) }
    else => chain(node_count)
  }
}

// The store is usually on a loop, of two nodes or of more.
fn busy(edit rng: random.Rng) -> Graph {
  job_count = rng.between(200, 2000)
  var graph = store(job_count, rng.between(20_000, 100_000))
  (cleanup, middle) = (3 * job_count, 3 * job_count + 1)
  match rng.below(4) {
    0 => {}
    1 => graph.edges.push((middle, cleanup))
    2 => graph.edges.push((middle, rng.below(cleanup)))
    else => graph.edges.push((rng.between(middle, graph.node_count - 1), cleanup))
  }

  graph
}

fn dense(edit rng: random.Rng) -> Graph {
  match rng.below(3) {
    0 => clique(rng.between(800, 1500))
    1 => rolling_days(rng.between(2000, 5000), rng.between(200, 600))
    else => full_layers(rng.between(20, 60), rng.between(50, 120))
  }
}
