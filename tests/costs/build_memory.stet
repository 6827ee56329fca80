// Checks that a build takes little more memory than its edges and the finished index do.
//
// Usage: build_memory SEED
import reachability { Index }
import ./graphs { side_by_side }
import ./measuring { check_memory }
import ./mixtures

fn main() -> u8 {
  [seed] = Env.args().filter_map(word => word.to_int()) else return 2
  graph = side_by_side(mixtures.parts(seed))
  index = Index.build(graph.node_count, graph.edges)

  // These are the README's sizes, and 16 bytes for each edge in the list.
  size = 4 * index.entry_count() + 150 * index.node_count() + (8 + 16) * index.edge_count()
  check_memory("mixture {seed}", 3 * size)
  0
}
