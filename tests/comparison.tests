import ../bench/shapes { Shape }
import ./model { sample }

test "the package matches its plain version on random graphs" (seed: Int, split: u8) {
  graph = sample(seed)
  compare(graph.node_count, graph.edges, Int(split) % (graph.edges.size + 1), 80)
}

test "the package matches its plain version on every shape of graph" {
  var rng = random.new(4), edges = each(Shape.all).edges(600)
  rng.shuffle(edit edges)
  compare(600, edges, edges.size * each(0, 90) / 100, 600)
}
