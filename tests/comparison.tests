import ../bench/shapes { Shape }
import ./model { sample }

test "the package matches its plain version on random graphs" (seed: Int, split: u8) {
  graph = sample(seed)
  compare(graph.node_count, graph.edges, Int(split) % (graph.edges.size + 1), 80)
}

test "the package matches its plain version on every shape of graph" {
  var rng = random.new(4), edges = each(Shape.all).edges(600)
  rng.shuffle(edit edges)
  compare(600, edges, edges.size * each(0, 90) / 100, 600)
}

test "the package matches its plain version when many hubs of a batch are on one loop" {
  // The second loop is shorter, so its nodes only become hubs after those of the first.
  var edges = List.filled_by(1800, node => (node, (node + 1) % 1800))
  edges += List.filled_by(400, at => (1800 + at, 1800 + (at + 1) % 400))
  compare(2200, edges, edges.size, 50)
}
