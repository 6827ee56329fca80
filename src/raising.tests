import random
import /tests/model { closure, sample }
import ./ranking

test "any node can be made heavier, and no answer changes" (seed: Int) {
  given = sample(seed)
  graph = Digraph.of(given.node_count, given.edges)
  expected = closure(given.node_count, given.edges)
  var rng = random.new(seed), labels = Labels.of(graph)
  for _ in 0..10 {
    (node, worth) = (Node(rng.below(given.node_count)), F64(rng.between(1, 40)))
    weight = max(labels.weight(node), ranking.weight_for(node, worth))
    raise(edit labels, graph, node, worth)
    expect labels.weight(node) == weight
    for from, row in expected {
      expect row == List.filled_by(row.size, to => labels.share_hub(Node(from), Node(to)))
    }
  }
}
