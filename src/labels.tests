import random
import /tests/model { closure, sample }

fn Labels.all(self) -> List<List<Node>> {
  List.filled_by(@codes.size, node => copy @outgoing.label(Node(node)))
    + List.filled_by(@codes.size, node => copy @incoming.label(Node(node)))
}

test "a removal is right wherever its budget runs out" (seed: Int) {
  given = sample(seed)
  var rng = random.new(seed), graph = Digraph.of(given.node_count, given.edges)
  built = Labels.of(graph)
  before: ProofOnly<Digraph> = proof_only(graph)

  edges = given.edges.first_items(rng.between(1, 4))
  gone = graph.remove_edges(edges.map(((from, to)) => (Node(from), Node(to))))
  expected = closure(given.node_count, given.edges.filter(edge => not edges.has(edge)))
  is_cut = expected != closure(given.node_count, given.edges)
  for root in 0..60 {
    var labels = copy built, budget = Budget { steps: 8 * root * root }
    expect labels.lose_edges(before, graph, gone, edit budget) == is_cut
    expect is_cut or labels.all() == built.all()
    for from, row in expected {
      expect row == List.filled_by(row.size, to => labels.share_hub(Node(from), Node(to)))
    }
  }
}

test "a removal that would more than double the labels rebuilds them, whatever its budget" {
  // A ring has two entries a node, and a chain of this length has about ten.
  var graph = Digraph.of(200, List.filled_by(200, node => (node, (node + 1) % 200)))
  var labels = Labels.of(graph), budget = Budget { steps: Int.max_value() }
  before: ProofOnly<Digraph> = proof_only(graph)
  gone = graph.remove_edges([(99, 100)])
  expect labels.lose_edges(before, graph, gone, edit budget)
  expect labels.all() == Labels.of(graph).all() and labels.built_count == labels.entry_count()
}

test "any node can be made heavier, and no answer changes" (seed: Int) {
  given = sample(seed)
  graph = Digraph.of(given.node_count, given.edges)
  expected = closure(given.node_count, given.edges)
  var rng = random.new(seed), labels = Labels.of(graph)
  for _ in 0..10 {
    (node, worth) = (Node(rng.below(given.node_count)), F64(rng.between(1, 40)))
    weight = max(labels.weights.at(node), ranking.weight_for(node, worth))
    labels.raise(graph, node, worth)
    expect labels.weights.at(node) == weight
    for from, row in expected {
      expect row == List.filled_by(row.size, to => labels.share_hub(Node(from), Node(to)))
    }
  }
}
