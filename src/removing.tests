import random
import /tests/model { closure, sample }

fn lists(labels: Labels) -> List<List<Node>> {
  List.filled_by(labels.outgoing.headers.size, node => copy labels.outgoing.label(Node(node)))
    + List.filled_by(labels.outgoing.headers.size, node => copy labels.incoming.label(Node(node)))
}

test "a removal is right wherever its budget runs out" (seed: Int) {
  given = sample(seed)
  var rng = random.new(seed), graph = Digraph.of(given.node_count, given.edges)
  built = Labels.of(graph)
  before: ProofOnly<Digraph> = proof_only(graph)

  edges = given.edges.first_items(rng.between(1, 4))
  gone = graph.remove_edges(edges.map(((from, to)) => (Node(from), Node(to))))
  expected = closure(given.node_count, given.edges.filter(edge => not edges.has(edge)))
  is_cut = expected != closure(given.node_count, given.edges)
  for root in 0..60 {
    var labels = copy built, budget = Budget { steps: 8 * root * root }
    expect lose_edges(edit labels, before, graph, gone, edit budget) == is_cut
    expect is_cut or lists(labels) == lists(built)
    for from, row in expected {
      expect row == List.filled_by(row.size, to => labels.share_hub(Node(from), Node(to)))
    }
  }
}

test "a removal that would more than double the labels rebuilds them, whatever its budget" {
  // A ring has two entries a node, and a chain of this length has about ten.
  var graph = Digraph.of(200, List.filled_by(200, node => (node, (node + 1) % 200)))
  var labels = Labels.of(graph), budget = Budget { steps: Int.max_value() }
  before: ProofOnly<Digraph> = proof_only(graph)
  gone = graph.remove_edges([(99, 100)])
  expect lose_edges(edit labels, before, graph, gone, edit budget)
  expect lists(labels) == lists(Labels.of(graph)) and labels.built_count == labels.entry_count()
}
