import ./digraph { Digraph }
import /tests/model { closure, sample }

test "components are the nodes that lead to each other, after those that they link to" (seed: Int) {
  graph = sample(seed)
  components = Components.of(Digraph.of(graph.node_count, graph.edges).successors)
  var numbers = List<Int?>.filled(graph.node_count, none)
  for component in 0..components.count() {
    members = components.members(component)
    expect not members.is_empty() and members.is_sorted()
    for node in members { expect replace(edit numbers[node], component) is none }
  }

  found = numbers.filter_map(number => number)
  expect found.size == graph.node_count
  leads = closure(graph.node_count, graph.edges)
  for a in 0..graph.node_count {
    for b in 0..graph.node_count {
      expect (found[a] == found[b]) == (leads[a][b] and leads[b][a])
      if leads[a][b] { expect found[a] >= found[b] }
    }
  }
}
