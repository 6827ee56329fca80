// What node 0 is said to be worth as it gains each of 100 successors, at those where it's said.
fn worths(node_count: Int, edges: [(Int, Int)]) -> List<(Int, F64)> {
  var graph = Digraph.of(node_count + 100, edges), gains = Gains.new(), said = List<(Int, F64)>()
  for count in 0..100 {
    if appraise_if_due(edit gains, 0, Direction.downstream(graph)) is some(worth) {
      said.push((count, worth))
    }

    graph.add_edge(0, Node(node_count + count))
  }

  said
}

test "a node with many inputs is worth more and more as it gains readers" {
  said = worths(1001, List.filled_by(1000, at => (at + 1, 0)))
  expect said.map(time => time.0) == [11, 23, 71]
  expect said.all(((count, worth)) => F64(count) < worth < F64(4 * count))
}

test "a node isn't a bottleneck if it has few inputs, or they mostly go around it" {
  expect worths(4, [(1, 0), (2, 0), (3, 0)]).is_empty()

  // Each of its 50 inputs feeds 19 other nodes too.
  expect worths(70, List.filled_by(1000, at => (20 + at / 20, at % 20))).is_empty()
}

test "an edge is a bridge only if both labels are long" {
  expect worth_of_bridge(1000, 1000, 10) == 2000.0
  expect worth_of_bridge(1000, 30, 10) is none and worth_of_bridge(1000, 1000, 500) is none
}
