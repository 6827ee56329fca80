import random

test "labels keep their hubs as they grow, move and are packed" (seed: Int) {
  var rng = random.new(seed), expected: List<List<Node>> = [[0], [], [2]]
  var table = LabelTable.of(List.filled(3, Header {}), [Shard.empty()], [true, false, true])
  codes = List.filled(1000, Code { tag: 0, slot: 0, bit: 0 })
  for _ in 0..150 {
    if rng.chance(0.03) {
      table.add_node()
      expected.push([])
    }

    node = Node(rng.below(expected.size))
    drawn = List.filled_by(rng.between(1, 9), _ => Node(rng.below(1000)))
    new_hubs = Set.of(drawn).keys().filter(hub => not expected[node].has(hub)).sorted()
    table.insert(node, new_hubs, codes)
    expected[node] = (expected[node] + new_hubs).sorted()
  }

  for node, label in expected { expect table.label(Node(node)) == label }
  expect table.entry_count == expected.sum(label => label.size)
}
