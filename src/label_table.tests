import random
import ./header { Slot }

test "labels keep their hubs as they grow, move and are packed" (seed: Int) {
  var rng = random.new(seed), expected: List<List<Node>> = [[0], [], [2]]
  var table = LabelTable.of(List.filled(3, Header {}), [Shard.empty()], [true, false, true])
  codes = List.filled(1000, Code { tag: 0, slot: 0, bit: 0 })
  for _ in 0..150 {
    if rng.chance(0.03) {
      table.add_node()
      expected.push([])
    }

    node = Node(rng.below(expected.size))
    drawn = List.filled_by(rng.between(1, 9), _ => Node(rng.below(1000)))
    new_hubs = Set.of(drawn).keys().filter(hub => not expected[node].has(hub)).sorted()
    table.insert(node, new_hubs, codes)
    expected[node] = (expected[node] + new_hubs).sorted()
  }

  for node, label in expected { expect table.label(Node(node)) == label }
  expect table.entry_count == expected.sum(label => label.size)
}

test "labels keep their other hubs as they shrink, grow again and are packed" (seed: Int) {
  var rng = random.new(seed), expected: List<List<Node>> = [[0], [], [2]]
  var table = LabelTable.of(List.filled(3, Header {}), [Shard.empty()], [true, false, true])
  codes = List.filled(40, Code { tag: 0, slot: 0, bit: 0 })
  for _ in 0..1000 {
    node = Node(rng.below(3))
    drawn = NodeSet.of(List.filled_by(rng.between(1, 150), _ => Node(rng.below(40))), 40)
    if rng.chance(0.5) {
      table.remove(node, drawn, codes)
      expected[node].retain(hub => not drawn.nodes.has(hub))
    } else {
      new_hubs = drawn.nodes.filter(hub => not expected[node].has(hub)).sorted()
      table.insert(node, new_hubs, codes)
      expected[node] = (expected[node] + new_hubs).sorted()
    }

    for other, label in expected { expect table.label(Node(other)) == label }
  }

  // The places that they left behind have been given back.
  expect table.entry_count == expected.sum(label => label.size) and table.hubs.size < 1000
}

test "a sketch keeps the tags of the hubs that stay, and no others" {
  codes = List.filled_by(4, hub => Code { tag: u16(hub + 1), slot: Slot(u8(hub / 2)), bit: 0 })
  var sketch = Header {}
  sketch.show_all([1, 3], codes)  // Hub 3 is never in the label.
  var table = LabelTable.of([sketch], [Shard.empty()], [true])
  table.insert(0, [1], codes)

  table.remove(0, NodeSet.of([], 4), codes)
  expect table.headers[0].tags[..2] == [2, 0]
  table.remove(0, NodeSet.of([1], 4), codes)
  expect table.headers[0].tags[..2] == [1, 0]
}
