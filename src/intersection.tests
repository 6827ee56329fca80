import random

// The padding is made of nodes that the other list might have.
fn padded(nodes: [Node], other: [Node]) -> List<Node> {
  nodes + List.filled_by(block_size, at => other.get(at) else 0)
}

test "two lists intersect just if they share a node, wherever it is" (seed: Int) {
  var rng = random.new(seed), left = List<Node>(), right = List<Node>()
  left_share = [0.02, 0.2, 0.5, 0.9][rng.below(4)]
  lowest = [0, (1 << 31) - 10, (1 << 32) - 700][rng.below(3)]
  for node in lowest..lowest + rng.below([12, 40, 701][rng.below(3)]) {
    if rng.chance(left_share) { left.push(Node(node)) } else { right.push(Node(node)) }
  }

  expect not intersect_lists(left, right)
  for node in left { expect intersect_lists(left, (right + [node]).sorted()) }
  for node in right { expect intersect_lists((left + [node]).sorted(), right) }
}

test "the node that's left out doesn't count as shared, in a short list or a long one" {
  evens = List.filled_by(each(3, 100), at => Node(2 * at))
  expect not share_other(evens, [1, 2, 3], 2) and not share_other([1, 2, 3], evens, 2)
  expect share_other(evens, [2, 3, 4], 2) and share_other([2, 3, 4], evens, 2)
}

fn intersect_lists(left: [Node], right: [Node]) -> Bool {
  (left_items, right_items) = (padded(left, right), padded(right, left))
  intersect(
    Run { items: left_items, size: left.size },
    Run { items: right_items, size: right.size },
  )
}
