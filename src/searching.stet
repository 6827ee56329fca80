// Finds the labels that each hub of a batch belongs in, in one direction. Downstream, the links are
// the successors and a label has hubs that reach its node. Upstream, every edge is reversed.
import ./intersection { intersect }
import ./links { Links, Node }
import ./shards { Shard, run_of }

// What a search reads.
pub data Direction {
  links: read Links,
  // Each node's place among all of them, heaviest first.
  ranks: [u32],
  // The labels of this direction and of the other, which have all the hubs of earlier batches.
  labels: [Shard],
  opposite: [Shard],
}

// The nodes that some hubs got to. Those of the hub at `at` are
// `nodes[bounds[at]..bounds[at + 1]]`, nearest first, so they begin with the hub itself.
pub data Finds {
  bounds: List<Size>,
  nodes: List<Node>,
  // For each of those, 128 at the hub itself, and half as much for each link from it, down to 1.
  nearness: List<u8>,
}

pub inline fn Finds.count(self, at: Size) -> Int { @bounds[at + 1] - @bounds[at] }

// Searches from each hub. A search doesn't enter a heavier node, or one whose label shows that a
// hub of an earlier batch lies between. It returns none if it finds more than `limit` nodes in all.
pub simd fn search(direction: Direction, hubs: [Node], limit: Int) -> Finds? {
  var bounds: List<Size> = [0], nodes = List<Node>(), nearness = List<u8>()
  var queue = List<Node>()
  var seen = List<u64>.filled(direction.ranks.size.ceil_div(64), 0)
  for hub in hubs {
    rank = direction.ranks[hub]
    ahead = run_of(direction.opposite, hub)
    queue.clear()
    queue.push(hub)

    var next = 0, level_end = 1, level_nearness: u8 = 128
    while next < queue.size {
      if next == level_end {
        (level_end, level_nearness) = (queue.size, max(level_nearness / 2, 1))
      }

      node = queue[next]
      next += 1
      if ahead.size > 0 and intersect(ahead, run_of(direction.labels, node)) { continue }

      nodes.push(node)
      nearness.push(level_nearness)
      for target in direction.links.row(node) {
        bit = u64(1) << (target % 64)
        if direction.ranks[target] > rank and seen[target / 64] & bit == 0 {
          seen[target / 64] |= bit
          queue.push(target)
        }
      }
    }

    if nodes.size > limit { return none }
    for node in queue { seen[node / 64] = 0 }
    bounds.push(nodes.size)
  }

  Finds { bounds, nodes, nearness }
}
