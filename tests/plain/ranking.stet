// Decides which nodes are preferred as hubs. Any weights give correct answers, but good ones give
// much shorter labels.
import graph { Graph }
import ./digraph { Digraph, Node }
import /src/walks { Rows }

pub const weight_limit = 1 << 44  // A weight has 12 bits for its worth, and 32 for the shuffle.

// A heavier node is preferred. No two nodes have the same weight.
pub type Weight = Int where 0 <= it < weight_limit

// A hub with a nodes behind it and b ahead connects a * b pairs with a + b entries, so that ratio
// is its worth. The number of its edges is a poor guide, since a bottleneck may have only two.
pub fn weights(digraph: Digraph) -> List<Weight> {
  claim result.size == digraph.successors.size

  downstream_first = components(digraph.successors)
  ahead = counts_ahead(digraph.successors, digraph.predecessors, downstream_first)
  behind = counts_ahead(digraph.predecessors, digraph.successors, downstream_first.reversed())

  // A loop needs only one hub, so its first node has all of its worth.
  var all = List.filled_by(digraph.node_count(), node => lone_weight(Node(node)))
  for members in downstream_first {
    node = members[0]
    all[node] = weight(node, ahead[node] * behind[node] / (ahead[node] + behind[node]))
  }

  all
}

// The weight that a node has earned by gaining links, if it's time to look and it's a bottleneck.
// `gains` counts the links with new reachability that each node has gained once it had eight.
pub fn earned_weight(edit gains: [Int], links: Rows, back_links: Rows, node: Node) -> Weight? {
  if links[node].size < 8 { return none }
  gains[node] += 1
  var due = 4
  while due < gains[node] { due *= 4 }
  if gains[node] != due { return none }

  // It's expected to have four times its links, and that many are followed on its other side. Each
  // node there is divided among the links to it.
  ahead = 4 * links[node].size
  var pending = Deque<(Node, F64)>(), behind = 1.0, followed = 0
  pending.push_back((node, 1.0))
  while pending.pop_front() is some((later, share)) {
    for earlier in back_links[later] {
      if followed == ahead { break }
      followed += 1
      behind += share / F64(links[earlier].size)
      pending.push_back((earlier, share / F64(links[earlier].size)))
    }
  }

  if behind < 8.0 { return none }
  weight(node, behind * F64(ahead) / (behind + F64(ahead)))
}

// The weight of an end of a new edge, if the labels on both sides of that are unusually long. There
// are taken to be four times as many nodes as they list.
pub fn bridge_weight(node: Node, behind: Int, ahead: Int, entries_per_node: Int) -> Weight? {
  if [behind, ahead].any(size => size <= 8 * (entries_per_node + 8)) { return none }
  (a, b) = (F64(4 * behind), F64(4 * ahead))
  weight(node, a * b / (a + b))
}

// The weight that `weights` gives a node that has no edges.
pub fn lone_weight(node: Node) -> Weight { weight(node, 0.5) }

// Only the worth's power of two counts, and the shuffle decides the rest. Along a chain, worth
// changes a little at each step, so exact values would put its nodes in order.
fn weight(node: Node, worth: F64) -> Weight {
  var exponent = Int(worth.bits() >> 52)

  // One node in 16 counts as worth at least twice as much, one in 64 four times, and so on.
  for bits in 0..=28 by 2 {
    if scrambled(node) < 1 << bits { exponent += 1 }
  }

  (exponent << 32) + scrambled(node)
}

// Groups the nodes that all lead to each other. Each group comes after those that it links to.
fn components(links: Rows) -> List<List<Node>> {
  found = Graph.of_u32_lists(links).strongly_connected_components()
  List.filled_by(found.count, component => found.members(component).sorted())
}

// Estimates how many nodes lie ahead of each node, counting its own component. That's the geometric
// mean of a total, which a component divides among the links to it, and a least, which it doesn't.
fn counts_ahead(links: Rows, back_links: Rows, in_order: [List<Node>]) -> List<F64> {
  var totals = List.filled(links.size, 0.0), link_counts = List.filled(links.size, 0)
  var leasts = List.filled(links.size, 0.0)
  for members in in_order {
    inside = Set.of(members)
    ahead = members.flat_map(node => links[node].sorted().filter(next => not inside.has(next)))
    link_count = members.sum(node => back_links[node].count(before => not inside.has(before)))
    var total = F64(members.size)
    for next in ahead { total += totals[next] / F64(link_counts[next]) }
    var least = total
    for next in ahead { least = max(least, leasts[next] + F64(members.size)) }
    for node in members {
      (totals[node], link_counts[node], leasts[node]) = (total, link_count, least)
    }
  }

  List.filled_by(links.size, node => (totals[node] * leasts[node]).sqrt())
}

// A fixed shuffle of the node numbers. If hubs were taken in order along a chain of n nodes, its
// labels would have n * n / 2 entries, and shuffled they have about 2 n ln n.
fn scrambled(node: Node) -> u32 {
  // Each step can be undone, so different nodes get different numbers.
  var bits = node +% 0x9e37_79b9
  bits = (bits ^ (bits >> 16)) *% 0x85eb_ca6b
  bits = (bits ^ (bits >> 13)) *% 0xc2b2_ae35
  bits ^ (bits >> 16)
}
