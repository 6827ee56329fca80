// Decides which nodes are preferred as hubs. Any weights give correct answers, but good ones give
// much shorter labels.
import ./digraph { Digraph, Node }
import ./walks { Links }

pub const weight_limit = 1 << 44  // A weight has 12 bits for its worth, and 32 for the shuffle.

// A heavier node is preferred. No two nodes have the same weight.
pub type Weight = Int where 0 <= it < weight_limit

// A hub with a nodes behind it and b ahead connects a * b pairs with a + b entries, so that ratio
// is its worth. The number of its edges is a poor guide, since a bottleneck may have only two.
pub fn weights(graph: Digraph) -> List<Weight> {
  claim result.size == graph.successors.size

  ahead = shares_ahead(graph.successors, graph.predecessors)
  behind = shares_ahead(graph.predecessors, graph.successors)
  List.filled_by(graph.node_count(), node => {
    weight(Node(node), ahead[node] * behind[node] / (ahead[node] + behind[node]))
  })
}

// The weight that `weights` gives a node that has no edges.
pub fn lone_weight(node: Node) -> Weight { weight(node, 0.5) }

// Only the worth's power of two counts, and the shuffle decides the rest. Along a chain, worth
// changes a little at each step, so exact values would put its nodes in order.
fn weight(node: Node, worth: F64) -> Weight {
  exponent = Int(worth.bits() >> 52)
  (exponent << 32) + scrambled(node)
}

// Estimates how many nodes lie ahead of each node, counting itself. A node's total is divided among
// the nodes that link to it, so none is counted twice, and a node that can be bypassed gets less. A
// link that closes a loop brings nothing.
fn shares_ahead(links: Links, back_links: Links) -> List<F64> {
  var totals = List.filled(links.size, 0.0)
  for node in postorder(links) {
    var total = 1.0
    for next in links[node] { total += totals[next] / F64(back_links[next].size) }
    totals[node] = total
  }

  totals
}

// Lists every node after those that it links to, as far as loops allow.
fn postorder(links: Links) -> List<Node> {
  var order = List<Node>(), is_seen = List.filled(links.size, false)

  // The nodes on the way down, each with the number of its links that have been followed.
  var trail = List<(Node, Size)>()
  for root in 0..links.size {
    if not replace(edit is_seen[root], true) { trail.push((Node(root), 0)) }
    while trail.pop() is some((node, followed)) {
      if links[node].get(followed) is some(next) {
        trail.push((node, followed + 1))
        if not replace(edit is_seen[next], true) { trail.push((next, 0)) }
      } else {
        order.push(node)
      }
    }
  }

  order
}

// A fixed shuffle of the node numbers. If hubs were taken in order along a chain of n nodes, its
// labels would have n * n / 2 entries, and shuffled they have about 2 n ln n.
fn scrambled(node: Node) -> u32 {
  // Each step can be undone, so different nodes get different numbers.
  var bits = node +% 0x9e37_79b9
  bits = (bits ^ (bits >> 16)) *% 0x85eb_ca6b
  bits = (bits ^ (bits >> 13)) *% 0xc2b2_ae35
  bits ^ (bits >> 16)
}
