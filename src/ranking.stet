// Decides which nodes are preferred as hubs. Any weights give correct answers, but good ones give
// much shorter labels.
import parallel
import ./digraph { Digraph }
import ./links { Links, Node, max_nodes }

pub const weight_limit = 1 << 44  // A weight has 12 bits for its worth, and 32 for the shuffle.

// A heavier node is preferred. No two nodes have the same weight.
pub type Weight = Int where 0 <= it < weight_limit

// The power of two of each node's worth. The rest of its weight comes from its number.
pub type Weights { exponents: List<u16>, pub readonly all: ProofOnly<List<Weight>> }
  claim @all.size == @exponents.size <= max_nodes and are_different(@all)
  claim every node, exponent in @exponents { @all[node] == weight_of(exponent, Node(node)) }

pub spec fn are_different(weights: [Weight]) -> Bool {
  every a, left in weights {
    every b, right in weights { a == b or left != right }
  }
}

spec fn weight_of(exponent: u16, node: Node) -> Int { exponent * (1 << 32) + scrambled(node) }

spec fn weights_of(exponents: [u16]) -> List<Weight> {
  require exponents.size <= max_nodes, every exponent in exponents { exponent < 1 << 12 }
  claim result.size == exponents.size
  claim every node, exponent in exponents { result[node] == weight_of(exponent, Node(node)) }
  claim are_different(result)

  range_list(0, exponents.size).map(node => Weight(weight_of(exponents[node], Node(node))))
}

// A hub with a nodes behind it and b ahead connects a * b pairs with a + b entries, so that ratio
// is its worth. The number of its edges is a poor guide, since a bottleneck may have only two.
pub fn Weights.of(graph: Digraph) -> Weights {
  claim result.all.size == graph.successors.rows.size

  (ahead, behind) = parallel.both_complete(
    () => shares_ahead(graph.successors, graph.predecessors),
    () => shares_ahead(graph.predecessors, graph.successors),
  )

  exponents = List.filled_by(graph.node_count(), node => {
    exponent(ahead[node] * behind[node] / (ahead[node] + behind[node]))
  })

  Weights { all: proof_only(weights_of(exponents)), exponents }
}

// The new node gets the weight that `of` gives one that has no edges.
pub fn Weights.add_node(edit self) {
  require @exponents.size < max_nodes
  claim @all.size == old @all.size + 1 and (old @all).is_prefix_of(@all)

  @exponents.push(exponent(0.5))
  @all = proof_only(weights_of(@exponents))
}

pub inline fn Weights.at(self, node: Node) -> Weight {
  claim node < @all.size and result == @all[node]

  (Int(@exponents[node]) << 32) + scrambled(node)
}

// Nodes with the same one are in the order of the shuffle.
pub fn Weights.worth_class(self, node: Node) -> Int { @exponents[node] }

// Only the worth's power of two counts, and the shuffle decides the rest. Along a chain, worth
// changes a little at each step, so exact values would put its nodes in order.
fn exponent(worth: F64) -> u16 { u16(worth.bits() >> 52) }

// A node on the way down, with how many of its links have been followed, and what they brought.
type Visit { node: Node, followed: Size, total: F64 }

// Estimates how many nodes lie ahead of each node, counting itself. A node's total is divided among
// the nodes that link to it, so none is counted twice, and a node that can be bypassed gets less. A
// link that closes a loop brings nothing.
fn shares_ahead(links: Links, back_links: Links) -> List<F64> {
  // A node's share is negative until it's visited, and then 0 until its total is known.
  var totals = List.filled(links.node_count(), 0.0), shares = List.filled(links.node_count(), -1.0)

  // The order of the visits only matters on the way to a loop. Other nodes can be done as soon as
  // their links are, and if those go to higher numbers, one sweep does it much faster than a
  // search.
  for node in reverse 0..links.node_count() {
    var total = 1.0, lowest = 0.0
    for next in links.row(Node(node)) {
      total += shares[next]
      lowest = min(lowest, shares[next])
    }

    if lowest == 0.0 {
      (totals[node], shares[node]) = (total, total / F64(back_links.row(Node(node)).size))
    }
  }

  var trail = List<Visit>()
  for root in 0..links.node_count() {
    if shares[root] >= 0.0 { continue }
    var node = Node(root), followed: Size = 0, total = 1.0
    loop {
      row = links.row(node)
      if followed == 0 {
        shares[node] = 0.0
        for next in row.first_items(8) {
          links.prefetch_row(next)
          shares.prefetch(next)
        }
      }

      while followed < row.size and shares[row[followed]] >= 0.0 {
        total += shares[row[followed]]
        followed += 1
      }

      if followed < row.size {
        trail.push(Visit { node, followed: followed + 1, total })
        (node, followed, total) = (row[followed], 0, 1.0)
      } else {
        share = total / F64(back_links.row(node).size)
        (totals[node], shares[node]) = (total, share)
        visit = trail.pop() else break
        (node, followed, total) = (visit.node, visit.followed, visit.total + share)
      }
    }
  }

  totals
}

// A fixed shuffle of the node numbers. If hubs were taken in order along a chain of n nodes, its
// labels would have n * n / 2 entries, and shuffled they have about 2 n ln n.
fn scrambled(node: Node) -> u32 {
  // Each step can be undone, so different nodes get different numbers.
  claim unscrambled(result) == node

  first = folded(node +% 0x9e37_79b9, 16)
  second = folded(first *% 0x85eb_ca6b, 13)
  prove first *% 0x85eb_ca6b *% 0xa5cb_9243 == first
  prove second *% 0xc2b2_ae35 *% 0x7ed1_b41d == second
  folded(second *% 0xc2b2_ae35, 16)
}

inline fn folded(bits: u32, shift: Int) -> u32 {
  require shift == 13 or shift == 16
  claim unfolded(result, shift) == bits by bits

  bits ^ (bits >> shift)
}

spec fn unfolded(bits: u32, shift: Int) -> u32 {
  if shift == 16 { bits ^ (bits >> 16) } else { bits ^ (bits >> 13) ^ (bits >> 26) }
}

spec fn unscrambled(bits: u32) -> u32 {
  second = unfolded(bits, 16) *% 0x7ed1_b41d
  first = unfolded(second, 13) *% 0xa5cb_9243
  unfolded(first, 16) -% 0x9e37_79b9
}
