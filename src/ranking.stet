// Decides which nodes are preferred as hubs. Any weights give correct answers, but good ones give
// much shorter labels.
import parallel
import ./components { Components }
import ./digraph { Digraph }
import ./links { Links, Node, max_nodes }

pub const weight_limit = 1 << 44  // A weight has 12 bits for its worth, and 32 for the shuffle.

const lone_worth = 0.5  // That of a node with no edges.

// A heavier node is preferred. No two nodes have the same weight.
pub type Weight = Int where 0 <= it < weight_limit

type Exponent = u16 where it < 1 << 12

// The power of two of each node's worth, after any promotion. The rest of its weight comes from its
// number.
pub type Weights { exponents: List<u16>, pub readonly all: ProofOnly<List<Weight>> }
  claim @all.size == @exponents.size <= max_nodes and are_different(@all)
  claim every node, exponent in @exponents { @all[node] == weight_of(exponent, Node(node)) }

pub spec fn are_different(weights: [Weight]) -> Bool {
  every a, left in weights {
    every b, right in weights { a == b or left != right }
  }
}

spec fn weight_of(exponent: u16, node: Node) -> Int { exponent * (1 << 32) + scrambled(node) }

spec fn weights_of(exponents: [u16]) -> List<Weight> {
  require exponents.size <= max_nodes, every exponent in exponents { exponent < 1 << 12 }
  claim result.size == exponents.size
  claim every node, exponent in exponents { result[node] == weight_of(exponent, Node(node)) }
  claim are_different(result)

  range_list(0, exponents.size).map(node => Weight(weight_of(exponents[node], Node(node))))
}

// A hub with a nodes behind it and b ahead connects a * b pairs with a + b entries, so that ratio
// is its worth. The number of its edges is a poor guide, since a bottleneck may have only two.
pub inline fn worth_between(a: F64, b: F64) -> F64 { a * b / (a + b) }

pub fn Weights.of(graph: Digraph) -> Weights {
  claim result.all.size == graph.successors.rows.size

  upstream_first = Components.of(graph.predecessors)
  (ahead, behind) = parallel.both_complete(
    () => counts_ahead(graph.successors, graph.predecessors, upstream_first, is_reversed: true),
    () => counts_ahead(graph.predecessors, graph.successors, upstream_first, is_reversed: false),
  )

  // A loop needs only one hub, so its first node has all of its worth.
  var worths = List.filled(graph.node_count(), lone_worth)
  for component in 0..upstream_first.count() {
    worths[upstream_first.members(component)[0]] =
      worth_between(behind[component], ahead[component])
  }

  exponents = List.filled_by(graph.node_count(), node => exponent(Node(node), worths[node]))
  Weights { all: proof_only(weights_of(exponents)), exponents }
}

// The new node gets the weight that `of` gives one that has no edges.
pub fn Weights.add_node(edit self) {
  require @exponents.size < max_nodes
  claim @all.size == old @all.size + 1 and (old @all).is_prefix_of(@all)

  @exponents.push(exponent(Node(@exponents.size), lone_worth))
  @all = proof_only(weights_of(@exponents))
}

// What the node would weigh if it had this worth.
pub fn weight_for(node: Node, worth: F64) -> Weight {
  (Int(exponent(node, worth)) << 32) + scrambled(node)
}

// Gives the node that weight, unless it's heavier already.
pub fn Weights.raise(edit self, node: Node, worth: F64) {
  claim node < @all.size == old @all.size and @all[node] >= (old @all)[node]
  claim every other, weight in old @all { other == node or weight == @all[other] }

  @exponents[node] = max(@exponents[node], exponent(node, worth))
  @all = proof_only(weights_of(@exponents))
}

pub inline fn Weights.at(self, node: Node) -> Weight {
  claim node < @all.size and result == @all[node]

  (Int(@exponents[node]) << 32) + scrambled(node)
}

// Nodes with the same one are in the order of the shuffle.
pub fn Weights.worth_class(self, node: Node) -> Int { @exponents[node] }

// Only the worth's power of two counts, and the shuffle decides the rest. Along a chain, worth
// changes a little at each step, so exact values would put its nodes in order.
fn exponent(node: Node, worth: F64) -> Exponent { u16(worth.bits() >> 52) + promotion(node) }

// One node in 16 counts as worth at least twice as much, one in 64 four times, and so on. So where
// a long run of nodes is undervalued, a few of them still come early and cut it up. Otherwise every
// hub beside the run would be in the labels of all of it.
fn promotion(node: Node) -> u16 { u16(max(30 - scrambled(node).bit_width(), 0) / 2) }

// What a node passes back along each link to it. Both are 0 until its component has been counted.
type Passed { share: F64, least: F64 }

// Estimates how many nodes lie ahead of each component, counting its own. It takes the geometric
// mean of two counts, since each misses some bottlenecks.
// - A component's total is divided among the links to it, so one that can be bypassed gets less.
//   But each side input takes a part too, and after a few of them nothing is left.
// - A component leads to at least as many nodes as any that it links to. That's never diluted, but
//   is the same for a bottleneck as for each of the many nodes that feed it.
fn counts_ahead(
  links: Links,
  back_links: Links,
  components: Components,
  is_reversed: Bool,
) -> List<F64> {
  var counts = List.filled(components.count(), 0.0)
  var passed = List.filled(links.node_count(), Passed { share: 0.0, least: 0.0 })
  for done in 0..components.count() {
    component = if is_reversed { components.count() - 1 - done } else { done }
    members = components.members(component)
    var total = F64(members.size), most = 0.0, link_count = 0
    for member in members {
      link_count += back_links.row(member).size

      // How a sum rounds depends on its order, and a rebuild has to match a fresh build.
      row = links.row(member)
      reordered = if row.is_sorted() { List<Node>() } else { row.sorted() }
      in_order = if reordered.is_empty() { row } else { reordered[..] }
      for next in in_order {
        total += passed[next].share
        most = max(most, passed[next].least)
        link_count -= Int(passed[next].least == 0.0)  // A link within the component gets no share.
      }
    }

    least = max(total, most + F64(members.size))
    for member in members {
      passed[member] = Passed { share: total / F64(link_count), least }
    }

    counts[component] = (total * least).sqrt()
  }

  counts
}

// A fixed shuffle of the node numbers. If hubs were taken in order along a chain of n nodes, its
// labels would have n * n / 2 entries, and shuffled they have about 2 n ln n.
fn scrambled(node: Node) -> u32 {
  // Each step can be undone, so different nodes get different numbers.
  claim unscrambled(result) == node

  first = folded(node +% 0x9e37_79b9, 16)
  second = folded(first *% 0x85eb_ca6b, 13)
  prove first *% 0x85eb_ca6b *% 0xa5cb_9243 == first
  prove second *% 0xc2b2_ae35 *% 0x7ed1_b41d == second
  folded(second *% 0xc2b2_ae35, 16)
}

inline fn folded(bits: u32, shift: Int) -> u32 {
  require shift == 13 or shift == 16
  claim unfolded(result, shift) == bits by bits

  bits ^ (bits >> shift)
}

spec fn unfolded(bits: u32, shift: Int) -> u32 {
  if shift == 16 { bits ^ (bits >> 16) } else { bits ^ (bits >> 13) ^ (bits >> 26) }
}

spec fn unscrambled(bits: u32) -> u32 {
  second = unfolded(bits, 16) *% 0x7ed1_b41d
  first = unfolded(second, 13) *% 0xa5cb_9243
  unfolded(first, 16) -% 0x9e37_79b9
}
