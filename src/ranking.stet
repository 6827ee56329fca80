// Decides which nodes are preferred as hubs. Any weights give correct answers, but good ones give
// much shorter labels.
import ./digraph { Digraph, Node }

// A heavier node is preferred. No two nodes have the same weight.
pub type Weight = Int

pub fn weights(graph: Digraph) -> List<Weight> {
  List.filled_by(graph.node_count(), node => Weight(scrambled(Node(node))))
}

// A fixed shuffle of the node numbers. If hubs were taken in order along a chain of n nodes, its
// labels would have n * n / 2 entries, and shuffled they have about 2 n ln n.
fn scrambled(node: Node) -> u32 {
  // Each step can be undone, so different nodes get different numbers.
  var bits = node +% 0x9e37_79b9
  bits = (bits ^ (bits >> 16)) *% 0x85eb_ca6b
  bits = (bits ^ (bits >> 13)) *% 0xc2b2_ae35
  bits ^ (bits >> 16)
}
