// Some of a graph's nodes, with a bit for each, since a removal asks about many more than it adds.
import ./links { Node }

pub type NodeSet { pub readonly nodes: List<Node>, bits: List<u64> }
  claim every node: Node { is_set(@bits, node) == @nodes.has(node) }

spec fn is_set(bits: [u64], node: Node) -> Bool {
  node / 64 < bits.size and has_bit(bits[node / 64], node % 64)
}

pub fn NodeSet.of(nodes: [Node], node_count: Size) -> NodeSet {
  claim every node: Node { result.nodes.has(node) == nodes.has(node) }

  var set = NodeSet { nodes: [], bits: List.filled(node_count.ceil_div(64), 0) }
  for node in nodes { set.add(node) }
  set
}

pub inline fn NodeSet.has(self, node: Node) -> Bool {
  claim result == @nodes.has(node)

  (@bits[node / 64] >> (node % 64)) & 1 == 1
}

pub fn NodeSet.add(edit self, node: Node) {
  claim @nodes == if (old @nodes).has(node) { old @nodes } else { old @nodes + [node] }

  if @has(node) { return }
  @bits[node / 64] |= u64(1) << (node % 64)
  @nodes.push(node)
}
