// In one direction, how many links that created reachability each node has gained while it had
// many.
import ./links { Node }

pub type Gains { counts: Map<Node, Int> = Map() }

pub fn Gains.new() -> Gains { Gains {} }

// Counts one more for the node, and returns how many it has now gained.
pub fn Gains.add(edit self, node: Node) -> Int {
  edit count = @counts.get_or_insert(node, 0)
  count += 1
  count
}
