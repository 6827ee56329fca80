// Builds the labels. Hubs are spread through the graph heaviest first, and each stops wherever a
// heavier one already accounts for it.
import ./digraph { Digraph }
import ./label_table { LabelTable }
import ./links { Links, Node }
import ./ranking { Weights }

type Label = List<Node>

// Returns the outgoing labels and the incoming ones.
pub fn label_tables(graph: Digraph, weights: Weights) -> (LabelTable, LabelTable) {
  var outgoing = List.filled(graph.node_count(), Label())
  var incoming = List.filled(graph.node_count(), Label())
  var is_marked = List.filled(graph.node_count(), false)
  var hubs = List.filled_by(graph.node_count(), node => Node(node))
  hubs.sort_by_int(hub => -weights.at(hub))
  for hub in hubs {
    spread(edit incoming, graph.successors, weights, hub, outgoing[hub], edit is_marked)
    spread(edit outgoing, graph.predecessors, weights, hub, incoming[hub], edit is_marked)
  }

  (LabelTable.of(outgoing), LabelTable.of(incoming))
}

// Records that hub leads to everything beyond it, wherever a heavier hub doesn't
// already account for that. `ahead` has some hubs that this one leads to.
fn spread(
  edit labels: [Label],
  links: Links,
  weights: Weights,
  hub: Node,
  ahead: [Node],
  edit is_marked: [Bool],
) {
  // Mark the hubs that make this one needless in a label: any heavier one ahead of it, and itself.
  for other in ahead { is_marked[other] = weights.at(other) > weights.at(hub) }
  is_marked[hub] = true

  var pending: List<Node> = [hub]
  while pending.pop() is some(node) {
    edit label = labels[node]
    if label.any(other => is_marked[other]) { continue }
    label.insert(label.partition_point(other => other < hub), hub)
    pending.extend(links.row(node))
  }

  for other in ahead { is_marked[other] = false }
  is_marked[hub] = false
}
