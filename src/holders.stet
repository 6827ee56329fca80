// Follows some hubs through the labels that hold them.
import ./budget { Budget }
import ./label_table { LabelTable }
import ./links { Links, Node }
import ./node_set { NodeSet }

// Returns the starts, and the nodes that they lead to by way of labels that have any of the hubs,
// or none if the budget runs out.
pub fn search(
  links: Links,
  labels: LabelTable,
  starts: [Node],
  hubs: NodeSet,
  edit budget: Budget,
) -> NodeSet? {
  var found = NodeSet.of(starts, links.node_count())
  var done: Size = 0
  while done < found.nodes.size {
    for next in links.row(found.nodes[done]) {
      if found.has(next) { continue }
      label = labels.label(next)
      budget.spend(visits: 1, entries: label.size)
      if budget.is_spent() { return none }
      if label.any(hub => hubs.has(hub)) { found.add(next) }
    }

    done += 1
  }

  found
}
