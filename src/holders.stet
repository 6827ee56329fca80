// Follows some hubs through the labels that hold them.
import ./budget { Budget }
import ./intersection { share_node }
import ./label_table { LabelTable }
import ./links { Links, Node }
import ./node_set { NodeSet }
import ./walks { is_link }

// They have each node that's one link on from this one, and that has any of the hubs.
pub spec fn have_next(
  found: [Node],
  links: Links,
  labels: LabelTable,
  hubs: [Node],
  node: Node,
) -> Bool {
  node < links.rows.size and every next: Node {
    if is_link(links.rows, node, next)
        and next < labels.labels.size
        and share_node(labels.labels[next], hubs) {
      found.has(next)
    }
  }
}

spec fn have_none(nodes: Set<Node>, labels: LabelTable, hubs: [Node]) -> Bool {
  every node in nodes {
    node < labels.labels.size and not share_node(labels.labels[node], hubs)
  }
}

// A label that's longer than this is only read once, since its node may have many links to it.
const longest_reread = 256

// Returns the starts, and the nodes that they lead to by way of labels that have any of the hubs,
// or none if the budget runs out.
pub fn search(
  links: Links,
  labels: LabelTable,
  starts: [Node],
  hubs: NodeSet,
  edit budget: Budget,
) -> NodeSet? {
  claim if result is some(found) {
    (every start in starts { found.nodes.has(start) })
      and every node in found.nodes { have_next(found.nodes, links, labels, hubs.nodes, node) }
  }

  var found = NodeSet.of(starts, links.node_count())
  var passed_over = Set<Node>(), done: Size = 0
  while done < found.nodes.size {
    invariant every at in 0..done {
      have_next(found.nodes, links, labels, hubs.nodes, found.nodes[at])
    }

    invariant have_none(passed_over, labels, hubs.nodes)

    row = links.row(found.nodes[done])
    for at, next in row {
      invariant every seen in row[..at] {
        if seen < labels.labels.size and share_node(labels.labels[seen], hubs.nodes) {
          found.nodes.has(seen)
        }
      }

      invariant have_none(passed_over, labels, hubs.nodes)

      if found.has(next) { continue }
      label = labels.label(next)
      is_long = label.size > longest_reread
      if is_long and passed_over.has(next) { continue }
      budget.spend(visits: 1, entries: label.size)
      if budget.is_spent() { return none }
      if label.any(hub => hubs.has(hub)) {
        found.add(next)
      } else if is_long {
        passed_over.add(next)
      }
    }

    done += 1
  }

  found
}
