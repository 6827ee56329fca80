// Spreads one hub through the labels of one direction. Downstream, the links are the successors and
// a label has hubs that reach its node. Upstream, it's the same with every edge reversed.
import ./digraph { Links, Node }
import ./ranking { Weight }

// Hubs, in increasing order of their node numbers.
pub type Label = List<Node>

// Records that hub leads to start, and so to everything beyond it, wherever a heavier hub doesn't
// already account for that. `ahead` has some hubs that this one leads to. `is_marked` is scratch
// space, with a flag for each node. Returns how many entries it added.
pub fn spread(
  edit labels: [Label],
  links: Links,
  weights: [Weight],
  hub: Node,
  start: Node,
  ahead: [Node],
  edit is_marked: [Bool],
) -> Size {
  for other in ahead { is_marked[other] = weights[other] > weights[hub] }
  is_marked[hub] = true

  added = flood(edit labels, links, hub, start, is_marked)

  for other in ahead { is_marked[other] = false }
  is_marked[hub] = false
  added
}

// Follows links from start, and adds hub to each label on the way. It doesn't enter or go past a
// label that has a blocker. Hub is one itself, so a loop is only followed once.
fn flood(edit labels: [Label], links: Links, hub: Node, start: Node, is_blocker: [Bool]) -> Size {
  var pending: List<Node> = [start], added: Size = 0
  while pending.pop() is some(node) {
    if labels[node].any(other => is_blocker[other]) { continue }
    insert_in_order(edit labels[node], hub)
    added += 1
    pending.extend(links[node])
  }

  added
}

fn insert_in_order(edit label: Label, hub: Node) {
  label.insert(label.partition_point(other => other < hub), hub)
}
