// Spreads one hub through the labels of one direction. Downstream, the links are the successors and
// a label has hubs that reach its node. Upstream, it's the same with every edge reversed.
import ./digraph { Node }
import ./ranking { Weight }
import /src/coverage { Label, accounts_for, extends, is_sound }
import /src/walks { Rows, is_increasing, leads, leads_one_further, stays_inside }

pub spec fn entries_in(labels: [Label]) -> Int { labels.sum(label => label.size) }

// Records that hub leads to start, and so to everything beyond it, wherever a heavier hub doesn't
// already account for that. `ahead` has some hubs that this one leads to. `is_marked` is scratch
// space, with a flag for each node. Returns how many entries it added.
pub fn spread(
  edit labels: [Label],
  links: Rows,
  weights: [Weight],
  hub: Node,
  start: Node,
  ahead: [Node],
  edit is_marked: [Bool],
) -> Size {
  proved require weights.size == links.size and is_marked.size == links.size and stays_inside(links)
  proved require is_sound(labels, links) and not is_marked.has(true)
  proved require hub < links.size and start < links.size and leads(links, hub, start)
  proved require every other in ahead { other < links.size and leads(links, hub, other) }
  claim is_sound(labels, links) and not is_marked.has(true)
  claim extends(old labels, labels, links, weights)
  claim accounts_for(labels, links, weights, hub, start)
  claim entries_in(labels) == entries_in(old labels) + result

  // Mark the hubs that make this one needless in a label: any heavier one ahead of it, and itself.
  for other in ahead { is_marked[other] = weights[other] > weights[hub] }
  is_marked[hub] = true

  added = flood(edit labels, links, hub, start, is_marked)

  // So a label that has a blocker has this hub, or a heavier one that lies between.
  prove every node, label in labels {
    if is_blocked(label, is_marked) { accounts_for(labels, links, weights, hub, node) }
  }

  for at, other in ahead {
    invariant every node in 0..links.size {
      if is_marked[node] {
        node == hub or any x in ahead[at..] { x == node }
      }
    }

    is_marked[other] = false
  }

  is_marked[hub] = false
  added
}

spec fn is_blocked(label: [Node], is_blocker: [Bool]) -> Bool {
  any other in label { other < is_blocker.size and is_blocker[other] }
}

// Follows links from start, and adds hub to each label on the way. It doesn't enter or go past a
// label that has a blocker. Hub is one itself, so a loop is only followed once.
fn flood(edit labels: [Label], links: Rows, hub: Node, start: Node, is_blocker: [Bool]) -> Size {
  proved require is_blocker.size == links.size and stays_inside(links) and is_sound(labels, links)
  proved require hub < links.size and start < links.size and leads(links, hub, start)
  proved require is_blocker[hub]
  claim is_sound(labels, links) and is_blocked(labels[start], is_blocker)
  claim has_flooded(old labels, labels, links, hub, is_blocker, [])
  claim entries_in(labels) == entries_in(old labels) + result

  var pending: List<Node> = [start], added: Size = 0
  while pending.pop() is some(node) {
    invariant is_sound(labels, links)
    invariant every next in pending { next < links.size and leads(links, hub, next) }
    invariant pending.has(start) or is_blocked(labels[start], is_blocker)
    invariant has_flooded(old labels, labels, links, hub, is_blocker, pending)
    invariant entries_in(labels) == entries_in(old labels) + added

    if labels[node].any(other => is_blocker[other]) { continue }
    insert_in_order(edit labels[node], hub)
    added += 1
    prove every next in links[node] { leads(links, hub, next) } by {
      leads_one_further(links, hub, node, next)
    }

    pending.extend(links[node])
  }

  added
}

// Labels have only gained hub, and each link from one that has is either blocked or still pending.
spec fn has_flooded(
  before: [Label],
  after: [Label],
  links: Rows,
  hub: Node,
  is_blocker: [Bool],
  pending: [Node],
) -> Bool {
  before.size == links.size
    and after.size == links.size
    and stays_inside(links)
    and (every node, label in before {
      every other in label { after[node].has(other) }
    })
    and every node, label in after {
      every other in label {
        before[node].has(other)
          or (other == hub and every next in links[node] {
            pending.has(next) or is_blocked(after[next], is_blocker)
          })
      }
    }
}

fn insert_in_order(edit label: Label, hub: Node) {
  proved require is_increasing(label) and not label.has(hub)
  claim is_increasing(label) and label.size == old label.size + 1
  claim every other: Node { label.has(other) == (other == hub or (old label).has(other)) }

  label.insert(label.partition_point(other => other < hub), hub)
}
