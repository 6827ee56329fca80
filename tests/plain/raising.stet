// Brings the labels of one direction up to date with a hub that has been made heavier.
import ./digraph { Node }
import ./ranking { Weight }
import ./spreading { entries_in, spread }
import /src/coverage { Label, accounts_for, extends, is_accounted_for, is_complete, is_sound }
import /src/walks { Rows, leads, leads_one_further, leads_to_itself, stays_inside }

// Every other hub is accounted for wherever it leads.
pub spec fn lack_only(labels: [Label], links: Rows, weights: [Weight], hub: Node) -> Bool {
  every other: Node {
    every node in 0..links.size {
      if other != hub and other < links.size and leads(links, other, node) {
        accounts_for(labels, links, weights, other, node)
      }
    }
  }
}

// Takes the hubs that it now outweighs out of its own label, and returns how many went.
pub fn drop_lighter(
  edit labels: [Label],
  links: Rows,
  was: ProofOnly<List<Weight>>,
  weights: [Weight],
  hub: Node,
) -> Size {
  proved require is_sound(labels, links) and is_complete(labels, links, was) and stays_inside(links)
  proved require hub < links.size == weights.size and was[hub] <= weights[hub]
  proved require every node, weight in weights { node == hub or weight == was[node] }
  claim is_sound(labels, links) and lack_only(labels, links, weights, hub)
  claim entries_in(labels) == entries_in(old labels) - result

  prove lack_only(labels, links, weights, hub) by {
    prove every other: Node {
      every node in 0..links.size {
        if other != hub and other < links.size and leads(links, other, node) {
          accounts_for(labels, links, weights, other, node)
        }
      }
    } by {
      is_accounted_for(labels, links, was, other, node)
    }
  }

  proof leads_to_itself(links, hub)
  size = labels[hub].size
  labels[hub] = labels[hub].filter(other => weights[other] >= weights[hub])
  size - labels[hub].size
}

// Spreads the hub from its own node, and on from every label that has it. `ahead` has some hubs
// that it leads to. Returns how many entries it added.
pub fn spread_further(
  edit labels: [Label],
  links: Rows,
  weights: [Weight],
  hub: Node,
  ahead: [Node],
  edit is_marked: [Bool],
) -> Size {
  proved require weights.size == links.size and is_marked.size == links.size and stays_inside(links)
  proved require is_sound(labels, links) and not is_marked.has(true)
  proved require hub < links.size and lack_only(labels, links, weights, hub)
  proved require every other in ahead { other < links.size and leads(links, hub, other) }
  claim is_sound(labels, links) and is_complete(labels, links, weights) and not is_marked.has(true)
  claim entries_in(labels) == entries_in(old labels) + result

  starts = starts_of(labels, links, hub)
  var added: Size = 0
  for at, start in starts {
    invariant extends(old labels, labels, links, weights)
    invariant every done in starts[..at] { accounts_for(labels, links, weights, hub, done) }

    added += spread(edit labels, links, weights, hub, start, ahead, edit is_marked)
  }

  prove every node, label in old labels {
    every other in label {
      every next in links[node] { accounts_for(labels, links, weights, other, next) }
    }
  } by {
    leads_one_further(links, other, node, next)
    prove starts.has(next) or accounts_for(old labels, links, weights, other, next)
  }

  prove every other: Node {
    if other < links.size { accounts_for(labels, links, weights, other, other) }
  } by {
    leads_to_itself(links, other)
  }

  added
}

// The hub's own node, and each that's one link on from a label that has it.
fn starts_of(labels: [Label], links: Rows, hub: Node) -> List<Node> {
  proved require is_sound(labels, links) and stays_inside(links) and hub < links.size
  claim result.has(hub)
    and every start in result { start < links.size and leads(links, hub, start) }
  claim every node, label in labels {
    if label.has(hub) {
      every next in links[node] { result.has(next) }
    }
  }

  var starts: List<Node> = [hub]
  for node, label in labels {
    if not label.has(hub) { continue }
    prove every next in links[node] { leads(links, hub, next) } by {
      leads_one_further(links, hub, node, next)
    }

    starts.extend(links[node])
  }

  starts
}
