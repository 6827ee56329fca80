// Why the labels miss nothing. Each spread keeps a rule about single links, and it follows from
// that rule that two connected nodes share a hub. Nothing here is compiled.
import ./links { Node }
import ./ranking { Weight, weight_limit }
import ./walks {
  Rows, Steps, adds_link, are_opposite, is_increasing, is_link, is_part_of, leads, leads_back,
  leads_one_further, leads_through, leads_within, stays_inside, still_leads,
}

// Hubs, in increasing order of their node numbers.
pub type Label = List<Node>

// Each node has a label, and every hub in it does lead there.
pub spec fn is_sound(labels: [Label], links: Rows) -> Bool {
  labels.size == links.size
    and (every label in labels { is_increasing(label) })
    and every node, label in labels {
      every hub in label { hub < links.size and leads(links, hub, node) }
    }
}

pub proof fn stays_sound(labels: [Label], links: Rows, more: Rows) {
  require is_sound(labels, links), is_part_of(links, more)
  claim every node, label in labels {
    every hub in label { leads(more, hub, node) }
  } by {
    still_leads(links, more, hub, node)
  }
}

// A heavier hub lies between this one and the node, so the node's label can do without it.
pub spec fn is_outweighed(links: Rows, weights: [Weight], hub: Int, node: Int) -> Bool {
  opaque
  0 <= hub < weights.size and any other in 0..weights.size {
    weights[other] > weights[hub] and leads(links, hub, other) and leads(links, other, node)
  }
}

// The node's label has the hub, or can do without it.
pub spec fn accounts_for(
  labels: [Label],
  links: Rows,
  weights: [Weight],
  hub: Node,
  node: Int,
) -> Bool {
  (0 <= node < labels.size and labels[node].has(hub)) or is_outweighed(links, weights, hub, node)
}

// No entry was removed, and each new one is accounted for one link further on.
pub spec fn extends(before: [Label], after: [Label], links: Rows, weights: [Weight]) -> Bool {
  before.size == links.size
    and after.size == links.size
    and (every node, label in before {
      every hub in label { after[node].has(hub) }
    })
    and every node, label in after {
      every hub in label {
        before[node].has(hub)
          or every next in links[node] { accounts_for(after, links, weights, hub, next) }
      }
    }
}

pub proof fn extends_twice(
  first: [Label],
  second: [Label],
  third: [Label],
  links: Rows,
  weights: [Weight],
) {
  require extends(first, second, links, weights), extends(second, third, links, weights)
  claim extends(first, third, links, weights)
  claim every hub: Node {
    every node: Node {
      if accounts_for(second, links, weights, hub, node) {
        accounts_for(third, links, weights, hub, node)
      }
    }
  }
}

// Every hub is accounted for at its own node, and one link beyond each label that has it.
pub spec fn is_complete(labels: [Label], links: Rows, weights: [Weight]) -> Bool {
  labels.size == links.size
    and weights.size == links.size
    and (every hub: Node {
      if hub < links.size { accounts_for(labels, links, weights, hub, hub) }
    })
    and every node, label in labels {
      every hub in label {
        every next in links[node] { accounts_for(labels, links, weights, hub, next) }
      }
    }
}

// The same, except that the link from `from` to `to` may not have been crossed.
pub spec fn is_complete_but(
  labels: [Label],
  links: Rows,
  weights: [Weight],
  from: Node,
  to: Node,
) -> Bool {
  labels.size == links.size
    and weights.size == links.size
    and (every hub: Node {
      if hub < links.size { accounts_for(labels, links, weights, hub, hub) }
    })
    and every node, label in labels {
      every hub in label {
        every next in links[node] {
          (node == from and next == to) or accounts_for(labels, links, weights, hub, next)
        }
      }
    }
}

// A hub is accounted for at every node that it leads to.
pub proof fn is_accounted_for(
  labels: [Label],
  links: Rows,
  weights: [Weight],
  hub: Node,
  node: Int,
) {
  require is_complete(labels, links, weights), stays_inside(links)
  require hub < links.size, leads(links, hub, node)
  claim accounts_for(labels, links, weights, hub, node)

  prove every steps: Steps {
    if leads_within(links, hub, node, steps.count) {
      accounts_for(labels, links, weights, hub, node)
    }
  } by {
    is_accounted_for_within(labels, links, weights, hub, node, steps.count)
  }
}

proof fn is_accounted_for_within(
  labels: [Label],
  links: Rows,
  weights: [Weight],
  hub: Node,
  node: Int,
  steps: Int,
) {
  require is_complete(labels, links, weights), stays_inside(links)
  require hub < links.size, leads_within(links, hub, node, steps)
  claim accounts_for(labels, links, weights, hub, node)
  decreases steps

  if hub == node { return }
  prove every before in 0..links.size {
    if is_link(links, before, node) and leads_within(links, hub, before, steps - 1) {
      accounts_for(labels, links, weights, hub, node)
    }
  } by {
    is_accounted_for_within(labels, links, weights, hub, before, steps - 1)
    outweighed_one_further(links, weights, hub, before, node)
  }
}

pub proof fn outweighed_one_further(
  links: Rows,
  weights: [Weight],
  hub: Node,
  node: Int,
  next: Int,
) {
  require is_link(links, node, next)
  claim if is_outweighed(links, weights, hub, node) { is_outweighed(links, weights, hub, next) }

  prove every other in 0..weights.size {
    if leads(links, other, node) { leads(links, other, next) }
  } by {
    leads_one_further(links, other, node, next)
  }
}

// A hub that was outweighed still is, in a graph that has grown.
pub proof fn stays_outweighed(links: Rows, weights: [Weight], more: Rows, more_weights: [Weight]) {
  require is_part_of(links, more), weights.is_prefix_of(more_weights)
  claim every hub: Node {
    every node: Node {
      if is_outweighed(links, weights, hub, node) { is_outweighed(more, more_weights, hub, node) }
    }
  } by {
    prove every other in 0..weights.size {
      if leads(links, hub, other) and leads(links, other, node) {
        leads(more, hub, other) and leads(more, other, node)
      }
    } by {
      still_leads(links, more, hub, other)
      still_leads(links, more, other, node)  // So the same heavier hub is still between them.
    }
  }
}

pub spec fn lies_between(links: Rows, from: Int, node: Int, to: Int) -> Bool {
  leads(links, from, node) and leads(links, node, to)
}

pub spec fn is_heaviest_between(
  links: Rows,
  weights: [Weight],
  from: Int,
  hub: Int,
  to: Int,
) -> Bool {
  0 <= hub < weights.size
    and lies_between(links, from, hub, to)
    and every other in 0..weights.size {
      if lies_between(links, from, other, to) { weights[other] <= weights[hub] }
    }
}

// If any node lies between two others, some node is the heaviest that does.
pub proof fn heaviest_exists(links: Rows, weights: [Weight], from: Int, node: Int, to: Int) {
  require 0 <= node < weights.size, lies_between(links, from, node, to)
  claim any hub in 0..weights.size { is_heaviest_between(links, weights, from, hub, to) }
  decreases weight_limit - weights[node]

  if is_heaviest_between(links, weights, from, node, to) { return }
  prove every other in 0..weights.size {
    if lies_between(links, from, other, to) and weights[other] > weights[node] {
      any hub in 0..weights.size { is_heaviest_between(links, weights, from, hub, to) }
    }
  } by {
    heaviest_exists(links, weights, from, other, to)
  }
}

// Nothing can outweigh the heaviest node between two others, so the far one's label has it.
proof fn heaviest_is_listed(
  labels: [Label],
  links: Rows,
  weights: [Weight],
  from: Int,
  hub: Node,
  to: Node,
) {
  require is_complete(labels, links, weights), stays_inside(links), to < links.size
  require is_heaviest_between(links, weights, from, hub, to)
  claim labels[to].has(hub)

  is_accounted_for(labels, links, weights, hub, to)
  prove every other in 0..weights.size {
    if leads(links, hub, other) { leads(links, from, other) }
  } by {
    leads_through(links, from, hub, other)
  }
}

pub proof fn heaviest_both_ways(
  links: Rows,
  back_links: Rows,
  weights: [Weight],
  from: Int,
  hub: Int,
  to: Int,
) {
  require are_opposite(links, back_links), is_heaviest_between(links, weights, from, hub, to)
  claim is_heaviest_between(back_links, weights, to, hub, from)

  leads_back(links, back_links, from, hub)
  leads_back(links, back_links, hub, to)  // So the hub is still between them.

  // And no other node has come to be.
  prove every other in 0..weights.size {
    if lies_between(back_links, to, other, from) { lies_between(links, from, other, to) }
  }
}

// If one node leads to another, the heaviest node between them is in both their labels.
pub proof fn hub_is_shared(
  outgoing: [Label],
  incoming: [Label],
  links: Rows,
  back_links: Rows,
  weights: [Weight],
  from: Node,
  to: Node,
) {
  require are_opposite(links, back_links), links.size <= 1 << 32
  require is_complete(incoming, links, weights), is_complete(outgoing, back_links, weights)
  require from < links.size, to < links.size, leads(links, from, to)
  claim any hub in outgoing[from] { incoming[to].has(hub) }

  heaviest_exists(links, weights, from, from, to)
  prove every hub in 0..weights.size {
    if is_heaviest_between(links, weights, from, hub, to) {
      outgoing[from].has(Node(hub)) and incoming[to].has(Node(hub))
    }
  } by {
    heaviest_both_ways(links, back_links, weights, from, hub, to)
    heaviest_is_listed(incoming, links, weights, from, Node(hub), to)
    heaviest_is_listed(outgoing, back_links, weights, to, Node(hub), from)
  }
}

// A new link is the only one that complete labels may not have crossed.
pub proof fn lacks_only_new_link(
  labels: [Label],
  links: Rows,
  more: Rows,
  weights: [Weight],
  from: Node,
  to: Node,
) {
  require is_complete(labels, links, weights), adds_link(links, more, from, to)
  require stays_inside(links), stays_inside(more)
  claim is_complete_but(labels, more, weights, from, to)

  stays_outweighed(links, weights, more, weights)
  prove every node, label in labels {
    every hub in label {
      every next in more[node] {
        (node == from and next == to) or accounts_for(labels, more, weights, hub, next)
      }
    }
  } by {
    prove is_link(more, node, next)
  }
}

// Labels stay complete if a new link is only a shortcut.
pub proof fn shortcut_needs_nothing(
  labels: [Label],
  links: Rows,
  more: Rows,
  weights: [Weight],
  from: Node,
  to: Node,
) {
  require is_complete(labels, links, weights),
    is_sound(labels, links),
    adds_link(links, more, from, to)
  require stays_inside(links), stays_inside(more), from < links.size, leads(links, from, to)
  claim is_complete(labels, more, weights)

  prove every hub in labels[from] { accounts_for(labels, links, weights, hub, to) } by {
    leads_through(links, hub, from, to)
    is_accounted_for(labels, links, weights, hub, to)
  }

  stays_outweighed(links, weights, more, weights)
  lacks_only_new_link(labels, links, more, weights, from, to)
}

// Labels are complete again once every hub at a new link's start has been spread across it.
pub proof fn crossing_completes(
  before: [Label],
  after: [Label],
  links: Rows,
  weights: [Weight],
  from: Node,
  to: Node,
) {
  require is_complete_but(before, links, weights, from, to), extends(before, after, links, weights)
  require from < links.size,
    every hub in before[from] { accounts_for(after, links, weights, hub, to) }
  claim is_complete(after, links, weights)
}
