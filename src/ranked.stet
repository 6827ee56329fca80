// Which hubs belong in which labels. That depends only on the graph and its weights, and not on how
// the labels are found. Nothing here is compiled.
import ./coverage {
  Label, accounts_for, heaviest_both_ways, heaviest_exists, is_complete, is_heaviest_between,
  is_outweighed, lies_between,
}
import ./digraph { Digraph }
import ./links { Node, max_nodes }
import ./ranking { Weight, Weights, are_different }
import ./walks {
  Rows, Steps, are_opposite, is_increasing, is_link, is_part_of, leads, leads_back,
  leads_one_further, leads_through, leads_within,
}

// A graph that's followed in one direction, with its weights. Downstream, the links are the
// successors and a label has hubs that reach its node. Upstream, every edge is reversed.
pub spec data Ranked {
  links: List<List<Node>>,
  back_links: List<List<Node>>,
  weights: List<Weight>,
}

pub spec fn downstream_of(graph: Digraph, weights: Weights) -> Ranked {
  Ranked { links: graph.successors.rows, back_links: graph.predecessors.rows, weights: weights.all }
}

pub spec fn Ranked.flipped(self) -> Ranked {
  Ranked { links: @back_links, back_links: @links, weights: @weights }
}

pub spec fn Ranked.is_valid(self) -> Bool {
  @weights.size == @links.size <= max_nodes
    and are_opposite(@links, @back_links)
    and are_different(@weights)
}

// The hub leads to the node, and is at least as heavy.
pub spec fn Ranked.allows(self, hub: Int, node: Int) -> Bool {
  0 <= hub < @weights.size
    and 0 <= node < @weights.size
    and leads(@links, hub, node)
    and @weights[hub] >= @weights[node]
}

// The hub leads to the node, and nothing heavier lies between them.
pub spec fn Ranked.needs(self, hub: Int, node: Int) -> Bool {
  @allows(hub, node) and not is_outweighed(@links, @weights, hub, node)
}

// The hub is allowed at all of these nodes, and needed at no others.
pub spec fn Ranked.is_confined(self, hub: Node, nodes: [Node]) -> Bool {
  (every node in nodes { @allows(hub, node) }) and every node: Node {
    if @needs(hub, node) { nodes.has(node) }
  }
}

// The labels are in order, and have only hubs that are allowed.
pub spec fn Ranked.allows_all(self, labels: [Label]) -> Bool {
  labels.size == @links.size and every node, label in labels {
    is_increasing(label) and every hub in label { @allows(hub, node) }
  }
}

// The labels are in order, and have just the hubs that are needed.
pub spec fn Ranked.needs_exactly(self, labels: [Label]) -> Bool {
  labels.size == @links.size and every node, label in labels {
    is_increasing(label) and every hub: Node { label.has(hub) == @needs(hub, node) }
  }
}

// Every node that `start` leads to has one of these hubs.
pub spec fn Ranked.links_ahead(self, labels: [Label], hubs: [Node], start: Node) -> Bool {
  labels.size == @weights.size and every node, label in labels {
    if leads(@links, start, node) {
      any hub in hubs { label.has(hub) }
    }
  }
}

// A hub that leads to a node is either needed there or outweighed, if only by the node itself.
pub proof fn Ranked.needed_or_outweighed(self, hub: Int, node: Int) {
  require @is_valid(), 0 <= hub < @links.size, 0 <= node < @links.size, leads(@links, hub, node)
  claim @needs(hub, node) or is_outweighed(@links, @weights, hub, node)
}

// A hub is needed all the way to a node that needs it.
pub proof fn Ranked.needed_between(self, hub: Node, middle: Node, node: Node) {
  require @is_valid(),
    @needs(hub, node),
    middle < @links.size,
    lies_between(@links, hub, middle, node)
  claim @needs(hub, middle)

  prove every other in 0..@weights.size {
    if leads(@links, other, middle) { leads(@links, other, node) }
  } by {
    leads_through(@links, other, middle, node)
  }
}

pub proof fn Ranked.needed_one_before(self, hub: Node, before: Node, node: Node) {
  require @is_valid(), @needs(hub, node), leads(@links, hub, before), is_link(@links, before, node)
  claim @needs(hub, before) and leads(@links, before, node)

  leads_one_further(@links, before, before, node)  // A link is a way.
  @needed_between(hub, before, node)               // It's on the way.
}

// The nodes have every node that needs the hub, and that's one of these links on from one of them.
pub spec fn Ranked.has_followed(self, links: Rows, nodes: [Node], hub: Node) -> Bool {
  every node in nodes {
    every next: Node {
      if is_link(links, node, next) and @needs(hub, next) { nodes.has(next) }
    }
  }
}

// Then they have those that are any number of links on.
pub proof fn Ranked.follows_to(
  self,
  links: Rows,
  nodes: [Node],
  hub: Node,
  start: Node,
  end: Node,
) {
  require @is_valid(), is_part_of(links, @links), @has_followed(links, nodes, hub)
  require nodes.has(start), leads(@links, hub, start), leads(links, start, end), @needs(hub, end)
  claim nodes.has(end)

  prove every steps: Steps {
    if leads_within(links, start, end, steps.count) { nodes.has(end) }
  } by {
    @follows_within(links, nodes, hub, start, end, steps.count)
  }
}

proof fn Ranked.follows_within(
  self,
  links: Rows,
  nodes: [Node],
  hub: Node,
  start: Node,
  end: Node,
  steps: Int,
) {
  require @is_valid(), is_part_of(links, @links), @has_followed(links, nodes, hub)
  require nodes.has(start),
    leads(@links, hub, start),
    leads_within(links, start, end, steps),
    @needs(hub, end)
  claim nodes.has(end)
  decreases steps

  if start == end { return }
  prove every before in 0..links.size {
    if is_link(links, before, end) and leads_within(links, start, before, steps - 1) {
      nodes.has(end)
    }
  } by {
    walks.still_leads(links, @links, start, before)
    leads_through(@links, hub, start, before)
    @needed_one_before(hub, Node(before), end)
    @follows_within(links, nodes, hub, start, Node(before), steps - 1)
  }
}

// If one node leads to another, the heaviest node between them is needed by both.
pub proof fn Ranked.heaviest_is_needed(self, from: Int, middle: Int, to: Int) {
  require @is_valid(), 0 <= from < @links.size, 0 <= middle < @links.size, 0 <= to < @links.size
  require lies_between(@links, from, middle, to)
  claim any hub in 0..@links.size {
    @needs(hub, to) and @flipped().needs(hub, from) and @weights[hub] >= @weights[middle]
  }

  heaviest_exists(@links, @weights, from, middle, to)
  prove every hub in 0..@links.size {
    if is_heaviest_between(@links, @weights, from, hub, to) {
      @needs(hub, to) and @flipped().needs(hub, from)
    }
  } by {
    heaviest_both_ways(@links, @back_links, @weights, from, hub, to)
    @heaviest_is_needed_ahead(from, hub, to)
    @flipped().heaviest_is_needed_ahead(to, hub, from)  // And behind.
  }
}

proof fn Ranked.heaviest_is_needed_ahead(self, from: Int, hub: Int, to: Int) {
  require @is_valid(), 0 <= to < @links.size, is_heaviest_between(@links, @weights, from, hub, to)
  claim @needs(hub, to)

  prove every other in 0..@weights.size {
    if leads(@links, hub, other) { leads(@links, from, other) }
  } by {
    leads_through(@links, from, hub, other)
  }
}

// A hub is outweighed at a node exactly when the two need some other hub.
pub proof fn Ranked.outweighed_by_needed(self, hub: Int, node: Int) {
  require @is_valid(), 0 <= node < @links.size, is_outweighed(@links, @weights, hub, node)
  claim any other: Node {
    @needs(other, node) and @flipped().needs(other, hub) and @weights[other] > @weights[hub]
  }

  prove every middle in 0..@links.size {
    if @weights[middle] > @weights[hub] and lies_between(@links, hub, middle, node) {
      any other: Node {
        @needs(other, node) and @flipped().needs(other, hub) and @weights[other] > @weights[hub]
      }
    }
  } by {
    @heaviest_is_needed(hub, middle, node)
  }
}

// A hub is outweighed wherever its own label and the node's have some other hub in common.
pub proof fn Ranked.shared_hubs_outweigh(self, hub: Int, node: Int) {
  require @is_valid()
  claim every other: Node {
    if other != hub and @flipped().allows(other, hub) and @allows(other, node) {
      is_outweighed(@links, @weights, hub, node)
    }
  } by {
    leads_back(@back_links, @links, other, hub)
  }
}

pub proof fn Ranked.needed_is_complete(self, labels: [Label]) {
  require @is_valid(), @needs_exactly(labels)
  claim @allows_all(labels) and is_complete(labels, @links, @weights)

  @needed_suffices(labels)
}

// Labels are complete if they have the hubs that are needed, whatever others they're allowed.
pub proof fn Ranked.needed_suffices(self, labels: [Label]) {
  require @is_valid(), @allows_all(labels)
  require every hub: Node {
    every node: Node {
      if @needs(hub, node) { labels[node].has(hub) }
    }
  }

  claim is_complete(labels, @links, @weights)

  prove every node, label in labels {
    every hub in label {
      every next in @links[node] { accounts_for(labels, @links, @weights, hub, next) }
    }
  } by {
    leads_one_further(@links, hub, node, next)
    @needed_or_outweighed(hub, next)
  }
}

// No hub's opposite label has another hub of a label that it's in.
pub spec fn has_no_implied_entry(labels: [Label], opposite: [Label]) -> Bool {
  every label in labels {
    every hub in label {
      hub < opposite.size and every other in label { other == hub or not opposite[hub].has(other) }
    }
  }
}

pub proof fn Ranked.needed_is_not_implied(self, labels: [Label], opposite: [Label]) {
  require @is_valid(), @needs_exactly(labels), @flipped().needs_exactly(opposite)
  claim has_no_implied_entry(labels, opposite)

  prove every node, label in labels {
    every hub in label {
      hub < opposite.size and every other in label { other == hub or not opposite[hub].has(other) }
    }
  } by {
    @shared_hubs_outweigh(hub, node)
  }
}
