// Makes a node a heavier hub, without a rebuild. It takes the place of the lighter hubs in its own
// labels, and gets further than it did.
import ./coverage { Label, is_accounted_for, is_complete, is_outweighed, outweighed_one_further }
import ./digraph { Digraph }
import ./header { Code, Tags }
import ./intersection { is_listed, share_other }
import ./label_table { LabelTable }
import ./labels { Labels }
import ./links { Links, Node }
import ./node_set { NodeSet }
import ./ranked { Ranked, downstream_of }
import ./ranking { Weights }
import ./walks { Steps, is_link, leads, leads_one_further, leads_to_itself, leads_within }

// Makes a node as heavy as one with this worth, unless it's heavier. No answer changes, but the
// labels may go past their limit.
internal fn raise(edit labels: Labels, graph: Digraph, hub: Node, worth: F64) {
  proved require labels.are_right(graph)
  claim labels.are_right(graph)

  was: ProofOnly<Ranked> = proof_only(labels.ranked(graph))
  labels.hub_table.weights.raise(hub, worth)
  spec now = downstream_of(graph, labels.hub_table.weights)
  down = Side {
    hub,
    links: graph.successors,
    weights: labels.hub_table.weights,
    codes: labels.hub_table.codes,
    graph: proof_only(now),
    tags: proof_only(labels.hub_table.tags),
  }

  up = Side { ..down, links: graph.predecessors, graph: proof_only(now.flipped()) }
  down.drop_lighter(edit labels.incoming, was)
  up.drop_lighter(edit labels.outgoing, proof_only(was.flipped()))
  down.spread(edit labels.incoming, labels.outgoing)
  up.spread(edit labels.outgoing, labels.incoming)
}

// The weights are the new ones.
data Side {
  hub: Node,
  links: read Links,
  weights: read Weights,
  codes: [Code],
  graph: ProofOnly<Ranked>,
  tags: ProofOnly<Tags>,
}

spec fn Side.is_valid(self) -> Bool {
  @graph.is_valid()
    and @hub < @graph.links.size
    and @links.rows == @graph.links
    and @weights.all == @graph.weights
    and @tags.agree_with(@codes)
}

// The graph was the same but for the hub's weight, which was no greater.
spec fn Side.follows(self, was: Ranked) -> Bool {
  @is_valid()
    and was.is_valid()
    and was.links == @graph.links
    and was.weights[@hub] <= @graph.weights[@hub]
    and every node, weight in was.weights { node == @hub or weight == @graph.weights[node] }
}

// The labels are true, and have every entry that's needed of the other hubs.
spec fn Side.lacks_only_hub(self, labels: LabelTable) -> Bool {
  labels.is_true(@graph, @codes, @tags) and every other: Node {
    every node: Node {
      if other != @hub and @graph.needs(other, node) { labels.labels[node].has(other) }
    }
  }
}

fn Side.drop_lighter(self, edit labels: LabelTable, was: ProofOnly<Ranked>) {
  proved require @follows(was) and labels.describes(was, @codes, @tags)
  claim @lacks_only_hub(labels)

  proof @needs_no_more(labels.labels, was)
  lighter = labels.label(@hub).filter(other => @weights.at(other) < @weights.at(@hub))
  labels.remove(@hub, NodeSet.of(lighter, @links.node_count()), @codes)
}

// Any other hub that's needed somewhere was needed there before.
proof fn Side.needs_no_more(self, labels: [Label], was: Ranked) {
  require @follows(was), is_complete(labels, was.links, was.weights)
  claim every other: Node {
    every node: Node {
      if other != @hub and @graph.needs(other, node) { labels[node].has(other) }
    }
  } by {
    is_accounted_for(labels, was.links, was.weights, other, node)
  }
}

// Searches from the hub as a build does, and so goes through the labels that have it already.
simd fn Side.spread(self, edit labels: LabelTable, opposite: LabelTable) {
  proved require @is_valid() and @lacks_only_hub(labels)
  proved require @graph.flipped().allows_all(opposite.labels)
  claim labels.describes(@graph, @codes, @tags)

  proof leads_to_itself(@graph.links, @hub)
  var seen = Set.of([@hub]), pending: List<Node> = [@hub]
  while pending.pop() is some(node) {
    invariant @lacks_only_hub(labels) and seen.has(@hub)
    invariant every other in pending {
      other < @graph.links.size and leads(@graph.links, @hub, other)
    }

    invariant every other in seen { pending.has(other) or @is_done(labels.labels, seen, other) }

    if not @settle(edit labels, opposite, node) { continue }
    fresh = @links.row(node).filter(next => not seen.has(next))
    prove every next in fresh { leads(@graph.links, @hub, next) } by {
      leads_one_further(@graph.links, @hub, node, next)
    }

    seen.extend(fresh)
    pending += fresh
  }

  prove every node: Node {
    if @graph.needs(@hub, node) { seen.has(node) }
  } by {
    prove every steps: Steps {
      if leads_within(@graph.links, @hub, node, steps.count) { seen.has(node) }
    } by {
      @is_seen_within(labels.labels, seen, node, steps.count)
    }
  }

  proof @graph.needed_suffices(labels.labels)
}

// Gives the node the hub, and returns true, unless something heavier lies between them.
inline fn Side.settle(self, edit labels: LabelTable, opposite: LabelTable, node: Node) -> Bool {
  proved require @is_valid() and @lacks_only_hub(labels)
  proved require @graph.flipped().allows_all(opposite.labels)
  proved require node < @graph.links.size and leads(@graph.links, @hub, node)
  claim @lacks_only_hub(labels)
  claim if result { labels.labels[node].has(@hub) } else { not @graph.needs(@hub, node) }
  claim every other, label in old labels.labels {
    if label.has(@hub) { labels.labels[other].has(@hub) }
  }

  if @weights.at(node) > @weights.at(@hub) { return false }

  label = labels.label(node)
  proof @graph.shared_hubs_outweigh(@hub, node)
  if share_other(opposite.label(@hub), label, @hub) { return false }
  if is_listed(@hub, label) { return true }

  labels.insert(node, [@hub], @codes)
  proof labels.stays_true(old labels, node, [@hub], @graph, @codes, @tags)
  true
}

// If the node needs the hub, it has it, and its links have been followed.
spec fn Side.is_done(self, labels: [Label], seen: Set<Node>, node: Node) -> Bool {
  not @graph.needs(@hub, node)
    or (node < labels.size and labels[node].has(@hub) and every next: Node {
      if is_link(@graph.links, node, next) { seen.has(next) }
    })
}

proof fn Side.is_seen_within(self, labels: [Label], seen: Set<Node>, node: Node, steps: Int) {
  require @is_valid(), seen.has(@hub), every other in seen { @is_done(labels, seen, other) }
  require @graph.needs(@hub, node), leads_within(@graph.links, @hub, node, steps)
  claim seen.has(node)
  decreases steps

  if node == @hub { return }
  prove every before in 0..@graph.links.size {
    if is_link(@graph.links, before, node) and leads_within(@graph.links, @hub, before, steps - 1) {
      seen.has(node)
    }
  } by {
    @graph.needed_one_before(@hub, Node(before), node)
    @is_seen_within(labels, seen, Node(before), steps - 1)
  }
}
