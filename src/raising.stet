// Makes a node a heavier hub, without a rebuild. It takes the place of the lighter hubs in its own
// labels, and gets further than it did.
import ./coverage { Label, is_accounted_for, is_complete }
import ./digraph { Digraph }
import ./direction { Direction }
import ./hub_table { HubTable }
import ./intersection { is_listed, share_other }
import ./label_table { LabelTable }
import ./labels { Labels }
import ./links { Node }
import ./node_set { NodeSet }
import ./ranked { Ranked }
import ./walks { Steps, is_link, leads, leads_one_further, leads_to_itself, leads_within }

// Makes a node as heavy as one with this worth, unless it's heavier. No answer changes, but the
// labels may go past their limit.
internal fn raise(edit labels: Labels, graph: Digraph, hub: Node, worth: F64) {
  proved require labels.are_right(graph)
  claim labels.are_right(graph)

  was: ProofOnly<Ranked> = proof_only(labels.ranked(graph))
  labels.hub_table.weights.raise(hub, worth)
  down = Raise { direction: Direction.downstream(graph), hub_table: labels.hub_table, hub }
  up = Raise { ..down, direction: down.direction.flipped() }
  down.drop_lighter(edit labels.incoming, was)
  up.drop_lighter(edit labels.outgoing, proof_only(was.flipped()))
  down.spread(edit labels.incoming, labels.outgoing)
  up.spread(edit labels.outgoing, labels.incoming)
}

// The hub that has been made heavier, in one direction. The table has its new weight.
data Raise { direction: Direction, hub_table: read HubTable, hub: Node }

spec fn Raise.graph(self) -> Ranked { @direction.ranked(@hub_table) }

spec fn Raise.is_valid(self) -> Bool {
  @graph().is_valid() and @hub_table.is_valid() and @hub < @graph().links.size
}

// The graph was the same but for the hub's weight, which was no greater.
spec fn Raise.follows(self, was: Ranked) -> Bool {
  @is_valid()
    and was.is_valid()
    and was.links == @graph().links
    and was.weights[@hub] <= @graph().weights[@hub]
    and every node, weight in was.weights { node == @hub or weight == @graph().weights[node] }
}

// The labels are true, and have every entry that's needed of the other hubs.
spec fn Raise.lacks_only_hub(self, labels: LabelTable) -> Bool {
  labels.is_true(@graph(), @hub_table.codes, @hub_table.tags) and every other: Node {
    every node: Node {
      if other != @hub and @graph().needs(other, node) { labels.labels[node].has(other) }
    }
  }
}

fn Raise.drop_lighter(self, edit labels: LabelTable, was: ProofOnly<Ranked>) {
  proved require @follows(was) and labels.describes(was, @hub_table.codes, @hub_table.tags)
  claim @lacks_only_hub(labels)

  proof @needs_no_more(labels.labels, was)
  lighter = labels.label(@hub).filter(other => @hub_table.weight(other) < @hub_table.weight(@hub))
  labels.remove(@hub, NodeSet.of(lighter, @direction.links.node_count()), @hub_table.codes)
}

// Any other hub that's needed somewhere was needed there before.
proof fn Raise.needs_no_more(self, labels: [Label], was: Ranked) {
  require @follows(was), is_complete(labels, was.links, was.weights)
  claim every other: Node {
    every node: Node {
      if other != @hub and @graph().needs(other, node) { labels[node].has(other) }
    }
  } by {
    is_accounted_for(labels, was.links, was.weights, other, node)
  }
}

// Searches from the hub as a build does, and so goes through the labels that have it already.
simd fn Raise.spread(self, edit labels: LabelTable, opposite: LabelTable) {
  proved require @is_valid() and @lacks_only_hub(labels)
  proved require @graph().flipped().allows_all(opposite.labels)
  claim labels.describes(@graph(), @hub_table.codes, @hub_table.tags)

  proof leads_to_itself(@graph().links, @hub)
  var seen = Set.of([@hub]), pending: List<Node> = [@hub]
  while pending.pop() is some(node) {
    invariant @lacks_only_hub(labels) and seen.has(@hub)
    invariant every other in pending {
      other < @graph().links.size and leads(@graph().links, @hub, other)
    }

    invariant every other in seen { pending.has(other) or @is_done(labels.labels, seen, other) }

    if not @settle(edit labels, opposite, node) { continue }
    fresh = @direction.links.row(node).filter(next => not seen.has(next))
    prove every next in fresh { leads(@graph().links, @hub, next) } by {
      leads_one_further(@graph().links, @hub, node, next)
    }

    seen.extend(fresh)
    pending += fresh
  }

  prove every node: Node {
    if @graph().needs(@hub, node) { seen.has(node) }
  } by {
    prove every steps: Steps {
      if leads_within(@graph().links, @hub, node, steps.count) { seen.has(node) }
    } by {
      @is_seen_within(labels.labels, seen, node, steps.count)
    }
  }

  proof @graph().needed_suffices(labels.labels)
}

// Gives the node the hub, and returns true, unless something heavier lies between them.
inline fn Raise.settle(self, edit labels: LabelTable, opposite: LabelTable, node: Node) -> Bool {
  proved require @is_valid() and @lacks_only_hub(labels)
  proved require @graph().flipped().allows_all(opposite.labels)
  proved require node < @graph().links.size and leads(@graph().links, @hub, node)
  claim @lacks_only_hub(labels)
  claim if result { labels.labels[node].has(@hub) } else { not @graph().needs(@hub, node) }
  claim every other, label in old labels.labels {
    if label.has(@hub) { labels.labels[other].has(@hub) }
  }

  if @hub_table.weight(node) > @hub_table.weight(@hub) { return false }

  label = labels.label(node)
  proof @graph().shared_hubs_outweigh(@hub, node)
  if share_other(opposite.label(@hub), label, @hub) { return false }
  if is_listed(@hub, label) { return true }

  labels.insert(node, [@hub], @hub_table.codes)
  proof labels.stays_true(old labels, node, [@hub], @graph(), @hub_table.codes, @hub_table.tags)
  true
}

// If the node needs the hub, it has it, and its links have been followed.
spec fn Raise.is_done(self, labels: [Label], seen: Set<Node>, node: Node) -> Bool {
  not @graph().needs(@hub, node)
    or (node < labels.size and labels[node].has(@hub) and every next: Node {
      if is_link(@graph().links, node, next) { seen.has(next) }
    })
}

proof fn Raise.is_seen_within(self, labels: [Label], seen: Set<Node>, node: Node, steps: Int) {
  require @is_valid(), seen.has(@hub), every other in seen { @is_done(labels, seen, other) }
  require @graph().needs(@hub, node), leads_within(@graph().links, @hub, node, steps)
  claim seen.has(node)
  decreases steps

  if node == @hub { return }
  prove every before in 0..@graph().links.size {
    if is_link(@graph().links, before, node)
        and leads_within(@graph().links, @hub, before, steps - 1) {
      seen.has(node)
    }
  } by {
    @graph().needed_one_before(@hub, Node(before), node)
    @is_seen_within(labels, seen, Node(before), steps - 1)
  }
}
