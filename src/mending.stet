// Mends the labels after a cut. It drops every entry for an affected pair, and then spreads those
// hubs again from the labels that still have them.
import ./budget { Budget }
import ./coverage { Label, accounts_for }
import ./header { Code, Header, Tags }
import ./holders
import ./intersection { is_listed, share_other }
import ./label_table { LabelTable }
import ./links { Link, Links, Node, turned_around }
import ./loss { Loss }
import ./node_set { NodeSet }
import ./ranked { Ranked }
import ./ranking { Weights }
import ./routes { Routes }
import ./walks { is_link, leads, leads_one_further, leads_to_itself }

// One direction. The affected entries are those for one of the hubs, at one of the nodes.
pub data Side {
  links: read Links,
  back_links: read Links,
  weights: read Weights,
  codes: [Code],
  hubs: read NodeSet,
  nodes: read NodeSet,
  routes: read Routes,
  graph: ProofOnly<Ranked>,
  tags: ProofOnly<Tags>,
}

pub spec fn Side.is_valid(self) -> Bool {
  @graph.is_valid()
    and @links.rows == @graph.links
    and @back_links.rows == @graph.back_links
    and @weights.all == @graph.weights
    and @tags.agree_with(@codes)
    and @routes.cover(@graph, @hubs.nodes, @nodes.nodes)
}

// The labels were right before a loss that affects no other entries.
pub spec fn Side.can_mend(self, labels: LabelTable, loss: Loss) -> Bool {
  @is_valid()
    and loss.is_valid()
    and loss.now == @graph
    and loss.affects_only(@hubs.nodes, @nodes.nodes)
    and labels.describes(loss.was, @codes, @tags)
}

spec fn Side.fits(self, labels: LabelTable) -> Bool {
  @is_valid() and labels.is_true(@graph, @codes, @tags)
}

spec fn Side.lacks_only_affected(self, labels: [Label]) -> Bool {
  labels.size == @graph.weights.size and every hub: Node {
    every node: Node {
      if @graph.needs(hub, node) {
        labels[node].has(hub) or (@hubs.nodes.has(hub) and @nodes.nodes.has(node))
      }
    }
  }
}

// A hub that leads to a node, whose label may need it.
type Offer { hub: Node, node: Node }

// Each offer is true, and the labels would be complete if they accounted for them all.
spec fn are_due(offers: [Offer], labels: [Label], graph: Ranked) -> Bool {
  labels.size == graph.links.size
    and (every offer in offers { leads(graph.links, offer.hub, offer.node) })
    and (every hub: Node {
      if hub < labels.size { is_covered(offers, labels, graph, hub, hub) }
    })
    and every node, label in labels {
      every hub in label {
        every next in graph.links[node] { is_covered(offers, labels, graph, hub, next) }
      }
    }
}

spec fn is_covered(offers: [Offer], labels: [Label], graph: Ranked, hub: Node, node: Node) -> Bool {
  opaque
  offers.has(Offer { hub, node }) or accounts_for(labels, graph.links, graph.weights, hub, node)
}

// Returns false if the budget runs out, and then the labels are of no use.
internal simd fn mend(
  edit incoming: LabelTable,
  edit outgoing: LabelTable,
  down: Side,
  up: Side,
  edit budget: Budget,
  down_loss: ProofOnly<Loss>,
  up_loss: ProofOnly<Loss>,
) -> Bool {
  proved require down.can_mend(incoming, down_loss) and up.can_mend(outgoing, up_loss)
  proved require up.graph == down.graph.flipped()
  claim if result {
    incoming.describes(down.graph, down.codes, down.tags)
      and outgoing.describes(up.graph, up.codes, up.tags)
  }

  down.drop_entries(edit incoming, edit budget, down_loss)
  up.drop_entries(edit outgoing, edit budget, up_loss)
  var downward = down.first_offers(incoming, edit budget) else return false
  var upward = up.first_offers(outgoing, edit budget) else return false

  // Any order gives right answers. Heaviest first, a hub finds those that can stop it in place.
  while not downward.is_empty() or not upward.is_empty() {
    invariant down.fits(incoming) and are_due(downward, incoming.labels, down.graph)
    invariant up.fits(outgoing) and are_due(upward, outgoing.labels, up.graph)

    if budget.is_spent() { return false }
    if down.last_weight(downward) >= up.last_weight(upward) {
      down.settle_last(edit downward, edit incoming, outgoing, edit budget)
    } else {
      up.settle_last(edit upward, edit outgoing, incoming, edit budget)
    }
  }

  true
}

fn Side.drop_entries(self, edit labels: LabelTable, edit budget: Budget, loss: ProofOnly<Loss>) {
  proved require @can_mend(labels, loss)
  claim @fits(labels) and @lacks_only_affected(labels.labels)

  for at, node in @nodes.nodes {
    invariant @has_dropped(old labels, labels, @nodes.nodes[..at])

    budget.spend(visits: 1, entries: 2 * labels.label(node).size)
    labels.remove(node, @hubs, @codes)
  }

  proof @leaves_the_spared(old labels, labels, loss)
}

// These nodes have lost the hubs and have new sketches, and the others are as they were.
spec fn Side.has_dropped(self, before: LabelTable, after: LabelTable, nodes: [Node]) -> Bool {
  after.labels.size == before.labels.size and every node: Node {
    node >= after.labels.size
      or if nodes.has(node) {
        after.headers[node].shows_more(Header {}, after.labels[node], @codes) and every hub: Node {
          after.labels[node].has(hub) == (before.labels[node].has(hub) and not @hubs.nodes.has(hub))
        }
      } else {
        after.labels[node] == before.labels[node] and after.headers[node] == before.headers[node]
      }
  }
}

proof fn Side.leaves_the_spared(self, before: LabelTable, after: LabelTable, loss: Loss) {
  require @can_mend(before, loss), @has_dropped(before, after, @nodes.nodes)
  claim @fits(after) and @lacks_only_affected(after.labels)

  prove every node, label in after.labels {
    every hub in label { @graph.allows(hub, node) }
  } by {
    prove before.labels[Node(node)].has(hub) and loss.was.allows(hub, node)
    prove loss.spares(hub, Node(node))
  }

  prove every hub: Node {
    every node: Node {
      if @graph.needs(hub, node) and not (@hubs.nodes.has(hub) and @nodes.nodes.has(node)) {
        after.labels[node].has(hub)
      }
    }
  } by {
    loss.had_needed(before.labels, hub, node)
  }
}

// Offers each node itself, and the hubs that have a way into it. The heaviest come last.
fn Side.first_offers(self, labels: LabelTable, edit budget: Budget) -> List<Offer>? {
  proved require @fits(labels) and @lacks_only_affected(labels.labels)
  claim if result is some(all) { are_due(all, labels.labels, @graph) }

  var offers = @nodes.nodes.filter(node => @hubs.has(node)).map(node => Offer { hub: node, node })
  for (hub, node) in @routes.known { offers.push(Offer { hub, node }) }
  ways = @ways_in(labels, edit budget)
  for at, (source, node) in ways {
    invariant every offer: Offer {
      offers.has(offer) == @is_first_offer(offer, labels.labels, ways[..at])
    }

    label = labels.label(source)
    budget.spend(visits: 1, entries: label.size)
    if budget.is_spent() { return none }
    spec earlier = offers
    for done, hub in label {
      invariant every offer: Offer {
        offers.has(offer)
          == (earlier.has(offer)
            or (offer.node == node and label[..done].has(offer.hub) and @hubs.nodes.has(offer.hub)))
      }

      if @hubs.has(hub) {
        offers.push(Offer { hub, node })
        budget.spend(visits: 1)
      }
    }
  }

  offers.sort_by_int(offer => @weights.at(offer.hub))
  proof @first_offers_are_due(offers, labels.labels, ways)
  offers
}

spec fn Side.is_first_offer(self, offer: Offer, labels: [Label], ways: [Link]) -> Bool {
  @routes.known.has((offer.hub, offer.node))
    or (@hubs.nodes.has(offer.hub)
      and ((offer.hub == offer.node and @nodes.nodes.has(offer.node)) or any way in ways {
        way.1 == offer.node and way.0 < labels.size and labels[way.0].has(offer.hub)
      }))
}

proof fn Side.first_offers_are_due(self, offers: [Offer], labels: [Label], ways: [Link]) {
  require @is_valid(), @graph.allows_all(labels), @lacks_only_affected(labels)
  require @are_ways_in(ways)
  require every offer: Offer { offers.has(offer) == @is_first_offer(offer, labels, ways) }
  claim are_due(offers, labels, @graph)

  prove every offer in offers { leads(@graph.links, offer.hub, offer.node) } by {
    prove @is_first_offer(offer, labels, ways)
    leads_to_itself(@graph.links, offer.hub)
    prove every way in ways {
      if way.0 < labels.size and labels[way.0].has(offer.hub) {
        leads(@graph.links, offer.hub, way.1)
      }
    }
  }

  prove every hub: Node {
    if hub < labels.size { is_covered(offers, labels, @graph, hub, hub) }
  }

  prove every node, label in labels {
    every hub in label {
      every next in @graph.links[node] { is_covered(offers, labels, @graph, hub, next) }
    }
  } by {
    leads_one_further(@graph.links, hub, node, next)
    if @graph.needs(hub, next) and not labels[next].has(hub) {
      @graph.needed_one_before(hub, Node(node), next)
      prove ways.has((Node(node), next)) or @routes.known.has((hub, next))
    }
  }
}

// They're links, and have every one to an unasked node from a node that needs an affected hub.
spec fn Side.are_ways_in(self, ways: [Link]) -> Bool {
  (every way in ways { is_link(@graph.links, way.0, way.1) }) and every hub in @hubs.nodes {
    every source: Node {
      every node in @nodes.nodes {
        if @routes.unasked.has(node)
            and @graph.needs(hub, source)
            and is_link(@graph.links, source, node) {
          ways.has((source, node))
        }
      }
    }
  }
}

// The links that may bring one of the hubs to one of the unasked nodes. Between them, those may
// have thousands of links, of which few do, so it first tries for less from the hubs' end.
fn Side.ways_in(self, labels: LabelTable, edit budget: Budget) -> List<Link> {
  proved require @is_valid() and @lacks_only_affected(labels.labels)
  claim @are_ways_in(result)

  trial_visits = @routes.unasked.sum(node => @back_links.row(node).size) / 4
  budget.spend(trial_visits)

  var trial = Budget.for_visits(trial_visits)
  if holders.search(@links, labels, @hubs.nodes + @nodes.nodes, @hubs, edit trial)
      is some(sources) {
    prove every hub in @hubs.nodes {
      every source: Node {
        if @graph.needs(hub, source) { sources.nodes.has(source) }
      }
    } by {
      leads_to_itself(@graph.links, hub)
      prove every node in @nodes.nodes { sources.nodes.has(node) }
      @graph.follows_to(@graph.links, sources.nodes, hub, hub, source)
    }

    return @links.all_from(sources.nodes).filter(link => @nodes.has(link.1))
  }

  turned_around(@back_links.all_from(@routes.unasked))
}

inline fn Side.last_weight(self, offers: [Offer]) -> Int {
  if offers.last() is some(offer) { @weights.at(offer.hub) } else { -1 }
}

// Takes up the last offer, unless the node's label has its hub or can do without, and passes it on.
inline fn Side.settle_last(
  self,
  edit offers: List<Offer>,
  edit labels: LabelTable,
  opposite: LabelTable,
  edit budget: Budget,
) {
  proved require @fits(labels) and are_due(offers, labels.labels, @graph)
  proved require @graph.flipped().allows_all(opposite.labels)
  claim @fits(labels) and are_due(offers, labels.labels, @graph)

  offer = offers.pop() else return
  if not @is_wanted(offer, labels, opposite, edit budget) {
    prove every hub: Node {
      every node: Node {
        if is_covered(old offers, labels.labels, @graph, hub, node) {
          is_covered(offers, labels.labels, @graph, hub, node)
        }
      }
    }

    return
  }

  labels.insert(offer.node, [offer.hub], @codes)
  proof labels.stays_true(old labels, offer.node, [offer.hub], @graph, @codes, @tags)
  row = @links.row(offer.node)
  budget.spend(visits: 1, entries: row.size)
  spec rest = offers
  for at, next in row {
    invariant every other: Offer {
      offers.has(other)
        == (rest.has(other) or (other.hub == offer.hub and row[..at].has(other.node)))
    }

    offers.push(Offer { hub: offer.hub, node: next })
  }

  proof @stay_due(rest, offer, offers, old labels, labels)
}

// Whether the node's label lacks the hub, and shows nothing heavier between them.
inline fn Side.is_wanted(
  self,
  offer: Offer,
  labels: LabelTable,
  opposite: LabelTable,
  edit budget: Budget,
) -> Bool {
  proved require @is_valid() and leads(@graph.links, offer.hub, offer.node)
  proved require @graph.allows_all(labels.labels) and @graph.flipped().allows_all(opposite.labels)
  claim if result {
    @graph.allows(offer.hub, offer.node) and not labels.labels[offer.node].has(offer.hub)
  } else {
    accounts_for(labels.labels, @graph.links, @graph.weights, offer.hub, offer.node)
  }

  Offer { hub, node } = offer
  if @weights.at(hub) < @weights.at(node) {
    proof @graph.needed_or_outweighed(hub, node)
    return false
  }

  (label, beyond_hub) = (labels.label(node), opposite.label(hub))
  budget.spend(visits: 1, entries: min(label.size, beyond_hub.size))
  proof @graph.shared_hubs_outweigh(hub, node)
  not is_listed(hub, label) and not share_other(beyond_hub, label, hub)
}

// An offer has become an entry, and has been passed on along each link.
proof fn Side.stay_due(
  self,
  rest: [Offer],
  taken: Offer,
  offers: [Offer],
  before: LabelTable,
  after: LabelTable,
) {
  require are_due(rest + [taken], before.labels, @graph),
    after.has_gained(before, taken.node, [taken.hub], @codes)
  require every other: Offer {
    offers.has(other)
      == (rest.has(other) or (other.hub == taken.hub and @graph.links[taken.node].has(other.node)))
  }

  claim are_due(offers, after.labels, @graph)

  prove every offer in offers { leads(@graph.links, offer.hub, offer.node) } by {
    if not rest.has(offer) {
      leads_one_further(@graph.links, taken.hub, taken.node, offer.node)
    }
  }

  prove every hub: Node {
    every node: Node {
      if is_covered(rest + [taken], before.labels, @graph, hub, node) {
        is_covered(offers, after.labels, @graph, hub, node)
      }
    }
  }
}
