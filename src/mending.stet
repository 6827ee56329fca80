// Mends the labels after a cut. It drops every entry for an affected pair, and then spreads those
// hubs again, starting from where routes.stet says that they get back in.
import ./affected { Affected, Damage, loss_of }
import ./budget { Budget }
import ./coverage { Label, accounts_for }
import ./digraph { Digraph }
import ./direction { Direction }
import ./header { Header }
import ./hub_table { HubTable }
import ./intersection { is_listed, share_other }
import ./label_table { LabelTable }
import ./labels { Labels }
import ./links { Link, Node }
import ./loss { Loss }
import ./node_set { NodeSet }
import ./ranked { Ranked }
import ./routes { Offer, Routes, lack_only }
import ./walks { leads, leads_one_further, leads_to_itself }

// Returns false if the budget runs out, and then the labels have to be rebuilt.
internal fn mend(
  edit labels: Labels,
  before: ProofOnly<Digraph>,
  graph: Digraph,
  take cuts: List<Link>,
  edit budget: Budget,
) -> Bool {
  proved require labels.are_right(before) and loss_of(labels, before, graph, cuts).is_valid()
  claim if result { labels.are_right(graph) }

  down = Damage.downstream(labels, before, graph, cuts)
  up = down.flipped()
  Affected { behind, ahead } = Affected.of(down, up, edit budget) else return false
  routes_down = Routes.of(down, behind, ahead.nodes, edit budget) else return false
  routes_up = Routes.of(up, ahead, behind.nodes, edit budget) else return false
  downward = Repair {
    direction: Direction.downstream(graph),
    hub_table: labels.hub_table,
    hubs: behind,
    nodes: ahead,
    routes: routes_down,
    loss: down.loss,
  }

  upward = downward.flipped(routes_up, up.loss)
  repair(edit labels.incoming, edit labels.outgoing, downward, upward, edit budget)
}

// What has to be mended in one direction: the entries for one of the hubs, at one of the nodes.
data Repair {
  direction: Direction,
  hub_table: read HubTable,
  hubs: read NodeSet,
  nodes: read NodeSet,
  routes: read Routes,
  loss: ProofOnly<Loss>,
}

inline fn Repair.flipped(self, routes: Routes, loss: ProofOnly<Loss>) -> Repair {
  Repair { ..self, direction: @direction.flipped(), hubs: @nodes, nodes: @hubs, routes, loss }
}

spec fn Repair.graph(self) -> Ranked { @direction.ranked(@hub_table) }

spec fn Repair.is_valid(self) -> Bool {
  @graph().is_valid()
    and @hub_table.is_valid()
    and @routes.cover(@graph(), @hubs.nodes, @nodes.nodes)
}

// The labels were right before a loss that affects no other entries.
spec fn Repair.can_mend(self, labels: LabelTable) -> Bool {
  @is_valid()
    and @loss.is_valid()
    and @loss.now == @graph()
    and @loss.affects_only(@hubs.nodes, @nodes.nodes)
    and labels.describes(@loss.was, @hub_table.codes, @hub_table.tags)
}

spec fn Repair.fits(self, labels: LabelTable) -> Bool {
  @is_valid() and labels.is_true(@graph(), @hub_table.codes, @hub_table.tags)
}

spec fn Repair.lacks_only_affected(self, labels: [Label]) -> Bool {
  lack_only(labels, @graph(), @hubs.nodes, @nodes.nodes)
}

// Each offer is true, and the labels would be complete if they accounted for them all.
spec fn are_due(offers: [Offer], labels: [Label], graph: Ranked) -> Bool {
  labels.size == graph.links.size
    and (every offer in offers { leads(graph.links, offer.hub, offer.node) })
    and (every hub: Node {
      if hub < labels.size { is_covered(offers, labels, graph, hub, hub) }
    })
    and every node, label in labels {
      every hub in label {
        every next in graph.links[node] { is_covered(offers, labels, graph, hub, next) }
      }
    }
}

spec fn is_covered(offers: [Offer], labels: [Label], graph: Ranked, hub: Node, node: Node) -> Bool {
  opaque
  offers.has(Offer { hub, node }) or accounts_for(labels, graph.links, graph.weights, hub, node)
}

// Returns false if the budget runs out, and then the labels are of no use.
simd fn repair(
  edit incoming: LabelTable,
  edit outgoing: LabelTable,
  down: Repair,
  up: Repair,
  edit budget: Budget,
) -> Bool {
  proved require down.can_mend(incoming) and up.can_mend(outgoing)
  proved require up.graph() == down.graph().flipped()
  claim if result {
    incoming.describes(down.graph(), down.hub_table.codes, down.hub_table.tags)
      and outgoing.describes(up.graph(), up.hub_table.codes, up.hub_table.tags)
  }

  down.drop_entries(edit incoming, edit budget)
  up.drop_entries(edit outgoing, edit budget)
  var downward = down.first_offers(incoming, edit budget) else return false
  var upward = up.first_offers(outgoing, edit budget) else return false

  // Any order gives right answers. Heaviest first, a hub finds those that can stop it in place.
  while not downward.is_empty() or not upward.is_empty() {
    invariant down.fits(incoming) and are_due(downward, incoming.labels, down.graph())
    invariant up.fits(outgoing) and are_due(upward, outgoing.labels, up.graph())

    if budget.is_spent() { return false }
    if down.last_weight(downward) >= up.last_weight(upward) {
      down.settle_last(edit downward, edit incoming, outgoing, edit budget)
    } else {
      up.settle_last(edit upward, edit outgoing, incoming, edit budget)
    }
  }

  true
}

fn Repair.drop_entries(self, edit labels: LabelTable, edit budget: Budget) {
  proved require @can_mend(labels)
  claim @fits(labels) and @lacks_only_affected(labels.labels)

  for at, node in @nodes.nodes {
    invariant @has_dropped(old labels, labels, @nodes.nodes[..at])

    budget.spend(visits: 1, entries: 2 * labels.label(node).size)
    labels.remove(node, @hubs, @hub_table.codes)
  }

  proof @leaves_the_spared(old labels, labels)
}

// These nodes have lost the hubs and have new sketches, and the others are as they were.
spec fn Repair.has_dropped(self, before: LabelTable, after: LabelTable, nodes: [Node]) -> Bool {
  after.labels.size == before.labels.size and every node: Node {
    node >= after.labels.size
      or if nodes.has(node) {
        after.headers[node].shows_more(Header {}, after.labels[node], @hub_table.codes)
          and every hub: Node {
            after.labels[node].has(hub)
              == (before.labels[node].has(hub) and not @hubs.nodes.has(hub))
          }
      } else {
        after.labels[node] == before.labels[node] and after.headers[node] == before.headers[node]
      }
  }
}

proof fn Repair.leaves_the_spared(self, before: LabelTable, after: LabelTable) {
  require @can_mend(before), @has_dropped(before, after, @nodes.nodes)
  claim @fits(after) and @lacks_only_affected(after.labels)

  prove every node, label in after.labels {
    every hub in label { @graph().allows(hub, node) }
  } by {
    prove before.labels[Node(node)].has(hub) and @loss.was.allows(hub, node)
    prove @loss.spares(hub, Node(node))
  }

  prove every hub: Node {
    every node: Node {
      if @graph().needs(hub, node) and not (@hubs.nodes.has(hub) and @nodes.nodes.has(node)) {
        after.labels[node].has(hub)
      }
    }
  } by {
    @loss.had_needed(before.labels, hub, node)
  }
}

// Offers each node itself, and the hubs that have a way into it. The heaviest come last.
fn Repair.first_offers(self, labels: LabelTable, edit budget: Budget) -> List<Offer>? {
  proved require @fits(labels) and @lacks_only_affected(labels.labels)
  claim if result is some(all) { are_due(all, labels.labels, @graph()) }

  var offers = @nodes.nodes.filter(node => @hubs.has(node)).map(node => Offer { hub: node, node })
  offers.extend(@routes.offers)
  links_in = @routes.links_in(@direction, labels, @hubs, @nodes, edit budget, proof_only(@graph()))
  for at, (source, node) in links_in {
    invariant every offer: Offer {
      offers.has(offer) == @is_first_offer(offer, labels.labels, links_in[..at])
    }

    label = labels.label(source)
    budget.spend(visits: 1, entries: label.size)
    if budget.is_spent() { return none }
    spec earlier = offers
    for done, hub in label {
      invariant every offer: Offer {
        offers.has(offer)
          == (earlier.has(offer)
            or (offer.node == node and label[..done].has(offer.hub) and @hubs.nodes.has(offer.hub)))
      }

      if @hubs.has(hub) {
        offers.push(Offer { hub, node })
        budget.spend(visits: 1)
      }
    }
  }

  offers.sort_by_int(offer => @hub_table.weight(offer.hub))
  proof @first_offers_are_due(offers, labels.labels, links_in)
  offers
}

spec fn Repair.is_first_offer(self, offer: Offer, labels: [Label], links_in: [Link]) -> Bool {
  @routes.offers.has(offer)
    or (@hubs.nodes.has(offer.hub)
      and ((offer.hub == offer.node and @nodes.nodes.has(offer.node)) or any link in links_in {
        link.1 == offer.node and link.0 < labels.size and labels[link.0].has(offer.hub)
      }))
}

proof fn Repair.first_offers_are_due(self, offers: [Offer], labels: [Label], links_in: [Link]) {
  require @is_valid(), @graph().allows_all(labels), @lacks_only_affected(labels)
  require @routes.are_links_in(links_in, @graph(), @hubs.nodes, @nodes.nodes)
  require every offer: Offer {
    offers.has(offer) == @is_first_offer(offer, labels, links_in)
  }

  claim are_due(offers, labels, @graph())

  prove every offer in offers { leads(@graph().links, offer.hub, offer.node) } by {
    prove @is_first_offer(offer, labels, links_in)
    leads_to_itself(@graph().links, offer.hub)
  }

  prove every hub: Node {
    if hub < labels.size { is_covered(offers, labels, @graph(), hub, hub) }
  }

  prove every node, label in labels {
    every hub in label {
      every next in @graph().links[node] { is_covered(offers, labels, @graph(), hub, next) }
    }
  } by {
    leads_one_further(@graph().links, hub, node, next)
    if @graph().needs(hub, next) and not labels[next].has(hub) {
      @graph().needed_one_before(hub, Node(node), next)
      prove links_in.has((Node(node), next)) or @routes.offers.has(Offer { hub, node: next })
    }
  }
}

inline fn Repair.last_weight(self, offers: [Offer]) -> Int {
  if offers.last() is some(offer) { @hub_table.weight(offer.hub) } else { -1 }
}

// Takes up the last offer, unless the node's label has its hub or can do without, and passes it on.
inline fn Repair.settle_last(
  self,
  edit offers: List<Offer>,
  edit labels: LabelTable,
  opposite: LabelTable,
  edit budget: Budget,
) {
  proved require @fits(labels) and are_due(offers, labels.labels, @graph())
  proved require @graph().flipped().allows_all(opposite.labels)
  claim @fits(labels) and are_due(offers, labels.labels, @graph())

  offer = offers.pop() else return
  if not @is_wanted(offer, labels, opposite, edit budget) {
    prove every hub: Node {
      every node: Node {
        if is_covered(old offers, labels.labels, @graph(), hub, node) {
          is_covered(offers, labels.labels, @graph(), hub, node)
        }
      }
    }

    return
  }

  labels.insert(offer.node, [offer.hub], @hub_table.codes)
  proof labels.stays_true(
    old labels,
    offer.node,
    [offer.hub],
    @graph(),
    @hub_table.codes,
    @hub_table.tags,
  )
  row = @direction.links.row(offer.node)
  budget.spend(visits: 1, entries: row.size)
  spec rest = offers
  for at, next in row {
    invariant every other: Offer {
      offers.has(other)
        == (rest.has(other) or (other.hub == offer.hub and row[..at].has(other.node)))
    }

    offers.push(Offer { hub: offer.hub, node: next })
  }

  proof @stay_due(rest, offer, offers, old labels, labels)
}

// Whether the node's label lacks the hub, and shows nothing heavier between them.
inline fn Repair.is_wanted(
  self,
  offer: Offer,
  labels: LabelTable,
  opposite: LabelTable,
  edit budget: Budget,
) -> Bool {
  proved require @is_valid() and leads(@graph().links, offer.hub, offer.node)
  proved require @graph().allows_all(labels.labels)
    and @graph().flipped().allows_all(opposite.labels)
  claim if result {
    @graph().allows(offer.hub, offer.node) and not labels.labels[offer.node].has(offer.hub)
  } else {
    accounts_for(labels.labels, @graph().links, @graph().weights, offer.hub, offer.node)
  }

  Offer { hub, node } = offer
  if @hub_table.weight(hub) < @hub_table.weight(node) {
    proof @graph().needed_or_outweighed(hub, node)
    return false
  }

  (label, beyond_hub) = (labels.label(node), opposite.label(hub))
  budget.spend(visits: 1, entries: min(label.size, beyond_hub.size))
  proof @graph().shared_hubs_outweigh(hub, node)
  not is_listed(hub, label) and not share_other(beyond_hub, label, hub)
}

// An offer has become an entry, and has been passed on along each link.
proof fn Repair.stay_due(
  self,
  rest: [Offer],
  taken: Offer,
  offers: [Offer],
  before: LabelTable,
  after: LabelTable,
) {
  require are_due(rest + [taken], before.labels, @graph()),
    after.has_gained(before, taken.node, [taken.hub], @hub_table.codes)
  require every other: Offer {
    offers.has(other)
      == (rest.has(other)
        or (other.hub == taken.hub and @graph().links[taken.node].has(other.node)))
  }

  claim are_due(offers, after.labels, @graph())

  prove every offer in offers { leads(@graph().links, offer.hub, offer.node) } by {
    if not rest.has(offer) {
      leads_one_further(@graph().links, taken.hub, taken.node, offer.node)
    }
  }

  prove every hub: Node {
    every node: Node {
      if is_covered(rest + [taken], before.labels, @graph(), hub, node) {
        is_covered(offers, after.labels, @graph(), hub, node)
      }
    }
  }
}
