// Mends the labels after a cut. It drops every entry for an affected pair, and then spreads those
// hubs again from the labels that still have them.
import ./budget { Budget }
import ./header { Code }
import ./holders
import ./intersection { share_other }
import ./label_table { LabelTable }
import ./links { Link, Links, Node, turned_around }
import ./node_set { NodeSet }
import ./ranking { Weights }

// One direction. The affected entries are those for one of the hubs, at one of the nodes.
pub data Side {
  links: read Links,
  back_links: read Links,
  weights: read Weights,
  codes: [Code],
  hubs: read NodeSet,
  nodes: read NodeSet,
}

// A hub that leads to a node, whose label may need it.
type Offer { hub: Node, node: Node }

// Returns false if the budget runs out, and then the labels are of no use.
internal simd fn mend(
  edit incoming: LabelTable,
  edit outgoing: LabelTable,
  down: Side,
  up: Side,
  edit budget: Budget,
) -> Bool {
  down.drop_entries(edit incoming, edit budget)
  up.drop_entries(edit outgoing, edit budget)
  var downward = down.first_offers(incoming, edit budget) else return false
  var upward = up.first_offers(outgoing, edit budget) else return false

  // Any order gives right answers. Heaviest first, a hub finds those that can stop it in place.
  while not downward.is_empty() or not upward.is_empty() {
    if budget.is_spent() { return false }
    if down.last_weight(downward) >= up.last_weight(upward) {
      down.settle_last(edit downward, edit incoming, outgoing, edit budget)
    } else {
      up.settle_last(edit upward, edit outgoing, incoming, edit budget)
    }
  }

  true
}

fn Side.drop_entries(self, edit labels: LabelTable, edit budget: Budget) {
  for node in @nodes.nodes {
    budget.spend(visits: 1, entries: 2 * labels.label(node).size)
    labels.remove(node, @hubs, @codes)
  }
}

// Offers each node itself, and the hubs that are one link before it. The heaviest come last.
fn Side.first_offers(self, labels: LabelTable, edit budget: Budget) -> List<Offer>? {
  var offers = @nodes.nodes.filter(node => @hubs.has(node)).map(node => Offer { hub: node, node })
  for (source, node) in @ways_in(labels, edit budget) {
    label = labels.label(source)
    budget.spend(visits: 1, entries: label.size)
    if budget.is_spent() { return none }
    for hub in label {
      if @hubs.has(hub) {
        offers.push(Offer { hub, node })
        budget.spend(visits: 1)
      }
    }
  }

  offers.sort_by_int(offer => @weights.at(offer.hub))
  offers
}

// The links that may bring one of the hubs to one of the nodes. A popular node has thousands of
// links, of which few do, so it first tries to find them for less from the hubs' end.
fn Side.ways_in(self, labels: LabelTable, edit budget: Budget) -> List<Link> {
  trial_visits = @nodes.nodes.sum(node => @back_links.row(node).size) / 4
  budget.spend(trial_visits)

  var trial = Budget.for_visits(trial_visits)
  if holders.search(@links, labels, @hubs.nodes + @nodes.nodes, @hubs, edit trial)
      is some(sources) {
    return @links.all_from(sources.nodes).filter(link => @nodes.has(link.1))
  }

  turned_around(@back_links.all_from(@nodes.nodes))
}

inline fn Side.last_weight(self, offers: [Offer]) -> Int {
  if offers.last() is some(offer) { @weights.at(offer.hub) } else { -1 }
}

// Takes up the last offer, unless the node's label has its hub or can do without, and passes it on.
inline fn Side.settle_last(
  self,
  edit offers: List<Offer>,
  edit labels: LabelTable,
  opposite: LabelTable,
  edit budget: Budget,
) {
  Offer { hub, node } = offers.pop() else return
  if @weights.at(hub) < @weights.at(node) { return }

  (label, beyond_hub) = (labels.label(node), opposite.label(hub))
  budget.spend(visits: 1, entries: min(label.size, beyond_hub.size) + label.size / 16)
  if label.has(hub) or share_other(beyond_hub, label, hub) { return }

  labels.insert(node, [hub], @codes)
  row = @links.row(node)
  budget.spend(visits: 1, entries: row.size)
  for next in row { offers.push(Offer { hub, node: next }) }
}
