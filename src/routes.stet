// Finds which of the hubs behind some cuts still get back to each node ahead of them. There are
// three ways, and a node is settled by the first that works for it.
//
// 1. Ask about each hub (`ask_if_quicker`). This is tried for a node with many links into it, such
//    as one that reads much of the graph, if the hubs are few. It needs the labels as they were, so
//    `Routes.of` does it before any entry is dropped.
// 2. Search on from the hubs, through the labels that still have them (`search_from_hubs`). This is
//    tried once for all the other nodes, since few of the links into them may bring a hub.
// 3. Take every link into those nodes, which always works.
//
// The first two are trials: each borrows from the removal's budget, and is given up if that runs
// out. The first finds the hubs themselves. The other two find links, in `Routes.links_in`, and
// mending then reads which hubs each link brings.
import ./affected { Damage }
import ./budget { Budget, steps_for }
import ./coverage { Label }
import ./direction { Direction }
import ./holders
import ./label_table { LabelTable }
import ./links { Link, Node, turned_around }
import ./node_set { NodeSet }
import ./ranked { Ranked }
import ./walks {
  Steps, is_link, leads, leads_back, leads_one_further, leads_through, leads_to_itself,
  leads_within,
}

// These three were just measured. Another value would change no answer, but it could change which
// removals run out of budget, and so their labels.

// A node with no more links into it than this is never asked about.
const few_links = 16

// Asking about one hub takes a few queries, which come to about this many visits.
const visits_per_hub = 8

// The search from the hubs gets one visit for this many of the links that it could spare.
const links_per_trial_visit = 4

// A hub that leads to a node, whose label may need it.
pub data Offer { hub: Node, node: Node }

pub type Routes {
  // What asking found: every hub that leads to a node that it settled.
  pub readonly offers: List<Offer>,
  // The other nodes, which get their hubs by the links into them.
  by_links: List<Node>,
}

// The offers are true, and none is missing but for the nodes that go by their links.
pub spec fn Routes.cover(self, graph: Ranked, hubs: [Node], nodes: [Node]) -> Bool {
  (every offer in @offers { leads(graph.links, offer.hub, offer.node) })
    and every node in nodes { @cover_node(graph, hubs, node) }
}

spec fn Routes.cover_node(self, graph: Ranked, hubs: [Node], node: Node) -> Bool {
  @by_links.has(node) or every hub in hubs {
    if leads(graph.links, hub, node) { @offers.has(Offer { hub, node }) }
  }
}

// Settles the nodes that it can by the first way. Returns none if the budget runs out.
internal fn Routes.of(
  damage: Damage,
  hubs: NodeSet,
  nodes: [Node],
  edit budget: Budget,
) -> Routes? {
  proved require damage.is_valid() and damage.loss.affects_only(hubs.nodes, nodes)
  claim if result is some(routes) { routes.cover(damage.loss.now, hubs.nodes, nodes) }

  var routes = Routes { offers: [], by_links: [] }
  for node in nodes {
    if budget.is_spent() { return none }
    if ask_if_quicker(damage, hubs, node, edit budget) is some(leading) {
      routes.offers += leading.map(hub => Offer { hub, node })
    } else {
      routes.by_links.push(node)
    }

    prove routes.cover_node(damage.loss.now, hubs.nodes, node)
  }

  routes
}

// The labels have every entry that's needed, except for one of the hubs at one of the nodes.
pub spec fn lack_only(labels: [Label], graph: Ranked, hubs: [Node], nodes: [Node]) -> Bool {
  labels.size == graph.weights.size and every hub: Node {
    every node: Node {
      if graph.needs(hub, node) { labels[node].has(hub) or (hubs.has(hub) and nodes.has(node)) }
    }
  }
}

// They're links, and have every one that goes from a node that needs one of the hubs to a node that
// goes by its links.
pub spec fn Routes.are_links_in(
  self,
  links: [Link],
  graph: Ranked,
  hubs: [Node],
  nodes: [Node],
) -> Bool {
  (every link in links { is_link(graph.links, link.0, link.1) }) and every hub in hubs {
    every source: Node {
      every node in nodes {
        if @by_links.has(node) and graph.needs(hub, source) and is_link(graph.links, source, node) {
          links.has((source, node))
        }
      }
    }
  }
}

// Returns the links that may bring a hub to one of the other nodes, by the second way or else the
// third. The affected entries have been dropped from the labels by now.
internal fn Routes.links_in(
  self,
  direction: Direction,
  labels: LabelTable,
  hubs: NodeSet,
  nodes: NodeSet,
  edit budget: Budget,
  graph: ProofOnly<Ranked>,
) -> List<Link> {
  proved require graph.is_valid() and lack_only(labels.labels, graph, hubs.nodes, nodes.nodes)
  proved require direction.links.rows == graph.links
    and direction.back_links.rows == graph.back_links
  claim @are_links_in(result, graph, hubs.nodes, nodes.nodes)

  // This loan isn't taken back. It's the charge for finding the links, whichever way does.
  link_count = @by_links.sum(node => direction.back_links.row(node).size)
  var trial = budget.lend(steps_for(link_count / links_per_trial_visit))
  if search_from_hubs(direction, labels, hubs, nodes, edit trial, graph) is some(sources) {
    return direction.links.all_from(sources.nodes).filter(link => nodes.has(link.1))
  }

  turned_around(direction.back_links.all_from(@by_links))
}

// Finds every node that needs one of the hubs, among others, or none if the budget runs out.
inline fn search_from_hubs(
  direction: Direction,
  labels: LabelTable,
  hubs: NodeSet,
  nodes: NodeSet,
  edit budget: Budget,
  graph: ProofOnly<Ranked>,
) -> NodeSet? {
  proved require graph.is_valid() and lack_only(labels.labels, graph, hubs.nodes, nodes.nodes)
  proved require direction.links.rows == graph.links
  claim if result is some(found) {
    every hub in hubs.nodes {
      every source: Node {
        if graph.needs(hub, source) { found.nodes.has(source) }
      }
    }
  }

  sources = try holders.search(direction.links, labels, hubs.nodes + nodes.nodes, hubs, edit budget)
  prove every hub in hubs.nodes {
    every source: Node {
      if graph.needs(hub, source) { sources.nodes.has(source) }
    }
  } by {
    leads_to_itself(graph.links, hub)
    prove every node in nodes.nodes { sources.nodes.has(node) }
    graph.follows_to(graph.links, sources.nodes, hub, hub, source)
  }

  sources
}

// Whatever led to the node still does, unless it's one of the hubs.
spec fn spares_others(damage: Damage, hubs: [Node], node: Node) -> Bool {
  damage.is_valid() and every other: Node {
    if max(other, node) < damage.loss.now.links.size
        and not hubs.has(other)
        and leads(damage.loss.was.links, other, node) {
      leads(damage.loss.now.links, other, node)
    }
  }
}

spec fn are_leading(graph: Ranked, leading: [Node], hubs: [Node], node: Node) -> Bool {
  every hub: Node {
    leading.has(hub) == (hubs.has(hub) and leads(graph.links, hub, node))
  }
}

// Those of the hubs that still lead to the node, or none if its links are likely to be quicker.
inline fn ask_if_quicker(
  damage: Damage,
  hubs: NodeSet,
  node: Node,
  edit budget: Budget,
) -> List<Node>? {
  proved require spares_others(damage, hubs.nodes, node)
  claim if result is some(leading) { are_leading(damage.loss.now, leading, hubs.nodes, node) }

  link_count = damage.direction.back_links.row(node).size
  if link_count <= few_links { return none }

  // Each link may bring a whole label to visit the node.
  most_visits = link_count * damage.labels.entry_count / damage.direction.links.node_count()
  if most_visits < visits_per_hub * hubs.nodes.size { return none }

  var trial = budget.lend(min(steps_for(most_visits), budget.steps))
  leading = still_leading(damage, hubs, node, edit trial)
  budget.take_back(trial)
  leading
}

// The same, or none if the budget runs out.
simd fn still_leading(
  damage: Damage,
  hubs: NodeSet,
  node: Node,
  edit budget: Budget,
) -> List<Node>? {
  spec graph = damage.loss.now

  proved require spares_others(damage, hubs.nodes, node) and node < graph.links.size
  claim if result is some(leading) { are_leading(graph, leading, hubs.nodes, node) }

  var found = Set<Node>()
  for at, hub in hubs.nodes {
    invariant all_lead(graph, found, hubs.nodes, node)
    invariant every done in hubs.nodes[..at] {
      found.has(done) or relies_on_hubs(graph, hubs.nodes, done, node)
    }

    if try gets_there_alone(damage, hubs, hub, node, edit budget) { found.add(hub) }
  }

  // The others need a link to one that has been found.
  var pending = found.keys()
  while pending.pop() is some(hub) {
    invariant all_lead(graph, found, hubs.nodes, node)
      and every other in pending { found.has(other) }
    invariant every other in hubs.nodes {
      found.has(other) or relies_on_hubs(graph, hubs.nodes, other, node)
    }

    invariant every other in found {
      pending.has(other) or has_sources(graph, found, hubs.nodes, other)
    }

    sources = damage.direction.back_links.row(hub)
    budget.spend(visits: 1, entries: sources.size)
    if budget.is_spent() { return none }
    prove leads(graph.links, hub, node)
    prove every source in sources { leads(graph.links, source, node) } by {
      prove is_link(graph.back_links, hub, source) and is_link(graph.links, source, hub)
      leads_to_itself(graph.links, source)
      leads_one_further(graph.links, source, source, hub)
      leads_through(graph.links, source, hub, node)
    }

    fresh = sources.filter(source => hubs.has(source) and not found.has(source))
    found.extend(fresh)
    pending += fresh
  }

  prove every hub in hubs.nodes {
    if leads(graph.links, hub, node) { found.has(hub) }
  } by {
    leads_back(graph.links, graph.back_links, hub, node)
    prove every steps: Steps {
      if leads_within(graph.back_links, node, hub, steps.count) { found.has(hub) }
    } by {
      is_found_within(graph, found, hubs.nodes, hub, node, steps.count)
    }
  }

  found.keys()
}

spec fn all_lead(graph: Ranked, found: Set<Node>, hubs: [Node], node: Node) -> Bool {
  every hub in found { hubs.has(hub) and leads(graph.links, hub, node) }
}

// If the hub leads to the node at all, its first step is to another hub.
spec fn relies_on_hubs(graph: Ranked, hubs: [Node], hub: Node, node: Node) -> Bool {
  hub != node and every next: Node {
    if is_link(graph.links, hub, next) and leads(graph.links, next, node) { hubs.has(next) }
  }
}

// Each of the hubs that links to this one has been found.
spec fn has_sources(graph: Ranked, found: Set<Node>, hubs: [Node], hub: Node) -> Bool {
  every source in hubs {
    if is_link(graph.back_links, hub, source) { found.has(source) }
  }
}

proof fn is_found_within(
  graph: Ranked,
  found: Set<Node>,
  hubs: [Node],
  hub: Node,
  node: Node,
  steps: Int,
) {
  require graph.is_valid(), hubs.has(hub), leads_within(graph.back_links, node, hub, steps)
  require every other in hubs { found.has(other) or relies_on_hubs(graph, hubs, other, node) }
  require every other in found { has_sources(graph, found, hubs, other) }
  claim found.has(hub)
  decreases steps

  if found.has(hub) { return }
  prove every next in 0..graph.back_links.size {
    if is_link(graph.back_links, next, hub)
        and leads_within(graph.back_links, node, next, steps - 1) {
      found.has(hub)
    }
  } by {
    leads_back(graph.back_links, graph.links, node, next)
    is_found_within(graph, found, hubs, Node(next), node, steps - 1)
  }
}

// Whether the hub links to the node, or to one that led there and has lost nothing. It's none if
// the budget runs out.
inline fn gets_there_alone(
  damage: Damage,
  hubs: NodeSet,
  hub: Node,
  node: Node,
  edit budget: Budget,
) -> Bool? {
  spec was = damage.loss.was
  spec now = damage.loss.now

  proved require spares_others(damage, hubs.nodes, node) and node < now.links.size
  claim if result is some(does) {
    if does { leads(now.links, hub, node) } else { relies_on_hubs(now, hubs.nodes, hub, node) }
  }

  row = damage.direction.links.row(hub)
  proof leads_to_itself(now.links, node)
  prove every next in row {
    if leads(now.links, next, node) {
      leads(now.links, hub, node) and leads(was.links, hub, node) and leads(was.links, next, node)
    }
  } by {
    leads_one_further(now.links, hub, hub, next)
    leads_through(now.links, hub, next, node)
    walks.still_leads(now.links, was.links, hub, node)
    walks.still_leads(now.links, was.links, next, node)  // A way that remains was there before.
  }

  if hub == node or row.has(node) { return true }
  if not try led(damage, hub, node, edit budget) { return false }
  for at, next in row {
    invariant every done in row[..at] { hubs.nodes.has(done) or not leads(was.links, done, node) }

    if not hubs.has(next) and try led(damage, next, node, edit budget) { return true }
  }

  false
}

inline fn led(damage: Damage, from: Node, to: Node, edit budget: Budget) -> Bool? {
  proved require damage.is_valid()
  claim if result is some(did) { did == leads(damage.loss.was.links, from, to) }

  budget.spend(visits: 1, entries: min(damage.opposite.run(from).size, damage.labels.run(to).size))
  if budget.is_spent() { return none }
  damage.led(from, to)
}
