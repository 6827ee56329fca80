// Finds which of the hubs behind some cuts still lead to a node that has many links, while the
// labels are still as they were.
//
// A node that reads much of the graph is ahead of nearly every cut. It's far quicker to ask about
// each hub than to see what each of its links brings.
import ./affected { Damage }
import ./budget { Budget }
import ./links { Link, Node }
import ./node_set { NodeSet }
import ./ranked { Ranked }
import ./walks { Steps, is_link, leads, leads_back, leads_one_further, leads_through, leads_within }

pub data Routes {
  // Each hub that leads to a node that was asked about, and that node.
  known: List<Link>,
  // The nodes that weren't asked about.
  unasked: List<Node>,
}

// They're all true, and none is missing from one of the hubs to a node that was asked about.
pub spec fn Routes.cover(self, graph: Ranked, hubs: [Node], nodes: [Node]) -> Bool {
  (every route in @known { leads(graph.links, route.0, route.1) })
    and every node in nodes { @cover_node(graph, hubs, node) }
}

spec fn Routes.cover_node(self, graph: Ranked, hubs: [Node], node: Node) -> Bool {
  @unasked.has(node) or every hub in hubs {
    if leads(graph.links, hub, node) { @known.has((hub, node)) }
  }
}

// Returns none if the budget runs out.
internal fn Routes.of(
  damage: Damage,
  hubs: NodeSet,
  nodes: [Node],
  edit budget: Budget,
) -> Routes? {
  proved require damage.is_valid() and damage.loss.affects_only(hubs.nodes, nodes)
  claim if result is some(routes) { routes.cover(damage.loss.now, hubs.nodes, nodes) }

  var routes = Routes { known: [], unasked: [] }
  for node in nodes {
    if budget.is_spent() { return none }
    if try_asking(damage, hubs, node, edit budget) is some(leading) {
      routes.known += leading.map(hub => (hub, node))
    } else {
      routes.unasked.push(node)
    }

    prove routes.cover_node(damage.loss.now, hubs.nodes, node)
  }

  routes
}

// Whatever led to the node still does, unless it's one of the hubs.
spec fn spares_others(damage: Damage, hubs: [Node], node: Node) -> Bool {
  damage.is_valid() and every other: Node {
    if max(other, node) < damage.direction.links.rows.size
        and not hubs.has(other)
        and leads(damage.loss.was.links, other, node) {
      leads(damage.loss.now.links, other, node)
    }
  }
}

spec fn are_leading(graph: Ranked, leading: [Node], hubs: [Node], node: Node) -> Bool {
  every hub: Node {
    leading.has(hub) == (hubs.has(hub) and leads(graph.links, hub, node))
  }
}

// Those of the hubs that still lead to the node, or none if its links are likely to be quicker.
inline fn try_asking(
  damage: Damage,
  hubs: NodeSet,
  node: Node,
  edit budget: Budget,
) -> List<Node>? {
  proved require spares_others(damage, hubs.nodes, node)
  claim if result is some(leading) { are_leading(damage.loss.now, leading, hubs.nodes, node) }

  link_count = damage.direction.back_links.row(node).size
  if link_count <= 16 { return none }

  // Each link may bring a whole label to visit the node, and each hub takes a few queries.
  most_visits = link_count * damage.labels.entry_count / damage.direction.links.node_count()
  if most_visits < 8 * hubs.nodes.size { return none }

  var trial = budget.lend(most_visits)
  leading = still_leading(damage, hubs, node, edit trial)
  budget.take_back(trial)
  leading
}

// The same, or none if the budget runs out.
simd fn still_leading(
  damage: Damage,
  hubs: NodeSet,
  node: Node,
  edit budget: Budget,
) -> List<Node>? {
  spec graph = damage.loss.now

  proved require spares_others(damage, hubs.nodes, node) and node < graph.links.size
  claim if result is some(leading) { are_leading(graph, leading, hubs.nodes, node) }

  var found = Set<Node>()
  for at, hub in hubs.nodes {
    invariant all_lead(graph, found, hubs.nodes, node)
    invariant every done in hubs.nodes[..at] {
      found.has(done) or relies_on_hubs(graph, hubs.nodes, done, node)
    }

    if try gets_there_alone(damage, hubs, hub, node, edit budget) { found.add(hub) }
  }

  // The others need a link to one that has been found.
  var pending = found.keys()
  while pending.pop() is some(hub) {
    invariant all_lead(graph, found, hubs.nodes, node)
      and every other in pending { found.has(other) }
    invariant every other in hubs.nodes {
      found.has(other) or relies_on_hubs(graph, hubs.nodes, other, node)
    }

    invariant every other in found {
      pending.has(other) or has_sources(graph, found, hubs.nodes, other)
    }

    sources = damage.direction.back_links.row(hub)
    budget.spend(visits: 1, entries: sources.size)
    if budget.is_spent() { return none }
    prove leads(graph.links, hub, node)
    prove every source in sources { leads(graph.links, source, node) } by {
      prove is_link(graph.back_links, hub, source) and is_link(graph.links, source, hub)
      walks.leads_to_itself(graph.links, source)
      leads_one_further(graph.links, source, source, hub)
      leads_through(graph.links, source, hub, node)
    }

    fresh = sources.filter(source => hubs.has(source) and not found.has(source))
    found.extend(fresh)
    pending += fresh
  }

  prove every hub in hubs.nodes {
    if leads(graph.links, hub, node) { found.has(hub) }
  } by {
    leads_back(graph.links, graph.back_links, hub, node)
    prove every steps: Steps {
      if leads_within(graph.back_links, node, hub, steps.count) { found.has(hub) }
    } by {
      is_found_within(graph, found, hubs.nodes, hub, node, steps.count)
    }
  }

  found.keys()
}

spec fn all_lead(graph: Ranked, found: Set<Node>, hubs: [Node], node: Node) -> Bool {
  every hub in found { hubs.has(hub) and leads(graph.links, hub, node) }
}

// If the hub leads to the node at all, its first step is to another hub.
spec fn relies_on_hubs(graph: Ranked, hubs: [Node], hub: Node, node: Node) -> Bool {
  hub != node and every next: Node {
    if is_link(graph.links, hub, next) and leads(graph.links, next, node) { hubs.has(next) }
  }
}

// Each of the hubs that links to this one has been found.
spec fn has_sources(graph: Ranked, found: Set<Node>, hubs: [Node], hub: Node) -> Bool {
  every source in hubs {
    if is_link(graph.back_links, hub, source) { found.has(source) }
  }
}

proof fn is_found_within(
  graph: Ranked,
  found: Set<Node>,
  hubs: [Node],
  hub: Node,
  node: Node,
  steps: Int,
) {
  require graph.is_valid(), hubs.has(hub), leads_within(graph.back_links, node, hub, steps)
  require every other in hubs { found.has(other) or relies_on_hubs(graph, hubs, other, node) }
  require every other in found { has_sources(graph, found, hubs, other) }
  claim found.has(hub)
  decreases steps

  if found.has(hub) { return }
  prove every next in 0..graph.back_links.size {
    if is_link(graph.back_links, next, hub)
        and leads_within(graph.back_links, node, next, steps - 1) {
      found.has(hub)
    }
  } by {
    leads_back(graph.back_links, graph.links, node, next)
    is_found_within(graph, found, hubs, Node(next), node, steps - 1)
  }
}

// Whether the hub links to the node, or to one that led there and has lost nothing. It's none if
// the budget runs out.
inline fn gets_there_alone(
  damage: Damage,
  hubs: NodeSet,
  hub: Node,
  node: Node,
  edit budget: Budget,
) -> Bool? {
  spec was = damage.loss.was
  spec now = damage.loss.now

  proved require spares_others(damage, hubs.nodes, node) and node < now.links.size
  claim if result is some(does) {
    if does { leads(now.links, hub, node) } else { relies_on_hubs(now, hubs.nodes, hub, node) }
  }

  row = damage.direction.links.row(hub)
  proof walks.leads_to_itself(now.links, node)
  prove every next in row {
    if leads(now.links, next, node) {
      leads(now.links, hub, node) and leads(was.links, hub, node) and leads(was.links, next, node)
    }
  } by {
    leads_one_further(now.links, hub, hub, next)
    leads_through(now.links, hub, next, node)
    walks.still_leads(now.links, was.links, hub, node)
    walks.still_leads(now.links, was.links, next, node)
  }

  if hub == node or row.has(node) { return true }
  if not try led(damage, hub, node, edit budget) { return false }
  for at, next in row {
    invariant every done in row[..at] { hubs.nodes.has(done) or not leads(was.links, done, node) }

    if not hubs.has(next) and try led(damage, next, node, edit budget) { return true }
  }

  false
}

inline fn led(damage: Damage, from: Node, to: Node, edit budget: Budget) -> Bool? {
  proved require damage.is_valid()
  claim if result is some(did) { did == leads(damage.loss.was.links, from, to) }

  budget.spend(visits: 1, entries: min(damage.opposite.run(from).size, damage.labels.run(to).size))
  if budget.is_spent() { return none }
  damage.led(from, to)
}
