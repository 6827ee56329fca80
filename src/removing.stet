// Keeps the labels up to date as edges are removed. It first looks for a way around each edge, then
// mends the labels if some were cuts, and builds them afresh if either takes too long.
import ./affected { Affected }
import ./budget { Budget }
import ./digraph { Digraph }
import ./labels { Labels }
import ./links { Link, Node, turned_around }
import ./loss { Loss }
import ./mending
import ./paths
import ./routes { Routes }
import ./walks { leads }

// Catches up with edges that have just been removed from the graph, and returns whether any
// reachability went with them. Once the budget is spent, it turns to a build.
internal fn lose_edges(
  edit labels: Labels,
  before: ProofOnly<Digraph>,
  graph: Digraph,
  gone: [Link],
  edit budget: Budget,
) -> Bool {
  proved require labels.are_right_and_within_limit(before) and graph.removes_edges(before, gone)
  claim labels.are_right_and_within_limit(graph) and (result or identical(labels, old labels))
  claim result == any edge in gone { not leads(graph.successors.rows, edge.0, edge.1) }
  claim result or every a: Int {
    every b: Int {
      leads(graph.successors.rows, a, b) == leads(before.successors.rows, a, b)
    }
  }

  proof outlast_removal(labels, before, graph, gone)
  if cuts_among(labels, gone, graph, edit budget) is some(cuts) {
    if cuts.is_empty() { return false }
    if not mend(edit labels, before, graph, cuts, edit budget)
        or labels.entry_count() > labels.entry_limit() {
      labels = Labels.of(graph)
    }

    return true
  }

  // Fresh labels settle all the edges at once, but if nothing was lost the old ones have to stay.
  fresh = Labels.of(graph)
  proof fresh.agree_with_search(graph)
  if gone.all(((from, to)) => fresh.share_hub(from, to)) { return false }
  labels = fresh
  true
}

// Labels miss nothing after a removal, and are still right if there's a way around every edge.
proof fn outlast_removal(labels: Labels, before: Digraph, graph: Digraph, gone: [Link]) {
  require labels.are_right_and_within_limit(before), graph.removes_edges(before, gone)

  links = graph.successors.rows
  has_no_cut = every edge in gone { leads(links, edge.0, edge.1) }
  claim labels.miss_nothing(graph) and walks.is_part_of(links, before.successors.rows)
  claim every a: Node {
    every b: Node {
      if walks.is_link(links, a, b) { leads(links, a, b) }
    }
  }

  claim if has_no_cut {
    labels.are_right_and_within_limit(graph) and every a: Int {
      every b: Int { leads(links, a, b) == leads(before.successors.rows, a, b) }
    }
  }

  labels.agree_with_search(before)
  prove every a, targets in links {
    every b in targets { walks.is_link(before.successors.rows, a, b) }
  }

  prove every a: Node {
    every b: Node {
      if leads(links, a, b) { leads(before.successors.rows, a, b) }
    }
  } by {
    walks.still_leads(links, before.successors.rows, a, b)
  }

  prove every a: Node {
    every b: Node {
      if walks.is_link(links, a, b) { leads(links, a, b) }
    }
  } by {
    walks.leads_to_itself(links, a)
    walks.leads_one_further(links, a, a, b)
  }

  if has_no_cut {
    down = loss_of(labels, before, graph, [])
    down.mirrors_flipped([])
    down.changes_nothing(labels.incoming, labels.hub_table.codes, labels.hub_table.tags)
    down.flipped([]).changes_nothing(labels.outgoing, labels.hub_table.codes, labels.hub_table.tags)
  }
}

spec fn loss_of(labels: Labels, before: Digraph, graph: Digraph, cuts: [Link]) -> Loss {
  Loss { was: labels.ranked(before), now: labels.ranked(graph), cuts }
}

// The removed edges that there's no way around, or none if the budget runs out.
fn cuts_among(labels: Labels, gone: [Link], graph: Digraph, edit budget: Budget) -> List<Link>? {
  spec links = graph.successors.rows

  proved require labels.miss_nothing(graph)
  proved require every edge in gone { edge.0 < links.size and edge.1 < links.size }
  claim if result is some(cuts) {
    every edge: Link {
      cuts.has(edge) == (gone.has(edge) and not leads(links, edge.0, edge.1))
    }
  }

  // Starting the searches is paid for first, so that a long list goes straight to a build.
  budget.spend(visits: 32 * gone.size)
  var cuts = List<Link>()
  for (from, to) in gone {
    if budget.is_spent() { return none }
    if not paths.has_way(graph, labels, from, to, edit budget) { cuts.push((from, to)) }
  }

  cuts
}

// Returns false if the budget runs out, and then the labels have to be rebuilt.
fn mend(
  edit labels: Labels,
  before: ProofOnly<Digraph>,
  graph: Digraph,
  cuts: [Link],
  edit budget: Budget,
) -> Bool {
  proved require labels.are_right(before) and loss_of(labels, before, graph, cuts).is_valid()
  claim if result { labels.are_right(graph) }

  back_cuts = turned_around(cuts)
  down: ProofOnly<Loss> = proof_only(loss_of(labels, before, graph, cuts))
  up: ProofOnly<Loss> = proof_only(down.flipped(back_cuts))
  proof down.mirrors_flipped(back_cuts)
  downward = affected.Side {
    links: graph.successors,
    back_links: graph.predecessors,
    labels: labels.incoming,
    opposite: labels.outgoing,
    weights: labels.hub_table.weights,
    cuts,
    loss: down,
  }

  upward = affected.Side {
    links: graph.predecessors,
    back_links: graph.successors,
    labels: labels.outgoing,
    opposite: labels.incoming,
    weights: labels.hub_table.weights,
    cuts: back_cuts,
    loss: up,
  }

  Affected { behind, ahead } = Affected.of(downward, upward, edit budget) else return false
  routes_down = Routes.of(downward, behind, ahead.nodes, edit budget) else return false
  routes_up = Routes.of(upward, ahead, behind.nodes, edit budget) else return false
  mending.mend(
    edit labels.incoming,
    edit labels.outgoing,
    mending.Side {
      links: graph.successors,
      back_links: graph.predecessors,
      weights: labels.hub_table.weights,
      codes: labels.hub_table.codes,
      hubs: behind,
      nodes: ahead,
      routes: routes_down,
      graph: proof_only(down.now),
      tags: proof_only(labels.hub_table.tags),
    },
    mending.Side {
      links: graph.predecessors,
      back_links: graph.successors,
      weights: labels.hub_table.weights,
      codes: labels.hub_table.codes,
      hubs: ahead,
      nodes: behind,
      routes: routes_up,
      graph: proof_only(up.now),
      tags: proof_only(labels.hub_table.tags),
    },
    edit budget,
    down,
    up,
  )
}
