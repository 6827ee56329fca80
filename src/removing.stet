// Keeps the labels up to date as edges are removed. It first looks for a way around each edge, then
// mends the labels if some were cuts, and builds them afresh if either takes too long.
import ./affected { loss_of }
import ./budget { Budget }
import ./digraph { Digraph }
import ./labels { Labels }
import ./links { Link, Node }
import ./mending
import ./paths
import ./walks { leads, path_leads }

// Catches up with edges that have just been removed from the graph, and returns whether any
// reachability went with them. Once the budget is spent, it turns to a build.
internal fn lose_edges(
  edit labels: Labels,
  before: ProofOnly<Digraph>,
  graph: Digraph,
  gone: [Link],
  edit budget: Budget,
) -> Bool {
  proved require labels.are_right_and_within_limit(before) and graph.removes_edges(before, gone)
  claim labels.are_right_and_within_limit(graph) and (result or identical(labels, old labels))
  claim result == any edge in gone { not leads(graph.successors.rows, edge.0, edge.1) }
  claim result or every a: Int {
    every b: Int {
      leads(graph.successors.rows, a, b) == leads(before.successors.rows, a, b)
    }
  }

  proof outlast_removal(labels, before, graph, gone)
  if cuts_among(labels, gone, graph, edit budget) is some(cuts) {
    if cuts.is_empty() { return false }
    if not mending.mend(edit labels, before, graph, cuts, edit budget)
        or labels.entry_count() > labels.entry_limit() {
      labels = Labels.of(graph)
    }

    return true
  }

  // Fresh labels settle all the edges at once, but if nothing was lost the old ones have to stay.
  fresh = Labels.of(graph)
  proof fresh.agree_with_search(graph)
  if gone.all(((from, to)) => fresh.share_hub(from, to)) { return false }
  labels = fresh
  true
}

// Labels miss nothing after a removal, and are still right if there's a way around every edge.
proof fn outlast_removal(labels: Labels, before: Digraph, graph: Digraph, gone: [Link]) {
  require labels.are_right_and_within_limit(before), graph.removes_edges(before, gone)

  links = graph.successors.rows
  has_no_cut = every edge in gone { leads(links, edge.0, edge.1) }
  claim labels.miss_nothing(graph) and walks.is_part_of(links, before.successors.rows)
  claim every a: Node {
    every b: Node {
      if walks.is_link(links, a, b) { leads(links, a, b) }
    }
  }

  claim if has_no_cut {
    labels.are_right_and_within_limit(graph) and every a: Int {
      every b: Int { leads(links, a, b) == leads(before.successors.rows, a, b) }
    }
  }

  labels.agree_with_search(before)
  prove every a, targets in links {
    every b in targets { walks.is_link(before.successors.rows, a, b) }
  }

  prove every a: Node {
    every b: Node {
      if leads(links, a, b) { leads(before.successors.rows, a, b) }
    }
  } by {
    walks.still_leads(links, before.successors.rows, a, b)
  }

  prove every a: Node {
    every b: Node {
      if walks.is_link(links, a, b) { leads(links, a, b) }
    }
  } by {
    walks.leads_to_itself(links, a)
    walks.leads_one_further(links, a, a, b)
  }

  if has_no_cut {
    down = loss_of(labels, before, graph, [])
    down.mirrors_flipped([])
    down.changes_nothing(labels.incoming, labels.hub_table.codes, labels.hub_table.tags)
    down.flipped([]).changes_nothing(labels.outgoing, labels.hub_table.codes, labels.hub_table.tags)
  }
}

// What it's charged to start the search for a way around one edge. The value was just measured.
const visits_per_search = 32

// The removed edges that there's no way around, or none if the budget runs out.
fn cuts_among(labels: Labels, gone: [Link], graph: Digraph, edit budget: Budget) -> List<Link>? {
  spec links = graph.successors.rows

  proved require labels.miss_nothing(graph)
  proved require every edge in gone { edge.0 < links.size and edge.1 < links.size }
  claim if result is some(cuts) {
    every edge: Link {
      cuts.has(edge) == (gone.has(edge) and not leads(links, edge.0, edge.1))
    }
  }

  // Starting the searches is paid for first, so that a long list goes straight to a build.
  budget.spend(visits: visits_per_search * gone.size)
  var cuts = List<Link>()
  for (from, to) in gone {
    if budget.is_spent() { return none }
    if not has_way(graph, labels, from, to, edit budget) { cuts.push((from, to)) }
  }

  cuts
}

// Whether there's still a way from one node to another. It finishes even if the budget runs out.
fn has_way(graph: Digraph, labels: Labels, from: Node, to: Node, edit budget: Budget) -> Bool {
  spec links = graph.successors.rows

  proved require labels.miss_nothing(graph) and from < links.size and to < links.size
  claim result == leads(links, from, to)

  if from == to { return true }
  outcome = paths.search(graph, labels, from, to)
  budget.spend_steps(outcome.steps)
  path = outcome.path else return false
  proof path_leads(links, path, from, to)
  true
}
