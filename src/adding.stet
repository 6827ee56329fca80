// Keeps the labels up to date as nodes and edges are added.
import ./crossing { NewLink }
import ./digraph { Digraph }
import ./direction { Direction }
import ./growth
import ./labels { Labels }
import ./links { Node }
import ./walks { leads, leads_back }

// Catches up with a node that has just been added to the graph.
internal fn add_node(
  edit labels: Labels,
  node: Node,
  before: ProofOnly<Digraph>,
  graph: ProofOnly<Digraph>,
) {
  proved require labels.are_right_and_within_limit(before) and node == before.successors.rows.size
  proved require graph.successors.rows == before.successors.rows + [List<Node>()]
  proved require graph.predecessors.rows == before.predecessors.rows + [List<Node>()]
  claim labels.are_right_and_within_limit(graph)

  labels.hub_table.add_node(node)
  labels.built_count += 2
  labels.outgoing.add_node()
  labels.incoming.add_node()

  spec (was, now) = ((old labels).ranked(before), labels.ranked(graph))
  spec (blank_outgoing, blank_incoming) = (labels.outgoing, labels.incoming)
  spec (old_hub_table, hub_table) = (old labels.hub_table, labels.hub_table)
  proof growth.makes_room(
    old labels.outgoing,
    blank_outgoing,
    was.flipped(),
    now.flipped(),
    old_hub_table,
    hub_table,
  )
  proof growth.makes_room(old labels.incoming, blank_incoming, was, now, old_hub_table, hub_table)
  labels.outgoing.insert(node, [node], labels.hub_table.codes)
  labels.incoming.insert(node, [node], labels.hub_table.codes)
  proof growth.lists_new_node(
    old labels.outgoing.labels,
    blank_outgoing,
    labels.outgoing,
    was.flipped(),
    now.flipped(),
    hub_table,
  )
  proof growth.lists_new_node(
    old labels.incoming.labels,
    blank_incoming,
    labels.incoming,
    was,
    now,
    hub_table,
  )
}

// Starts to fetch what an edge's addition reads first, so that those waits overlap.
pub fn prefetch_ends(labels: Labels, from: Node, to: Node) {
  for node in [from, to] {
    labels.outgoing.run(node).prefetch()
    labels.incoming.run(node).prefetch()
  }
}

// Catches up with an edge that has just been added to the graph. Only the hubs that had got as far
// as one of its ends can cross it, and only those that are heavier than the other end, and weren't
// connected to it yet.
internal fn cross_edge(
  edit labels: Labels,
  before: ProofOnly<Digraph>,
  graph: Digraph,
  from: Node,
  to: Node,
) {
  proved require labels.are_right(before) and graph.adds_edge(before, from, to)
  claim labels.are_right_and_within_limit(graph)

  // The weights were chosen for an older graph, and may have missed what's now a bottleneck. Then
  // one edge could take an entry for every pair that it connects, so this can't wait for the end.
  limit = labels.entry_limit()

  behind = labels.incoming.label(from)
    .filter(hub => labels.weight(hub) > labels.weight(to) and not labels.share_hub(hub, to))
  ahead = labels.outgoing.label(to)
    .filter(hub => labels.weight(hub) > labels.weight(from) and not labels.share_hub(from, hub))

  spec was = labels.ranked(before)
  spec now = labels.ranked(graph)
  proof labels.agree_with_search(before)
  prove every hub in labels.outgoing.labels[to] {
    if labels.connect(from, hub) { leads(was.back_links, hub, from) }
  } by {
    leads_back(was.links, was.back_links, from, hub)
  }

  // In both directions, the hubs that were left out have no need to cross.
  prove growth.are_crossing(behind, labels.incoming.labels, was, from, to)
  prove growth.are_crossing(ahead, labels.outgoing.labels, was.flipped(), to, from)
  proof growth.starts_crossing(
    labels.incoming, labels.outgoing, behind, was, now, labels.hub_table, from, to,
  )
  proof growth.starts_crossing(
    labels.outgoing,
    labels.incoming,
    ahead,
    was.flipped(),
    now.flipped(),
    labels.hub_table,
    to,
    from,
  )

  direction = Direction.downstream(graph)
  hub_table = labels.hub_table
  down = NewLink { direction, hub_table, opposite: labels.outgoing, near_end: from, far_end: to }
  labels.crossing.spread(edit labels.incoming, down, behind, limit - labels.outgoing.entry_count)
  if labels.entry_count() <= limit {
    up = NewLink {
      direction: direction.flipped(),
      hub_table,
      opposite: labels.incoming,
      near_end: to,
      far_end: from,
    }

    labels.crossing.spread(edit labels.outgoing, up, ahead, limit - labels.incoming.entry_count)
  }

  if labels.entry_count() > limit {
    labels = Labels.of(graph)
  } else {
    proof growth.ends_crossing(
      old labels.incoming.labels,
      labels.incoming.labels,
      behind,
      was,
      now,
      from,
      to,
    )
    proof growth.ends_crossing(
      old labels.outgoing.labels,
      labels.outgoing.labels,
      ahead,
      was.flipped(),
      now.flipped(),
      to,
      from,
    )
  }
}

// An edge that's only a shortcut needs nothing of the labels.
pub proof fn allow_shortcut(labels: Labels, before: Digraph, graph: Digraph, from: Node, to: Node) {
  require labels.are_right_and_within_limit(before),
    graph.adds_edge(before, from, to),
    leads(before.successors.rows, from, to)
  claim labels.are_right_and_within_limit(graph)

  (was, now) = (labels.ranked(before), labels.ranked(graph))
  leads_back(was.links, was.back_links, from, to)
  growth.takes_shortcut(labels.incoming, was, now, labels.hub_table, from, to)
  growth.takes_shortcut(labels.outgoing, was.flipped(), now.flipped(), labels.hub_table, to, from)
}
