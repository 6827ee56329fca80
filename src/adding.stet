// Keeps the labels up to date as nodes and edges are added.
import ./crossing { Side }
import ./digraph { Digraph }
import ./growth
import ./header { Bit, Code, Slot, bit_count, slot_count }
import ./labels { Labels }
import ./links { Node }
import ./ranked { downstream_of }
import ./walks { leads, leads_back }

// Catches up with a node that has just been added to the graph.
internal fn add_node(
  edit labels: Labels,
  node: Node,
  before: ProofOnly<Digraph>,
  graph: ProofOnly<Digraph>,
) {
  proved require labels.are_right_and_within_limit(before) and node == before.successors.rows.size
  proved require graph.successors.rows == before.successors.rows + [List<Node>()]
  proved require graph.predecessors.rows == before.predecessors.rows + [List<Node>()]
  claim labels.are_right_and_within_limit(graph)

  slot = Slot(u8(node % slot_count))
  labels.codes.push(Code {
    tag: labels.tags.next(slot, proof_only(node)),
    slot,
    bit: Bit(u8(node % bit_count)),
  })

  labels.built_count += 2
  labels.weights.add_node()

  spec was = (old labels).ranked(before)
  spec now = downstream_of(graph, labels.weights)
  labels.outgoing.add_node()
  labels.incoming.add_node()
  spec (blank_outgoing, blank_incoming) = (labels.outgoing, labels.incoming)
  proof growth.makes_room(
    old labels.outgoing,
    labels.outgoing,
    was.flipped(),
    now.flipped(),
    old labels.codes,
    labels.codes,
    old labels.tags,
    labels.tags,
  )
  proof growth.makes_room(
    old labels.incoming,
    labels.incoming,
    was,
    now,
    old labels.codes,
    labels.codes,
    old labels.tags,
    labels.tags,
  )
  labels.outgoing.insert(node, [node], labels.codes)
  labels.incoming.insert(node, [node], labels.codes)
  proof growth.lists_new_node(
    old labels.outgoing.labels,
    blank_outgoing,
    labels.outgoing,
    was.flipped(),
    now.flipped(),
    labels.codes,
    labels.tags,
  )
  proof growth.lists_new_node(
    old labels.incoming.labels,
    blank_incoming,
    labels.incoming,
    was,
    now,
    labels.codes,
    labels.tags,
  )
}

// Starts to fetch what an edge's addition reads first, so that those waits overlap.
pub fn prefetch_ends(labels: Labels, from: Node, to: Node) {
  for node in [from, to] {
    labels.outgoing.run(node).prefetch()
    labels.incoming.run(node).prefetch()
  }
}

// Catches up with an edge that has just been added to the graph. Only the hubs that had got as far
// as one of its ends can cross it, and only those that are heavier than the other end, and weren't
// connected to it yet.
internal fn cross_edge(
  edit labels: Labels,
  before: ProofOnly<Digraph>,
  graph: Digraph,
  from: Node,
  to: Node,
) {
  proved require labels.are_right(before) and graph.adds_edge(before, from, to)
  claim labels.are_right_and_within_limit(graph)

  // The weights were chosen for an older graph, and may have missed what's now a bottleneck. Then
  // one edge could take an entry for every pair that it connects, so this can't wait for the end.
  limit = labels.entry_limit()

  behind = labels.incoming.label(from)
    .filter(hub => labels.weights.at(hub) > labels.weights.at(to) and not labels.share_hub(hub, to))
  ahead = labels.outgoing.label(to).filter(
    hub => labels.weights.at(hub) > labels.weights.at(from) and not labels.share_hub(from, hub)
  )

  spec was = labels.ranked(before)
  spec now = labels.ranked(graph)
  proof labels.agree_with_search(before)
  prove every hub in labels.outgoing.labels[to] {
    if labels.connect(from, hub) { leads(was.back_links, hub, from) }
  } by {
    leads_back(was.links, was.back_links, from, hub)
  }

  prove growth.are_crossing(behind, labels.incoming.labels, was, from, to)
  prove growth.are_crossing(ahead, labels.outgoing.labels, was.flipped(), to, from)
  proof growth.starts_crossing(
    labels.incoming, labels.outgoing, behind, was, now, labels.codes, labels.tags, from, to,
  )
  proof growth.starts_crossing(
    labels.outgoing,
    labels.incoming,
    ahead,
    was.flipped(),
    now.flipped(),
    labels.codes,
    labels.tags,
    to,
    from,
  )

  labels.crossing.spread(
    edit labels.incoming,
    Side {
      links: graph.successors,
      opposite: labels.outgoing,
      weights: labels.weights,
      codes: labels.codes,
      near_end: from,
      far_end: to,
      graph: proof_only(now),
      tags: proof_only(labels.tags),
    },
    behind,
    limit - labels.outgoing.entry_count,
  )

  if labels.entry_count() <= limit {
    labels.crossing.spread(
      edit labels.outgoing,
      Side {
        links: graph.predecessors,
        opposite: labels.incoming,
        weights: labels.weights,
        codes: labels.codes,
        near_end: to,
        far_end: from,
        graph: proof_only(now.flipped()),
        tags: proof_only(labels.tags),
      },
      ahead,
      limit - labels.incoming.entry_count,
    )
  }

  if labels.entry_count() > limit {
    labels = Labels.of(graph)
  } else {
    proof growth.ends_crossing(
      old labels.incoming.labels,
      labels.incoming.labels,
      behind,
      was,
      now,
      from,
      to,
    )
    proof growth.ends_crossing(
      old labels.outgoing.labels,
      labels.outgoing.labels,
      ahead,
      was.flipped(),
      now.flipped(),
      to,
      from,
    )
  }
}

// An edge that's only a shortcut needs nothing of the labels.
pub proof fn allow_shortcut(labels: Labels, before: Digraph, graph: Digraph, from: Node, to: Node) {
  require labels.are_right_and_within_limit(before),
    graph.adds_edge(before, from, to),
    leads(before.successors.rows, from, to)
  claim labels.are_right_and_within_limit(graph)

  (was, now) = (labels.ranked(before), labels.ranked(graph))
  leads_back(was.links, was.back_links, from, to)
  growth.takes_shortcut(labels.incoming, was, now, labels.codes, labels.tags, from, to)
  growth.takes_shortcut(
    labels.outgoing,
    was.flipped(),
    now.flipped(),
    labels.codes,
    labels.tags,
    to,
    from,
  )
}
