// Pruned landmark labeling. Each node has two labels: some hubs that it reaches, and some that
// reach it. Of all the nodes that lie between two nodes, the heaviest is in both their labels, so
// one leads to the other exactly when they share a hub.
import ./building
import ./crossing { Crossing, Side }
import ./digraph { Digraph }
import ./intersection { intersect }
import ./label_table { LabelTable }
import ./links { Node }
import ./ranking { Weights }

pub type Labels {
  // For each node, the hubs that it reaches.
  pub readonly outgoing: LabelTable,
  // For each node, the hubs that reach it.
  pub readonly incoming: LabelTable,
  // How many entries there were when the labels were built, with two for each node added since.
  built_count: Size,
  weights: Weights,
  crossing: Crossing = Crossing.new(),
}

// Each node has two labels, and they're within their limit.
pub spec fn Labels.fit(self, graph: Digraph) -> Bool {
  @outgoing.is_valid(graph.node_count())
    and @incoming.is_valid(graph.node_count())
    and @entry_count() <= 2 * @built_count
}

pub fn Labels.of(graph: Digraph) -> Labels {
  weights = Weights.of(graph)
  (outgoing, incoming) = building.label_tables(graph, weights)
  built_count = outgoing.entry_count + incoming.entry_count
  Labels { outgoing, incoming, built_count, weights }
}

pub fn Labels.entry_count(self) -> Size { @outgoing.entry_count + @incoming.entry_count }

pub simd fn Labels.share_hub(self, from: Node, to: Node) -> Bool {
  intersect(@outgoing.run(from), @incoming.run(to))
}

// Catches up with a node that has just been added to the graph.
pub fn Labels.add_node(edit self, node: Node) {
  @outgoing.add_node()
  @incoming.add_node()
  @outgoing.insert(node, [node])
  @incoming.insert(node, [node])
  @built_count += 2
  @weights.add_node()
}

// Catches up with an edge that has just been added to the graph. Only the hubs that had got as far
// as one of its ends can cross it, and only those that are heavier than the other end, and weren't
// connected to it yet.
pub fn Labels.cross_edge(edit self, graph: Digraph, from: Node, to: Node) {
  // The weights were chosen for an older graph, and may have missed what's now a bottleneck. Then
  // one edge could take an entry for every pair that it connects, so this can't wait for the end.
  limit = 2 * @built_count

  @crossing.spread(
    edit @incoming,
    Side {
      links: graph.successors,
      opposite: @outgoing,
      weights: @weights,
      near_end: from,
      far_end: to,
    },
    @incoming.label(from)
      .filter(hub => @weights.at(hub) > @weights.at(to) and not @share_hub(hub, to)),
    limit - @outgoing.entry_count,
  )

  @crossing.spread(
    edit @outgoing,
    Side {
      links: graph.predecessors,
      opposite: @incoming,
      weights: @weights,
      near_end: to,
      far_end: from,
    },
    @outgoing.label(to)
      .filter(hub => @weights.at(hub) > @weights.at(from) and not @share_hub(from, hub)),
    limit - @incoming.entry_count,
  )

  if @entry_count() > limit { self = Labels.of(graph) }
}
