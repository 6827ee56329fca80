// Pruned landmark labeling. Each node has two labels: some hubs that it reaches, and some that
// reach it. Of all the nodes that lie between two nodes, the heaviest is in both their labels, so
// one leads to the other exactly when they share a hub.
import ./building { Built }
import ./coverage { is_complete }
import ./crossing { Crossing, Side }
import ./digraph { Digraph }
import ./header { Bit, Code, Slot, Tags, bit_count, share_bit, share_tag, slot_count }
import ./intersection { intersect }
import ./label_table { LabelTable }
import ./links { Node }
import ./ranked { Ranked, downstream_of }
import ./ranking { Weights }

pub type Labels {
  // For each node, the hubs that it reaches.
  pub readonly outgoing: LabelTable,
  // For each node, the hubs that reach it.
  pub readonly incoming: LabelTable,
  // How many entries there were when the labels were built, with two for each node added since.
  built_count: Size,
  weights: Weights,
  // How each hub shows in the sketches.
  codes: List<Code>,
  tags: Tags,
  crossing: Crossing = Crossing.new(),
}

// Each node has two labels, and they're within their limit.
pub spec fn Labels.fit(self, graph: Digraph) -> Bool {
  @outgoing.labels.size == graph.node_count()
    and @incoming.labels.size == graph.node_count()
    and @entry_count() <= 2 * @built_count
}

pub fn Labels.of(graph: Digraph) -> Labels {
  Built { outgoing, incoming, codes, tags, weights } = take building.build(graph)
  built_count = outgoing.entry_count + incoming.entry_count
  Labels { outgoing, incoming, built_count, weights, codes, tags }
}

pub fn Labels.entry_count(self) -> Size { @outgoing.entry_count + @incoming.entry_count }

// The one branch is rarely taken, whatever the answer, so the processor can start on a caller's
// next queries while this one waits for memory.
pub simd fn Labels.share_hub(self, from: Node, to: Node) -> Bool {
  left = @outgoing.headers[from]
  right = @incoming.headers[to]
  is_shown = share_tag(left, right)
  if Int(share_bit(left, right)) > Int(is_shown) { return @labels_intersect(from, to) }
  is_shown
}

simd fn Labels.labels_intersect(self, from: Node, to: Node) -> Bool {
  @outgoing.prefetch_label(from)
  @incoming.prefetch_label(to)
  intersect(@outgoing.run(from), @incoming.run(to))
}

// Catches up with a node that has just been added to the graph.
pub fn Labels.add_node(edit self, node: Node) {
  slot = Slot(u8(node % slot_count))
  @codes.push(Code {
    tag: @tags.next(slot, proof_only(node)),
    slot,
    bit: Bit(u8(node % bit_count)),
  })

  @outgoing.add_node()
  @incoming.add_node()
  @outgoing.insert(node, [node], @codes)
  @incoming.insert(node, [node], @codes)
  @built_count += 2
  @weights.add_node()
}

// Starts to fetch what an edge's addition reads first, so that those waits overlap.
pub fn Labels.prefetch_ends(self, from: Node, to: Node) {
  for node in [from, to] {
    @outgoing.run(node).prefetch()
    @incoming.run(node).prefetch()
  }
}

// Catches up with an edge that has just been added to the graph. Only the hubs that had got as far
// as one of its ends can cross it, and only those that are heavier than the other end, and weren't
// connected to it yet.
pub fn Labels.cross_edge(edit self, graph: Digraph, from: Node, to: Node) {
  // The weights were chosen for an older graph, and may have missed what's now a bottleneck. Then
  // one edge could take an entry for every pair that it connects, so this can't wait for the end.
  limit = 2 * @built_count

  @crossing.spread(
    edit @incoming,
    Side {
      links: graph.successors,
      opposite: @outgoing,
      weights: @weights,
      codes: @codes,
      near_end: from,
      far_end: to,
      graph: proof_only(downstream_of(graph, @weights)),
      tags: proof_only(@tags),
    },
    @incoming.label(from)
      .filter(hub => @weights.at(hub) > @weights.at(to) and not @share_hub(hub, to)),
    limit - @outgoing.entry_count,
  )

  @crossing.spread(
    edit @outgoing,
    Side {
      links: graph.predecessors,
      opposite: @incoming,
      weights: @weights,
      codes: @codes,
      near_end: to,
      far_end: from,
      graph: proof_only(downstream_of(graph, @weights).flipped()),
      tags: proof_only(@tags),
    },
    @outgoing.label(to)
      .filter(hub => @weights.at(hub) > @weights.at(from) and not @share_hub(from, hub)),
    limit - @incoming.entry_count,
  )

  if @entry_count() > limit { self = Labels.of(graph) }
}
