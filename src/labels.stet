// Pruned landmark labeling. Each node has two labels: some hubs that it reaches, and some that
// reach it. Of all the nodes that lie between two nodes, the heaviest is in both their labels, so
// one leads to the other exactly when they share a hub.
import ./building { Built }
import ./coverage { hub_is_shared }
import ./crossing { Crossing }
import ./digraph { Digraph }
import ./gains { Gains }
import ./header { share_bit, share_tag }
import ./hub_table { HubTable }
import ./intersection { intersect, share_node }
import ./label_table { LabelTable }
import ./links { Node }
import ./ranked { Ranked, downstream_of, has_no_implied_entry }
import ./walks { leads, leads_back, leads_through }

// The modules adding, reweighing and removing keep them up to date as the graph changes.
pub data Labels {
  // For each node, the hubs that it reaches.
  outgoing: LabelTable,
  // For each node, the hubs that reach it.
  incoming: LabelTable,
  // How many entries there were when the labels were built, with two for each node added since.
  built_count: Size,
  hub_table: HubTable,
  crossing: Crossing = Crossing.new(),
  gained_successors: Gains = Gains.new(),
  gained_predecessors: Gains = Gains.new(),
}

pub spec fn Labels.ranked(self, graph: Digraph) -> Ranked {
  downstream_of(graph, @hub_table.weights)
}

// This holds between calls. Within one, the labels may be right but past their limit.
pub spec fn Labels.are_right_and_within_limit(self, graph: Digraph) -> Bool {
  @are_right(graph) and @are_within_limit()
}

// This doesn't call `entry_limit`, since it's what checks that.
pub spec fn Labels.are_within_limit(self) -> Bool {
  @outgoing.entry_count + @incoming.entry_count <= 2 * @built_count
}

// Every entry and tag is true of the graph, and no entry is missing from a label or its sketch.
pub spec fn Labels.are_right(self, graph: Digraph) -> Bool {
  ranked = @ranked(graph)
  ranked.is_valid()
    and @hub_table.is_valid()
    and @incoming.describes(ranked, @hub_table.codes, @hub_table.tags)
    and @outgoing.describes(ranked.flipped(), @hub_table.codes, @hub_table.tags)
    and @crossing.is_clear()
}

// An entry is implied if its node and its hub have some other hub in common.
pub spec fn Labels.imply_no_entry(self) -> Bool {
  has_no_implied_entry(@outgoing.labels, @incoming.labels)
    and has_no_implied_entry(@incoming.labels, @outgoing.labels)
}

pub fn Labels.of(graph: Digraph) -> Labels {
  claim result.are_right_and_within_limit(graph) and result.imply_no_entry()

  Built { outgoing, incoming, codes, tags, weights } = take building.build(graph)
  spec ranked = downstream_of(graph, weights)
  proof ranked.needed_is_complete(incoming.labels)
  proof ranked.needed_is_not_implied(incoming.labels, outgoing.labels)  // So none is spare.

  // The same, going upstream.
  proof ranked.flipped().needed_is_complete(outgoing.labels)
  proof ranked.flipped().needed_is_not_implied(outgoing.labels, incoming.labels)
  built_count = outgoing.entry_count + incoming.entry_count
  Labels { outgoing, incoming, built_count, hub_table: HubTable { weights, codes, tags } }
}

pub fn Labels.entry_count(self) -> Size { @outgoing.entry_count + @incoming.entry_count }

pub inline fn Labels.weight(self, node: Node) -> Int { @hub_table.weight(node) }

// A change that would leave more entries than this rebuilds the labels.
pub fn Labels.entry_limit(self) -> Int { 2 * @built_count }

// What `share_hub` answers.
pub spec fn Labels.connect(self, from: Node, to: Node) -> Bool {
  opaque
  if from >= @outgoing.labels.size or to >= @incoming.labels.size { return false }
  (left, right) = (@outgoing.headers[from], @incoming.headers[to])
  share_tag(left, right)
    or (share_bit(left, right) and share_node(@outgoing.labels[from], @incoming.labels[to]))
}

// It answers yes whenever one node leads to the other.
pub spec fn Labels.miss_nothing(self, graph: Digraph) -> Bool {
  links = graph.successors.rows
  every from: Node {
    every to: Node {
      if from < links.size and to < links.size and leads(links, from, to) { @connect(from, to) }
    }
  }
}

// It answers yes exactly when one node leads to the other.
pub proof fn Labels.agree_with_search(self, graph: Digraph) {
  require @are_right(graph)
  claim every from: Node {
    every to: Node {
      if from < graph.successors.rows.size and to < graph.successors.rows.size {
        @connect(from, to) == leads(graph.successors.rows, from, to)
      }
    }
  } by {
    @agree_on_pair(graph, from, to)
  }
}

proof fn Labels.agree_on_pair(self, graph: Digraph, from: Node, to: Node) {
  require @are_right(graph), from < graph.successors.rows.size, to < graph.successors.rows.size
  claim @connect(from, to) == leads(graph.successors.rows, from, to)

  (links, back_links) = (graph.successors.rows, graph.predecessors.rows)
  if leads(links, from, to) {
    hub_is_shared(
      @outgoing.labels, @incoming.labels, links, back_links, @hub_table.weights.all, from, to,
    )

    // Both sketches have that hub's bit, so the query isn't turned away.
    prove share_bit(@outgoing.headers[from], @incoming.headers[to])
    return
  }

  // A shared hub would be a way from one to the other, and so would the owner of a shared tag.
  prove every hub in 0..links.size {
    not (leads(back_links, hub, from) and leads(links, hub, to))
  } by {
    leads_back(back_links, links, hub, from)
    leads_through(links, from, hub, to)
  }
}

// The one branch is rarely taken, whatever the answer, so the processor can start on a caller's
// next queries while this one waits for memory.
pub simd fn Labels.share_hub(self, from: Node, to: Node) -> Bool {
  claim result == @connect(from, to)

  left = @outgoing.headers[from]
  right = @incoming.headers[to]
  is_shown = share_tag(left, right)
  if Int(share_bit(left, right)) > Int(is_shown) { return @labels_intersect(from, to) }
  is_shown
}

simd fn Labels.labels_intersect(self, from: Node, to: Node) -> Bool {
  claim result == share_node(@outgoing.labels[from], @incoming.labels[to])

  @outgoing.prefetch_label(from)
  @incoming.prefetch_label(to)
  intersect(@outgoing.run(from), @incoming.run(to))
}
