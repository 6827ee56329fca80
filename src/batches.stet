// Why a batch of hubs adds just the entries that are needed. Nothing here is compiled.
import ./coverage { is_outweighed, outweighed_one_further }
import ./finds { Finds }
import ./intersection { share_node }
import ./links { Node }
import ./ranked { Ranked }
import ./ranking { Weight }
import ./searching { Searcher }
import ./shards { Shard, all_fit, goes_to, is_implied, is_merged, is_new, label_of, shard_size }
import ./walks { Steps, is_link, leads_to_itself, leads_within }

// The hubs whose ranks are in start..end, in one direction.
pub spec data Batch { graph: Ranked, ranks: List<u32>, start: Int, end: Int }

// A heavier node has a lower rank.
pub spec fn are_ranks(ranks: [u32], weights: [Weight]) -> Bool {
  ranks.size == weights.size and every a, left in ranks {
    every b, right in ranks { (left < right) == (weights[a] > weights[b]) }
  }
}

pub spec fn Batch.is_valid(self) -> Bool {
  @graph.is_valid() and are_ranks(@ranks, @graph.weights) and @start <= @end
}

pub spec fn Batch.flipped(self) -> Batch { Batch { ..self, graph: @graph.flipped() } }

pub spec fn Batch.has(self, hub: Node) -> Bool {
  hub < @ranks.size and @start <= @ranks[hub] < @end
}

// The node needs this hub, which isn't itself, and is ranked below `bound`.
pub spec fn is_due(graph: Ranked, ranks: [u32], bound: Int, hub: Node, node: Int) -> Bool {
  hub != node and hub < ranks.size and ranks[hub] < bound and graph.needs(hub, node)
}

pub spec fn have_all_due(shards: [Shard], graph: Ranked, ranks: [u32], bound: Int) -> Bool {
  all_fit(shards, ranks.size) and every node in 0..ranks.size {
    every hub: Node {
      label_of(shards, node).has(hub) == is_due(graph, ranks, bound, hub, node)
    }
  }
}

// A hub of an earlier batch lies between the two.
pub spec fn Batch.stops(self, hub: Node, node: Int) -> Bool {
  opaque
  any other: Node {
    is_due(@graph, @ranks, @start, other, node)
      and is_due(@graph.flipped(), @ranks, @start, other, hub)
  }
}

// It searches this graph, with the labels of the earlier batches.
pub spec fn Batch.is_searched_by(self, searcher: Searcher) -> Bool {
  searcher.direction.links.rows == @graph.links
    and searcher.ranks == @ranks
    and have_all_due(searcher.labels, @graph, @ranks, @start)
    and have_all_due(searcher.opposite, @graph.flipped(), @ranks, @start)
}

pub spec fn Batch.is_found(self, hub: Node, nodes: [Node]) -> Bool {
  @graph.is_confined(hub, nodes) and every node in nodes { not @stops(hub, node) }
}

pub spec fn Batch.has_found(self, hubs: [Node], finds: Finds) -> Bool {
  finds.lists.size == hubs.size and every at, hub in hubs { @is_found(hub, finds.lists[at]) }
}

// A search finds every node that needs its hub, since all those on the way there need it too.
pub proof fn Batch.search_finds(self, searcher: Searcher, hub: Node, found: [Node]) {
  require @is_valid(), @is_searched_by(searcher), hub < @ranks.size
  require searcher.is_searched(hub, found)
  claim @is_found(hub, found)

  prove every node: Node {
    if @graph.needs(hub, node) { found.has(node) }
  } by {
    prove every steps: Steps {
      if leads_within(@graph.links, hub, node, steps.count) { found.has(node) }
    } by {
      @search_finds_within(searcher, hub, found, node, steps.count)
    }
  }
}

proof fn Batch.stops_if_blocked(self, searcher: Searcher, hub: Node, node: Node) {
  require @is_valid(), @is_searched_by(searcher), hub < @ranks.size, node < @ranks.size
  claim searcher.is_blocked(hub, node) == @stops(hub, node)
  claim if @stops(hub, node) { is_outweighed(@graph.links, @graph.weights, hub, node) }

  @graph.shared_hubs_outweigh(hub, node)
}

proof fn Batch.search_finds_within(
  self,
  searcher: Searcher,
  hub: Node,
  found: [Node],
  node: Node,
  steps: Int,
) {
  require @is_valid(), @is_searched_by(searcher), hub < @ranks.size, node < @ranks.size
  require searcher.is_searched(hub, found), leads_within(@graph.links, hub, node, steps)
  require not is_outweighed(@graph.links, @graph.weights, hub, node)
  claim found.has(node)
  decreases steps

  @stops_if_blocked(searcher, hub, node)
  if hub == node { return }
  @graph.needed_or_outweighed(hub, node)
  prove every before in 0..@ranks.size {
    if is_link(@graph.links, before, node) and leads_within(@graph.links, hub, before, steps - 1) {
      found.has(node)
    }
  } by {
    // The node before needs the hub too, or this one wouldn't.
    outweighed_one_further(@graph.links, @graph.weights, hub, before, node)
    @search_finds_within(searcher, hub, found, Node(before), steps - 1)
  }
}

pub spec fn Batch.may_list(self, hub: Node, node: Int) -> Bool {
  hub != node and @has(hub) and @graph.allows(hub, node) and not @stops(hub, node)
}

pub spec fn Batch.must_list(self, hub: Node, node: Int) -> Bool {
  hub != node and @has(hub) and @graph.needs(hub, node)
}

pub proof fn Batch.delivers(self, hubs: [Node], finds: Finds, hub: Node, node: Int) {
  require @is_valid(), @has_found(hubs, finds), 0 <= node < @ranks.size
  claim if hubs.has(hub) and @has(hub) {
    if goes_to(hubs, finds.lists, hub, node) {
      @may_list(hub, node)
    } else {
      not @must_list(hub, node)
    }
  }
}

// The shards have what the batch's searches found.
pub spec fn Batch.is_in(self, fresh: [Shard]) -> Bool {
  all_fit(fresh, @ranks.size) and every node in 0..@ranks.size {
    every hub: Node {
      if label_of(fresh, node).has(hub) { @may_list(hub, node) } else { not @must_list(hub, node) }
    }
  }
}

// An entry that was found is implied just if it isn't needed. The heaviest node between its hub
// and its node didn't stop the search, so that's in the same batch, and has found them both.
proof fn Batch.implies_needless(self, fresh: [Shard], opposite: [Shard], hub: Node, node: Int) {
  require @is_valid(), @is_in(fresh), @flipped().is_in(opposite)
  require 0 <= node < @ranks.size, label_of(fresh, node).has(hub)
  claim is_implied(hub, label_of(fresh, node), opposite) == not @graph.needs(hub, node)

  @graph.shared_hubs_outweigh(hub, node)
  if @graph.needs(hub, node) { return }
  @graph.outweighed_by_needed(hub, node)
}

pub spec fn absorbs(
  after: [Shard],
  before: [Shard],
  fresh: [Shard],
  opposite: [Shard],
  node_count: Int,
) -> Bool {
  all_fit(after, node_count) and every node in 0..node_count {
    is_merged(label_of(after, node), label_of(before, node), label_of(fresh, node), opposite)
  }
}

pub proof fn Batch.completes(
  self,
  after: [Shard],
  before: [Shard],
  fresh: [Shard],
  opposite: [Shard],
) {
  require @is_valid(), @is_in(fresh), @flipped().is_in(opposite)
  require have_all_due(before, @graph, @ranks, @start),
    absorbs(after, before, fresh, opposite, @ranks.size)
  claim have_all_due(after, @graph, @ranks, @end)

  prove every node in 0..@ranks.size {
    every hub in label_of(fresh, node) {
      is_implied(hub, label_of(fresh, node), opposite) == not @graph.needs(hub, node)
    }
  } by {
    @implies_needless(fresh, opposite, hub, node)
  }
}

pub spec fn are_new(fresh: [Shard], shards: [Shard], opposite: [Shard], node_count: Int) -> Bool {
  all_fit(fresh, node_count) and all_fit(shards, node_count) and every number, shard in fresh {
    every place, label in shard.labels { is_new(label, shards[number].label(place), opposite) }
  }
}

pub proof fn Batch.is_new(self, fresh: [Shard], shards: [Shard], opposite: [Shard]) {
  require @is_valid(), @is_in(fresh), @flipped().is_in(opposite)
  require have_all_due(shards, @graph, @ranks, @start)
  claim are_new(fresh, shards, opposite, @ranks.size)

  prove every number, shard in fresh {
    every place, label in shard.labels { is_new(label, shards[number].label(place), opposite) }
  } by {
    node = number * shard_size + place
    prove node < @ranks.size and label == label_of(fresh, node)
    prove shards[number].label(place) == label_of(shards, node)
  }
}

// Once every batch is done, a node needs itself just if its two labels have no hub in common.
pub proof fn is_own_hub(
  incoming: [Shard],
  outgoing: [Shard],
  graph: Ranked,
  ranks: [u32],
  node: Int,
) {
  require graph.is_valid(), ranks.size == graph.links.size, 0 <= node < ranks.size
  require every rank in ranks { rank < ranks.size }
  require have_all_due(incoming, graph, ranks, ranks.size),
    have_all_due(outgoing, graph.flipped(), ranks, ranks.size)

  is_on_loop = share_node(label_of(outgoing, node), label_of(incoming, node))
  claim graph.needs(node, node) == not is_on_loop
    and graph.flipped().needs(node, node) == not is_on_loop

  // A node leads to itself, so it's needed unless it's outweighed, which is what a shared hub
  // shows.
  leads_to_itself(graph.links, node)
  graph.shared_hubs_outweigh(node, node)            // Downstream.
  graph.flipped().shared_hubs_outweigh(node, node)  // Upstream too.

  // If it's outweighed, that's by a hub that it needs.
  if not graph.needs(node, node) { graph.outweighed_by_needed(node, node) }

  // The same, going the other way.
  if not graph.flipped().needs(node, node) { graph.flipped().outweighed_by_needed(node, node) }
  prove every other: Node {
    if other != node and graph.needs(other, node) and graph.flipped().needs(other, node) {
      label_of(outgoing, node).has(other) and label_of(incoming, node).has(other)
    }
  }
}
