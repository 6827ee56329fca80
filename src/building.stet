// Builds the labels, on all cores. A label gets just those hubs that have nothing heavier between
// them and its node, so the result doesn't depend on how the work is divided.
//
// Hubs are taken heaviest first, in batches. Those of one batch are all searched from at once, and
// only earlier batches can stop them. Then the entries that the batch's own hubs imply are dropped.
import parallel
import ./batches { Batch, are_ranks, have_all_due, is_own_hub }
import ./digraph { Digraph }
import ./drafts { Draft }
import ./header { Code, Header, Tags, are_true }
import ./label_table { LabelTable }
import ./links { Node }
import ./ranked { Ranked, downstream_of }
import ./ranking { Weights }
import ./shards { Shard, shard_count }
import ./sketching { Found, Sketcher, Sketches, has_hub, shows_hub }

// Each batch is this many times the last. Larger ones find more entries that have to be dropped,
// and smaller ones rewrite the labels more often.
const growth = 3

pub data Built {
  outgoing: LabelTable,
  incoming: LabelTable,
  codes: List<Code>,
  tags: Tags,
  weights: Weights,
}

pub fn build(graph: Digraph) -> Built {
  spec built_for = downstream_of(graph, result.weights)

  claim built_for.is_valid()
    and result.codes.size == built_for.links.size
    and result.tags.agree_with(result.codes)
  claim result.incoming.is_true(built_for, result.codes, result.tags)
    and built_for.needs_exactly(result.incoming.labels)
  claim result.outgoing.is_true(built_for.flipped(), result.codes, result.tags)
    and built_for.flipped().needs_exactly(result.outgoing.labels)

  node_count = graph.node_count()
  var (weights, sketcher) =
    parallel.both_complete(() => Weights.of(graph), () => Sketcher.new(node_count))
  ranked: ProofOnly<Ranked> = proof_only(downstream_of(graph, weights))
  (hubs, ranks) = heaviest_first(weights, node_count)

  empty = List.filled(shard_count(node_count), Shard.empty())
  var draft = Draft { outgoing: empty, incoming: empty }
  var schedule = Schedule {}
  var unsketched = List<Found>()
  while schedule.done < node_count {
    invariant draft.is_done(ranked, ranks, schedule.done) and sketcher.is_true(ranked)
    invariant every found in unsketched { found.is_right(ranked) }
    invariant every hub: Node {
      if hub < node_count and ranks[hub] < schedule.done {
        sketcher.has_drawn(ranked, hub) or has_hub(unsketched, hub)
      }
    }

    batch_hubs = schedule.next_batch(hubs, weights)
    batch: ProofOnly<Batch> = proof_only(
      Batch { graph: ranked, ranks, start: schedule.done, end: schedule.done + batch_hubs.size }
    )
    prove every hub: Node {
      if batch.has(hub) { batch_hubs.has(hub) }
    } by {
      prove batch_hubs[ranks[hub] - schedule.done] == hub
    }

    // Sketching can't be divided much, so it goes on beside the next batch.
    (found, _) = parallel.both_complete(
      () => draft.add(batch_hubs, graph, ranks, batch),
      () => sketcher.add(unsketched.take(), ranked),
    )

    if take found is some(finds) {
      unsketched = finds
      schedule.accept(batch_hubs.size)
    } else {
      schedule.refuse(batch_hubs.size)
    }
  }

  (is_hub, _) = parallel.both_complete(
    () => draft.hub_flags(node_count),
    () => sketcher.add(unsketched.take(), ranked),
  )
  var sketches = sketcher.finish(ranked)
  prove every node, flag in is_hub {
    flag == ranked.needs(node, node) and flag == ranked.flipped().needs(node, node)
  } by {
    is_own_hub(draft.incoming, draft.outgoing, ranked, ranks, node)
  }

  drawn: ProofOnly<Sketches> = proof_only(sketches)
  Built {
    outgoing: table_of(
      take sketches.outgoing,
      take draft.outgoing,
      is_hub,
      proof_only(ranked.flipped()),
      proof_only(ranks),
      drawn,
    ),
    incoming: table_of(
      take sketches.incoming,
      take draft.incoming,
      is_hub,
      ranked,
      proof_only(ranks),
      drawn,
    ),
    codes: take sketches.codes,
    tags: sketches.tags,
    weights,
  }
}

// The labels of one direction, with their sketches.
inline fn table_of(
  take headers: List<Header>,
  take shards: List<Shard>,
  is_hub: [Bool],
  graph: ProofOnly<Ranked>,
  ranks: ProofOnly<List<u32>>,
  drawn: ProofOnly<Sketches>,
) -> LabelTable {
  proved require graph.is_valid() and ranks.size == is_hub.size == graph.links.size
  proved require have_all_due(shards, graph, ranks, ranks.size)
    and every rank in ranks { rank < ranks.size }
  proved require every node, flag in is_hub { flag == graph.needs(node, node) }
  proved require are_true(headers, drawn.tags, graph.links)
  proved require every hub: Node {
    if hub < ranks.size { shows_hub(headers, drawn.codes, graph, hub) }
  }

  claim result.is_true(graph, drawn.codes, drawn.tags) and graph.needs_exactly(result.labels)

  LabelTable.of(headers, shards, is_hub)
}

// Returns the nodes in that order, and each node's place in it.
fn heaviest_first(weights: Weights, node_count: Size) -> (List<Node>, List<u32>) {
  proved require weights.all.size == node_count
  claim result.0.size == node_count and are_ranks(result.1, weights.all)
  claim every rank, hub in result.0 { hub < node_count and result.1[hub] == rank }
  claim every hub, rank in result.1 { rank < node_count and result.0[rank] == hub }

  var hubs = List.filled_by(node_count, node => Node(node))
  parallel.sort_by_int(edit hubs, hub => -weights.at(hub))

  var ranks = List<u32>.filled(node_count, 0)
  for rank, hub in hubs {
    invariant ranks.size == node_count and every done in 0..rank { ranks[hubs[done]] == done }

    ranks[hub] = u32(rank)
  }

  (hubs, ranks)
}

// Decides how many hubs each batch has.
type Schedule { done: Size = 0, batch_size: Size = 1, has_refused: Bool = false }

// Hubs of equal worth are shuffled, so the earlier ones usually stop the searches of the later. But
// in a graph such as a grid, each worth has a region of its own, which no earlier hub is in. So
// once a batch has been refused, each worth starts again with a small one.
fn Schedule.next_batch(edit self, hubs: [Node], weights: Weights) -> [Node] {
  from hubs
  claim @done == old @done and @done + result.size <= hubs.size
  claim result == hubs[@done..@done + result.size]

  if not @has_refused { return hubs[@done..].first_items(@batch_size) }

  worth = weights.worth_class(hubs[@done])
  if @done > 0 and weights.worth_class(hubs[@done - 1]) != worth {
    @batch_size = min(@batch_size, growth * growth)
  }

  batch = hubs[@done..].first_items(@batch_size)
  batch[..batch.partition_point(hub => weights.worth_class(hub) == worth)]
}

fn Schedule.accept(edit self, size: Size) { (@done, @batch_size) = (@done + size, size * growth) }

fn Schedule.refuse(edit self, size: Size) {
  (@batch_size, @has_refused) = (max(size / (growth * growth), 1), true)
}
