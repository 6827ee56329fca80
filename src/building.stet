// Builds the labels, on all cores. A label gets just those hubs that have nothing heavier between
// them and its node, so the result doesn't depend on how the work is divided.
//
// Hubs are taken heaviest first, in batches. Those of one batch are all searched from at once, and
// only earlier batches can stop them. Then the entries that the batch's own hubs imply are dropped.
import parallel
import sorted/numbers
import ./batches { Batch, absorbs, are_new, are_ranks, have_all_due, is_own_hub }
import ./digraph { Digraph }
import ./finds { Finds }
import ./header { Code, Header, Tags, are_true }
import ./intersection { intersect, share_node }
import ./label_table { LabelTable }
import ./links { Node }
import ./ranked { Ranked, downstream_of }
import ./ranking { Weights }
import ./searching { Direction, TooManyFinds, search }
import ./shards { Delivery, Shard, all_fit, goes_to, is_merged, label_of, shard_count, shard_size }
import ./sketching { Found, Sketcher, Sketches, has_hub, shows_hub }
import ./walks { is_distinct, is_increasing }

// Each batch is this many times the last. Larger ones find more entries that have to be dropped,
// and smaller ones rewrite the labels more often.
const growth = 3

// A batch is divided into at most this many jobs.
const max_jobs = 64

// Both labels of every node, for the hubs of some batches.
type Draft { outgoing: List<Shard>, incoming: List<Shard> }

// It has just the entries that are needed of the hubs that are ranked below `bound`.
spec fn Draft.is_done(self, graph: Ranked, ranks: [u32], bound: Int) -> Bool {
  have_all_due(@incoming, graph, ranks, bound)
    and have_all_due(@outgoing, graph.flipped(), ranks, bound)
}

pub data Built {
  outgoing: LabelTable,
  incoming: LabelTable,
  codes: List<Code>,
  tags: Tags,
  weights: Weights,
}

pub fn build(graph: Digraph) -> Built {
  spec built_for = downstream_of(graph, result.weights)

  claim built_for.is_valid()
    and result.codes.size == built_for.links.size
    and result.tags.agree_with(result.codes)
  claim result.incoming.is_true(built_for, result.codes, result.tags)
    and built_for.needs_exactly(result.incoming.labels)
  claim result.outgoing.is_true(built_for.flipped(), result.codes, result.tags)
    and built_for.flipped().needs_exactly(result.outgoing.labels)

  node_count = graph.node_count()
  var (weights, sketcher) =
    parallel.both_complete(() => Weights.of(graph), () => Sketcher.new(node_count))
  ranked: ProofOnly<Ranked> = proof_only(downstream_of(graph, weights))
  (hubs, ranks) = heaviest_first(weights, node_count)

  empty = List.filled(shard_count(node_count), Shard.empty())
  var draft = Draft { outgoing: empty, incoming: empty }
  var schedule = Schedule {}
  var unsketched = List<Found>()
  while schedule.done < node_count {
    invariant draft.is_done(ranked, ranks, schedule.done) and sketcher.is_true(ranked)
    invariant every found in unsketched { found.is_right(ranked) }
    invariant every hub: Node {
      if hub < node_count and ranks[hub] < schedule.done {
        sketcher.has_drawn(ranked, hub) or has_hub(unsketched, hub)
      }
    }

    batch_hubs = schedule.next_batch(hubs, weights)
    batch: ProofOnly<Batch> = proof_only(
      Batch { graph: ranked, ranks, start: schedule.done, end: schedule.done + batch_hubs.size }
    )
    prove every hub: Node {
      if batch.has(hub) { batch_hubs.has(hub) }
    } by {
      prove batch_hubs[ranks[hub] - schedule.done] == hub
    }

    // Sketching can't be divided much, so it goes on beside the next batch.
    (found, _) = parallel.both_complete(
      () => draft.add(batch_hubs, graph, ranks, batch),
      () => sketcher.add(unsketched.take(), ranked),
    )

    if take found is some(finds) {
      unsketched = finds
      schedule.accept(batch_hubs.size)
    } else {
      schedule.refuse(batch_hubs.size)
    }
  }

  (is_hub, _) = parallel.both_complete(
    () => draft.hub_flags(node_count),
    () => sketcher.add(unsketched.take(), ranked),
  )
  var sketches = sketcher.finish(ranked)
  prove every node, flag in is_hub {
    flag == ranked.needs(node, node) and flag == ranked.flipped().needs(node, node)
  } by {
    is_own_hub(draft.incoming, draft.outgoing, ranked, ranks, node)
  }

  drawn: ProofOnly<Sketches> = proof_only(sketches)
  Built {
    outgoing: table_of(
      take sketches.outgoing,
      take draft.outgoing,
      is_hub,
      proof_only(ranked.flipped()),
      proof_only(ranks),
      drawn,
    ),
    incoming: table_of(
      take sketches.incoming,
      take draft.incoming,
      is_hub,
      ranked,
      proof_only(ranks),
      drawn,
    ),
    codes: take sketches.codes,
    tags: sketches.tags,
    weights,
  }
}

inline fn table_of(
  take headers: List<Header>,
  take shards: List<Shard>,
  is_hub: [Bool],
  graph: ProofOnly<Ranked>,
  ranks: ProofOnly<List<u32>>,
  drawn: ProofOnly<Sketches>,
) -> LabelTable {
  proved require graph.is_valid() and ranks.size == is_hub.size == graph.links.size
  proved require have_all_due(shards, graph, ranks, ranks.size)
    and every rank in ranks { rank < ranks.size }
  proved require every node, flag in is_hub { flag == graph.needs(node, node) }
  proved require are_true(headers, drawn.tags, graph.links)
  proved require every hub: Node {
    if hub < ranks.size { shows_hub(headers, drawn.codes, graph, hub) }
  }

  claim result.is_true(graph, drawn.codes, drawn.tags) and graph.needs_exactly(result.labels)

  LabelTable.of(headers, shards, is_hub)
}

// Returns the nodes in that order, and each node's place in it.
fn heaviest_first(weights: Weights, node_count: Size) -> (List<Node>, List<u32>) {
  proved require weights.all.size == node_count
  claim result.0.size == node_count and are_ranks(result.1, weights.all)
  claim every rank, hub in result.0 { hub < node_count and result.1[hub] == rank }
  claim every hub, rank in result.1 { rank < node_count and result.0[rank] == hub }

  var hubs = List.filled_by(node_count, node => Node(node))
  spec numbered = hubs
  parallel.sort_by_int(edit hubs, hub => -weights.at(hub))
  prove is_distinct(hubs) and every hub in hubs { hub < node_count }
  prove every node in 0..node_count { hubs.has(Node(node)) } by { prove numbered[node] == node }
  prove every j in 0..node_count {
    every i in 0..j { weights.all[hubs[i]] > weights.all[hubs[j]] }
  }

  var ranks = List<u32>.filled(node_count, 0)
  for rank, hub in hubs {
    invariant ranks.size == node_count and every done in 0..rank { ranks[hubs[done]] == done }

    ranks[hub] = u32(rank)
  }

  prove every hub, rank in ranks { rank < node_count and hubs[rank] == hub } by {
    prove hubs.has(Node(hub))
  }

  (hubs, ranks)
}

// Decides how many hubs each batch has.
type Schedule { done: Size = 0, batch_size: Size = 1, has_refused: Bool = false }

// Hubs of equal worth are shuffled, so the earlier ones usually stop the searches of the later. But
// in a graph such as a grid, each worth has a region of its own, which no earlier hub is in. So
// once a batch has been refused, each worth starts again with a small one.
fn Schedule.next_batch(edit self, hubs: [Node], weights: Weights) -> [Node] {
  from hubs
  claim @done == old @done and @done + result.size <= hubs.size
  claim result == hubs[@done..@done + result.size]

  if not @has_refused { return hubs[@done..].first_items(@batch_size) }

  worth = weights.worth_class(hubs[@done])
  if @done > 0 and weights.worth_class(hubs[@done - 1]) != worth {
    @batch_size = min(@batch_size, growth * growth)
  }

  batch = hubs[@done..].first_items(@batch_size)
  batch[..batch.partition_point(hub => weights.worth_class(hub) == worth)]
}

fn Schedule.accept(edit self, size: Size) { (@done, @batch_size) = (@done + size, size * growth) }

fn Schedule.refuse(edit self, size: Size) {
  (@batch_size, @has_refused) = (max(size / (growth * growth), 1), true)
}

// Adds the entries of a batch of hubs, and returns what their searches found. If that's so much
// that the batch should be smaller, it adds nothing and returns none. That's how it goes when its
// hubs mostly imply each other, as those on one large loop do.
fn Draft.add(
  edit self,
  hubs: [Node],
  graph: Digraph,
  ranks: [u32],
  batch: ProofOnly<Batch>,
) -> List<Found>? {
  proved require batch.is_valid()
    and batch.ranks == ranks
    and @is_done(batch.graph, ranks, batch.start)
  proved require batch.graph.links == graph.successors.rows
    and batch.graph.back_links == graph.predecessors.rows
  proved require is_distinct(hubs) and every hub: Node { hubs.has(hub) == batch.has(hub) }
  claim @is_done(batch.graph, ranks, if result is none { batch.start } else { batch.end })
  claim if result is some(found) {
    (every job in found { job.is_right(batch.graph) }) and every hub in hubs { has_hub(found, hub) }
  }

  var in_order = copy hubs
  numbers.sort_u32s(edit in_order)
  prove is_distinct(in_order)
  prove is_increasing(in_order)
  jobs = divided(in_order, graph)

  // One hub finds each node at most once in each direction, so a batch of one is never refused.
  limit = 4 * ranks.size + @entry_count()
  job_limit = max(ranks.size, limit / min(jobs.size, 24))
  upstream = Direction { links: graph.predecessors, ranks, labels: @outgoing, opposite: @incoming }
  downstream = Direction { links: graph.successors, ranks, labels: @incoming, opposite: @outgoing }
  found = try search_all(upstream, downstream, jobs, job_limit, batch)
  prove every at, job in found {
    job.hubs == jobs[at] and every hub in job.hubs { batch.has(hub) }
  }

  if found.sum(job => job.outgoing.nodes.size + job.incoming.nodes.size) > 2 * limit { return none }

  fresh = Draft {
    outgoing: gathered(found, ranks.size, :outgoing, proof_only(batch.flipped())),
    incoming: gathered(found, ranks.size, :incoming, batch),
  }

  proof batch.is_new(fresh.incoming, @incoming, fresh.outgoing)
  proof batch.flipped().is_new(fresh.outgoing, @outgoing, fresh.incoming)
  @absorb(fresh, proof_only(ranks.size))
  proof batch.completes(@incoming, old @incoming, fresh.incoming, fresh.outgoing)
  proof batch.flipped().completes(@outgoing, old @outgoing, fresh.outgoing, fresh.incoming)
  found
}

// Returns none if a job finds more than `limit` nodes in either direction.
fn search_all(
  upstream: Direction,
  downstream: Direction,
  jobs: [[Node]],
  limit: Int,
  batch: ProofOnly<Batch>,
) -> List<Found>? {
  proved require batch.is_valid()
    and batch.is_searched_by(downstream)
    and batch.flipped().is_searched_by(upstream)
  proved require every job in jobs {
    every hub in job { batch.has(hub) }
  }

  claim if result is some(found) {
    found.size == jobs.size and every at, job in found {
      job.hubs == jobs[at]
        and batch.has_found(job.hubs, job.incoming)
        and batch.flipped().has_found(job.hubs, job.outgoing)
    }
  }

  results = parallel.map(jobs, job => search_both(upstream, downstream, job, limit, batch))
  spec all = results
  var found = List<Found>()
  for at, job in take results {
    invariant found.size == at
      and every done, earlier in found { identical(all[done], some(earlier)) }

    found.push(try job)
  }

  found
}

fn search_both(
  upstream: Direction,
  downstream: Direction,
  hubs: [Node],
  limit: Int,
  batch: ProofOnly<Batch>,
) -> Found? {
  proved require batch.is_valid()
    and batch.is_searched_by(downstream)
    and batch.flipped().is_searched_by(upstream)
  proved require every hub in hubs { batch.has(hub) }
  claim if result is some(job) {
    job.hubs == hubs
      and batch.has_found(hubs, job.incoming)
      and batch.flipped().has_found(hubs, job.outgoing)
  }

  outgoing = search(upstream, hubs, limit) catch TooManyFinds(_) { return none }
  incoming = search(downstream, hubs, limit) catch TooManyFinds(_) { return none }
  prove every at, hub in hubs {
    batch.is_found(hub, incoming.lists[at]) and batch.flipped().is_found(hub, outgoing.lists[at])
  } by {
    batch.search_finds(downstream, hub, incoming.lists[at])
    batch.flipped().search_finds(upstream, hub, outgoing.lists[at])
  }

  Found { hubs, outgoing, incoming }
}

fn Draft.entry_count(self) -> Int {
  @outgoing.sum(shard => shard.entry_count()) + @incoming.sum(shard => shard.entry_count())
}

// Divides a batch into runs of hubs that have about as many edges as each other.
fn divided(batch: [Node], graph: Digraph) -> List<[Node]> {
  proved require is_increasing(batch)
  claim divide(result, batch)

  job_count = min(max_jobs, shard_count(graph.node_count()))
  costs = batch.map(hub => 1 + graph.successors.row(hub).size + graph.predecessors.row(hub).size)
  share = costs.sum().ceil_div(job_count)
  var jobs = List<[Node]>(), start = 0, cost = 0
  for at in 0..batch.size {
    invariant 0 <= start <= at and (start == at or at < batch.size) and divide(jobs, batch[..start])

    end = at + 1
    cost += costs[at]
    if cost >= share or end == batch.size {
      jobs.push(batch[start..end])
      (start, cost) = (end, 0)
    }
  }

  jobs
}

// The jobs have these hubs, in increasing order.
spec fn divide(jobs: [[Node]], hubs: [Node]) -> Bool {
  (every job in jobs { is_increasing(job) })
    and (every hub: Node {
      hubs.has(hub) == any job in jobs { job.has(hub) }
    })
    and every j in 0..jobs.size {
      every i in 0..j { all_precede(jobs[i], jobs[j]) }
    }
}

spec fn all_precede(early: [Node], late: [Node]) -> Bool {
  every a in early {
    every b in late { a < b }
  }
}

type Side = outgoing | incoming

inline fn finds_of(job: Found, side: Side) -> read Finds {
  if side is :outgoing { job.outgoing } else { job.incoming }
}

// Turns lists of nodes for each hub into lists of hubs for each node.
fn gathered(found: [Found], node_count: Size, side: Side, batch: ProofOnly<Batch>) -> List<Shard> {
  proved require node_count == batch.ranks.size and batch.is_valid()
  proved require every job in found {
    is_increasing(job.hubs) and batch.has_found(job.hubs, finds_of(job, side))
  }

  proved require every j in 0..found.size {
    every i in 0..j { all_precede(found[i].hubs, found[j].hubs) }
  }

  proved require every hub: Node { batch.has(hub) == has_hub(found, hub) }
  claim batch.is_in(result)

  count = shard_count(node_count)
  deliveries = parallel.map(found, job => Delivery.of(job.hubs, finds_of(job, side), count))
  shards = parallel.filled_by(count, number => Shard.of(deliveries, number, node_count))
  prove every node in 0..node_count {
    every hub: Node {
      if label_of(shards, node).has(hub) {
        batch.may_list(hub, node)
      } else {
        not batch.must_list(hub, node)
      }
    }
  } by {
    (number, place) = (node / shard_size, node % shard_size)
    prove label_of(shards, node).has(hub)
      == any delivery in deliveries { delivery.has(number, place, hub) }
    prove every at, job in found {
      deliveries[at].has(number, place, hub)
        == goes_to(job.hubs, finds_of(job, side).lists, hub, node)
    }

    prove every at, job in found {
      if job.hubs.has(hub) {
        if deliveries[at].has(number, place, hub) {
          batch.may_list(hub, node)
        } else {
          not batch.must_list(hub, node)
        }
      } else {
        not deliveries[at].has(number, place, hub)
      }
    } by {
      batch.delivers(job.hubs, finds_of(job, side), hub, node)
    }
  }

  shards
}

fn Draft.absorb(edit self, fresh: Draft, node_count: ProofOnly<Size>) {
  proved require are_new(fresh.outgoing, @outgoing, fresh.incoming, node_count)
  proved require are_new(fresh.incoming, @incoming, fresh.outgoing, node_count)
  claim absorbs(@outgoing, old @outgoing, fresh.outgoing, fresh.incoming, node_count)
  claim absorbs(@incoming, old @incoming, fresh.incoming, fresh.outgoing, node_count)

  edit outgoing = @outgoing[..]
  edit incoming = @incoming[..]
  parallel.each_index(fresh.outgoing.size, number => {
    invariant have_absorbed(
      outgoing,
      old @outgoing,
      fresh.outgoing,
      fresh.incoming,
      number,
      node_count,
    )
    invariant have_absorbed(
      incoming,
      old @incoming,
      fresh.incoming,
      fresh.outgoing,
      number,
      node_count,
    )

    outgoing[number].absorb(fresh.outgoing[number], fresh.incoming)
    incoming[number].absorb(fresh.incoming[number], fresh.outgoing)
  })
}

// The first `done` shards have absorbed theirs.
spec fn have_absorbed(
  after: [Shard],
  before: [Shard],
  fresh: [Shard],
  opposite: [Shard],
  done: Int,
  node_count: Int,
) -> Bool {
  after.size == before.size and after.size == fresh.size and every number, shard in after {
    if number < done {
      shard.fits(number, node_count) and every place in 0..shard_size {
        is_merged(
          shard.label(place),
          before[number].label(place),
          fresh[number].label(place),
          opposite,
        )
      }
    } else {
      identical(shard, before[number])
    }
  }
}

spec fn Draft.is_hub(self, node: Int) -> Bool {
  opaque
  not share_node(label_of(@outgoing, node), label_of(@incoming, node))
}

// Each node belongs in its own labels, unless it's on a loop with a heavier one.
fn Draft.hub_flags(self, node_count: Size) -> List<Bool> {
  claim result.size == node_count and every node, is_hub in result { is_hub == @is_hub(node) }

  var is_hub = List.filled(node_count, false)
  is_hub.parallel_chunks(shard_size, (start, edit flags) => {
    invariant is_hub.size == node_count
      and every node in 0..min(start, node_count) { is_hub[node] == @is_hub(node) }

    mark_hubs(edit flags, @outgoing[start / shard_size], @incoming[start / shard_size])
  })

  is_hub
}

simd fn mark_hubs(edit is_hub: [Bool], outgoing: Shard, incoming: Shard) {
  claim every place, flag in is_hub {
    flag == not share_node(outgoing.label(place), incoming.label(place))
  }

  for place in 0..is_hub.size {
    is_hub[place] = not intersect(outgoing.run(place), incoming.run(place))
  }
}
