// Builds the labels, on all cores. A label gets just those hubs that have nothing heavier between
// them and its node, so the result doesn't depend on how the work is divided.
//
// Hubs are taken heaviest first, in batches. Those of one batch are all searched from at once, and
// only earlier batches can stop them. Then the entries that the batch's own hubs imply are dropped.
import parallel
import sorted/numbers
import ./digraph { Digraph }
import ./finds { Finds }
import ./header { Code, Tags }
import ./intersection { intersect }
import ./label_table { LabelTable }
import ./links { Node }
import ./ranking { Weights }
import ./searching { Direction, TooManyFinds, search }
import ./shards { Delivery, Shard, shard_count, shard_size }
import ./sketching { Found, Sketcher }

// Each batch is this many times the last. Larger ones find more entries that have to be dropped,
// and smaller ones rewrite the labels more often.
const growth = 3

// A batch is divided into at most this many jobs.
const max_jobs = 64

// Both labels of every node, for the hubs of some batches.
type Draft { outgoing: List<Shard>, incoming: List<Shard> }

pub data Built {
  outgoing: LabelTable,
  incoming: LabelTable,
  codes: List<Code>,
  tags: Tags,
  weights: Weights,
}

pub fn build(graph: Digraph) -> Built {
  node_count = graph.node_count()
  var (weights, sketcher) =
    parallel.both_complete(() => Weights.of(graph), () => Sketcher.new(node_count))
  var hubs = List.filled_by(node_count, node => Node(node))
  parallel.sort_by_int(edit hubs, hub => -weights.at(hub))
  var ranks = List<u32>.filled(node_count, 0)
  for rank, hub in hubs { ranks[hub] = u32(rank) }

  empty = List.filled(shard_count(node_count), Shard.empty())
  var draft = Draft { outgoing: empty, incoming: empty }
  var schedule = Schedule {}
  var unsketched = List<Found>()
  while schedule.done < node_count {
    batch = schedule.next_batch(hubs, weights)

    // Sketching can't be divided much, so it goes on beside the next batch.
    (found, _) = parallel.both_complete(
      () => draft.add(batch, graph, ranks),
      () => sketcher.add(unsketched.take()),
    )

    if take found is some(finds) {
      unsketched = finds
      schedule.accept(batch.size)
    } else {
      schedule.refuse(batch.size)
    }
  }

  (is_hub, _) =
    parallel.both_complete(() => draft.hub_flags(node_count), () => sketcher.add(unsketched.take()))
  var sketches = sketcher.finish()
  Built {
    outgoing: LabelTable.of(take sketches.outgoing, take draft.outgoing, is_hub),
    incoming: LabelTable.of(take sketches.incoming, take draft.incoming, is_hub),
    codes: take sketches.codes,
    tags: sketches.tags,
    weights,
  }
}

// Decides how many hubs each batch has.
type Schedule { done: Size = 0, batch_size: Size = 1, has_refused: Bool = false }

// Hubs of equal worth are shuffled, so the earlier ones usually stop the searches of the later. But
// in a graph such as a grid, each worth has a region of its own, which no earlier hub is in. So
// once a batch has been refused, each worth starts again with a small one.
fn Schedule.next_batch(edit self, hubs: [Node], weights: Weights) -> [Node] {
  from hubs

  if not @has_refused { return hubs[@done..].first_items(@batch_size) }

  worth = weights.worth_class(hubs[@done])
  if @done > 0 and weights.worth_class(hubs[@done - 1]) != worth {
    @batch_size = min(@batch_size, growth * growth)
  }

  batch = hubs[@done..].first_items(@batch_size)
  batch[..batch.partition_point(hub => weights.worth_class(hub) == worth)]
}

fn Schedule.accept(edit self, size: Size) { (@done, @batch_size) = (@done + size, size * growth) }

fn Schedule.refuse(edit self, size: Size) {
  (@batch_size, @has_refused) = (max(size / (growth * growth), 1), true)
}

// Adds the entries of a batch of hubs, and returns what their searches found. If that's so much
// that the batch should be smaller, it adds nothing and returns none. That's how it goes when its
// hubs mostly imply each other, as those on one large loop do.
fn Draft.add(edit self, hubs: [Node], graph: Digraph, ranks: [u32]) -> List<Found>? {
  var batch = copy hubs
  numbers.sort_u32s(edit batch)
  jobs = divided(batch, graph)

  // One hub finds each node at most once in each direction, so a batch of one is never refused.
  limit = 4 * ranks.size + @entry_count()
  job_limit = max(ranks.size, limit / min(jobs.size, 24))
  upstream = Direction { links: graph.predecessors, ranks, labels: @outgoing, opposite: @incoming }
  downstream = Direction { links: graph.successors, ranks, labels: @incoming, opposite: @outgoing }
  found = parallel.map(jobs, job => {
    Found {
      hubs: job,
      outgoing: search(upstream, job, job_limit),
      incoming: search(downstream, job, job_limit),
    }
  }) catch TooManyFinds(_) {
    return none
  }

  if found.sum(job => job.outgoing.nodes.size + job.incoming.nodes.size) > 2 * limit { return none }

  @absorb(Draft {
    outgoing: gathered(found, ranks.size, job => job.outgoing),
    incoming: gathered(found, ranks.size, job => job.incoming),
  })

  found
}

fn Draft.entry_count(self) -> Int {
  @outgoing.sum(shard => shard.entry_count()) + @incoming.sum(shard => shard.entry_count())
}

// Divides a batch into runs of hubs that have about as many edges as each other.
fn divided(batch: [Node], graph: Digraph) -> List<[Node]> {
  job_count = min(max_jobs, shard_count(graph.node_count()))
  costs = batch.map(hub => 1 + graph.successors.row(hub).size + graph.predecessors.row(hub).size)
  share = costs.sum().ceil_div(job_count)
  var jobs = List<[Node]>(), start = 0, cost = 0
  for end in 1..=batch.size {
    cost += costs[end - 1]
    if cost >= share or end == batch.size {
      jobs.push(batch[start..end])
      (start, cost) = (end, 0)
    }
  }

  jobs
}

// Turns lists of nodes for each hub into lists of hubs for each node.
fn gathered(found: [Found], node_count: Size, side: pure fn(Found) -> read Finds) -> List<Shard> {
  deliveries =
    parallel.map(found, job => { Delivery.of(job.hubs, side(job), shard_count(node_count)) })

  parallel.filled_by(shard_count(node_count), number => Shard.of(deliveries, number, node_count))
}

fn Draft.absorb(edit self, fresh: Draft) {
  edit outgoing = @outgoing[..]
  edit incoming = @incoming[..]
  parallel.each_index(fresh.outgoing.size, number => {
    outgoing[number].absorb(fresh.outgoing[number], fresh.incoming)
    incoming[number].absorb(fresh.incoming[number], fresh.outgoing)
  })
}

// Each node belongs in its own labels, unless it's on a loop with a heavier one.
fn Draft.hub_flags(self, node_count: Size) -> List<Bool> {
  var is_hub = List.filled(node_count, false)
  is_hub.parallel_chunks(shard_size, (start, edit flags) => {
    mark_hubs(edit flags, @outgoing[start / shard_size], @incoming[start / shard_size])
  })

  is_hub
}

simd fn mark_hubs(edit is_hub: [Bool], outgoing: Shard, incoming: Shard) {
  for place in 0..is_hub.size {
    is_hub[place] = not intersect(outgoing.run(place), incoming.run(place))
  }
}
