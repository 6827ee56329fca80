// Builds the labels, on all cores. A label gets just those hubs that have nothing heavier between
// them and its node, so the result doesn't depend on how the work is divided.
//
// Hubs are taken heaviest first, in batches. Those of one batch are all searched from at once, and
// only earlier batches can stop them. Then the entries that the batch's own hubs imply are dropped.
import parallel
import sorted/numbers
import ./digraph { Digraph }
import ./intersection { intersect }
import ./label_table { LabelTable }
import ./links { Node }
import ./ranking { Weights }
import ./searching { Direction, Finds, search }
import ./shards { Delivery, Shard, run_of, shard_count, shard_size }

// Each batch is this many times the last. Larger ones find more entries that have to be dropped,
// and smaller ones rewrite the labels more often.
const growth = 3

// A batch is divided into at most this many jobs, in each direction.
const max_jobs = 64

// Both labels of every node, for the hubs of some batches.
type Draft { outgoing: List<Shard>, incoming: List<Shard> }

// Returns the outgoing labels and the incoming ones.
pub fn label_tables(graph: Digraph, weights: Weights) -> (LabelTable, LabelTable) {
  node_count = graph.node_count()
  var hubs = List.filled_by(node_count, node => Node(node))
  parallel.sort_by_int(edit hubs, hub => -weights.at(hub))
  var ranks = List<u32>.filled(node_count, 0)
  for rank, hub in hubs { ranks[hub] = u32(rank) }

  empty = List.filled(shard_count(node_count), Shard.empty())
  var draft = Draft { outgoing: empty, incoming: empty }, done = 0, batch_size = 1
  while done < node_count {
    var batch = copy hubs[done..min(done + batch_size, node_count)]
    numbers.sort_u32s(edit batch)
    if draft.search_from(batch, graph, ranks) is some(fresh) {
      draft.absorb(fresh)
      done += batch.size
      batch_size *= growth
    } else {
      batch_size = max(batch.size / growth, 1)
    }
  }

  draft.finish(node_count)
}

// Returns the entries that a batch finds, or none if they're so many that it should be smaller.
// That's how it goes when its hubs mostly imply each other, as those on one large loop do.
fn Draft.search_from(self, batch: [Node], graph: Digraph, ranks: [u32]) -> Draft? {
  jobs = divided(batch, graph)
  entry_count =
    @outgoing.sum(shard => shard.entry_count()) + @incoming.sum(shard => shard.entry_count())
  limit = if batch.size == 1 {
    ranks.size
  } else {
    (4 * ranks.size + entry_count) / min(jobs.size, 8)
  }

  directions = [
    Direction { links: graph.predecessors, ranks, labels: @outgoing, opposite: @incoming },
    Direction { links: graph.successors, ranks, labels: @incoming, opposite: @outgoing },
  ]

  var deliveries = List<Delivery>()
  for delivery in take parallel.filled_by(2 * jobs.size, number => {
    hubs = jobs[number % jobs.size]
    finds = try search(directions[number / jobs.size], hubs, limit)
    some(Delivery.of(hubs, finds.bounds, finds.nodes, @outgoing.size))
  }) {
    deliveries.push(try delivery)
  }

  Draft {
    outgoing: gathered(deliveries[..jobs.size], ranks.size),
    incoming: gathered(deliveries[jobs.size..], ranks.size),
  }
}

// Divides a batch into runs of hubs that have about as many edges as each other.
fn divided(batch: [Node], graph: Digraph) -> List<[Node]> {
  job_count = min(max_jobs, shard_count(graph.node_count()))
  costs = batch.map(hub => 1 + graph.successors.row(hub).size + graph.predecessors.row(hub).size)
  share = costs.sum().ceil_div(job_count)
  var jobs = List<[Node]>(), start = 0, cost = 0
  for end in 1..=batch.size {
    cost += costs[end - 1]
    if cost >= share or end == batch.size {
      jobs.push(batch[start..end])
      (start, cost) = (end, 0)
    }
  }

  jobs
}

fn gathered(deliveries: [Delivery], node_count: Size) -> List<Shard> {
  parallel.filled_by(shard_count(node_count), number => Shard.of(deliveries, number, node_count))
}

fn Draft.absorb(edit self, fresh: Draft) {
  edit outgoing = @outgoing[..]
  edit incoming = @incoming[..]
  parallel.each_index(fresh.outgoing.size, number => {
    absorb_needed(edit outgoing[number], fresh.outgoing[number], fresh.incoming)
    absorb_needed(edit incoming[number], fresh.incoming[number], fresh.outgoing)
  })
}

// An entry is implied if its hub and its node have both found some other hub, which is then
// heavier.
simd fn absorb_needed(edit shard: Shard, fresh: Shard, opposite: [Shard]) {
  shard.absorb(
    fresh,
    (hub, label) => label.size == 1 or not intersect(label, run_of(opposite, hub)),
  )
}

// Puts each node in its own labels, unless it's on a loop with a heavier one.
fn Draft.finish(take self, node_count: Size) -> (LabelTable, LabelTable) {
  var is_hub = List.filled(node_count, false)
  is_hub.parallel_chunks(shard_size, (start, edit flags) => {
    mark_hubs(edit flags, @outgoing[start / shard_size], @incoming[start / shard_size])
  })

  (LabelTable.of(take @outgoing, is_hub), LabelTable.of(take @incoming, is_hub))
}

simd fn mark_hubs(edit is_hub: [Bool], outgoing: Shard, incoming: Shard) {
  for place in 0..is_hub.size {
    is_hub[place] = not intersect(outgoing.run(place), incoming.run(place))
  }
}
