// Adds a batch of hubs to the labels that are being built, on all cores.
import parallel
import sorted/numbers
import ./batches { Batch, absorbs, are_new, have_all_due }
import ./digraph { Digraph }
import ./direction { Direction }
import ./finds { Finds }
import ./intersection { intersect, share_node }
import ./links { Node }
import ./ranked { Ranked }
import ./searching { Allowance, OverAllowance, Searcher, search }
import ./shards { Delivery, Shard, label_of, shard_count, shard_size }
import ./sketching { Found, has_hub }
import ./walks { is_distinct, is_increasing }

// A batch is divided into at most this many jobs.
const max_jobs = 64

// In each direction, a batch may do as much work as all those before it, and this many searches of
// the whole graph. That goes both for the nodes that it finds and for the links that it follows.
// The value was just measured.
const whole_searches = 4

// Jobs are uneven, so however many there are, each may use one in this many parts of the batch's
// limit. The value was just measured.
const max_shares = 24

// A batch searches downstream and upstream, and has its limit for each.
const direction_count = 2

// Both labels of every node, for the hubs of some batches.
pub data Draft {
  outgoing: List<Shard>,
  incoming: List<Shard>,
  // How many links their searches followed.
  link_count: Int = 0,
}

// It has just the entries that are needed of the hubs that are ranked below `bound`.
pub spec fn Draft.is_done(self, graph: Ranked, ranks: [u32], bound: Int) -> Bool {
  have_all_due(@incoming, graph, ranks, bound)
    and have_all_due(@outgoing, graph.flipped(), ranks, bound)
}

// Adds the entries of a batch of hubs, and returns what their searches found. If they're so much
// work that the batch should be smaller, it adds nothing and returns none. That's how it goes when
// its hubs mostly imply each other, as those on one large loop or in a dense graph do.
internal fn Draft.add(
  edit self,
  hubs: [Node],
  graph: Digraph,
  ranks: [u32],
  batch: ProofOnly<Batch>,
) -> List<Found>? {
  proved require batch.is_valid()
    and batch.ranks == ranks
    and @is_done(batch.graph, ranks, batch.start)
  proved require batch.graph.links == graph.successors.rows
    and batch.graph.back_links == graph.predecessors.rows
  proved require is_distinct(hubs) and every hub: Node { hubs.has(hub) == batch.has(hub) }
  claim @is_done(batch.graph, ranks, if result is none { batch.start } else { batch.end })
  claim if result is some(found) {
    (every job in found { job.is_right(batch.graph) }) and every hub in hubs { has_hub(found, hub) }
  }

  var in_order = copy hubs
  numbers.sort_u32s(edit in_order)
  jobs = divided(in_order, graph)

  // One hub finds each node and follows each link at most once in each direction, so a batch of one
  // is never refused.
  find_limit = whole_searches * ranks.size + @entry_count()
  link_limit = whole_searches * graph.edge_count() + @link_count
  shares = min(jobs.size, max_shares)
  allowance = Allowance {
    finds: max(ranks.size, find_limit / shares),
    links: max(graph.edge_count(), link_limit / shares),
  }

  direction = Direction.downstream(graph)
  downstream = Searcher { direction, ranks, labels: @incoming, opposite: @outgoing }
  found = try search_all(downstream.flipped(), downstream, jobs, allowance, batch)
  prove every at, job in found {
    job.hubs == jobs[at] and every hub in job.hubs { batch.has(hub) }
  }

  find_count = found.sum(job => job.outgoing.nodes.size + job.incoming.nodes.size)
  if find_count > direction_count * find_limit { return none }

  fresh = Draft {
    outgoing: gathered(found, ranks.size, :outgoing, proof_only(batch.flipped())),
    incoming: gathered(found, ranks.size, :incoming, batch),
  }

  @absorb(fresh, batch)
  @link_count += found.sum(job => job.link_count)
  found
}

// Returns none if a job needs more than the allowance in either direction.
fn search_all(
  upstream: Searcher,
  downstream: Searcher,
  jobs: [[Node]],
  allowance: Allowance,
  batch: ProofOnly<Batch>,
) -> List<Found>? {
  proved require batch.is_valid()
    and batch.is_searched_by(downstream)
    and batch.flipped().is_searched_by(upstream)
  proved require every job in jobs {
    every hub in job { batch.has(hub) }
  }

  claim if result is some(found) {
    found.size == jobs.size and every at, job in found {
      job.hubs == jobs[at]
        and batch.has_found(job.hubs, job.incoming)
        and batch.flipped().has_found(job.hubs, job.outgoing)
    }
  }

  results = parallel.map(jobs, job => search_both(upstream, downstream, job, allowance, batch))
  spec all = results
  var found = List<Found>()
  for at, job in take results {
    invariant found.size == at
      and every done, earlier in found { identical(all[done], some(earlier)) }

    found.push(try job)
  }

  found
}

fn search_both(
  upstream: Searcher,
  downstream: Searcher,
  hubs: [Node],
  allowance: Allowance,
  batch: ProofOnly<Batch>,
) -> Found? {
  // This isn't a `proved require`, since an importer's proof of `parallel.map` would have to meet
  // that for any values that the closure could capture.
  spec is_for_batch = batch.is_valid()
    and batch.is_searched_by(downstream)
    and batch.flipped().is_searched_by(upstream)
    and every hub in hubs { batch.has(hub) }

  claim if is_for_batch and result is some(job) {
    job.hubs == hubs
      and batch.has_found(hubs, job.incoming)
      and batch.flipped().has_found(hubs, job.outgoing)
  }

  var up_left = allowance, down_left = allowance
  outgoing = search(upstream, hubs, edit up_left) catch OverAllowance(_) { return none }
  incoming = search(downstream, hubs, edit down_left) catch OverAllowance(_) { return none }
  prove every at, hub in hubs {
    if is_for_batch {
      batch.is_found(hub, incoming.lists[at]) and batch.flipped().is_found(hub, outgoing.lists[at])
    }
  } by {
    // Each direction's search finds every node that needs the hub.
    batch.search_finds(downstream, hub, incoming.lists[at])
    batch.flipped().search_finds(upstream, hub, outgoing.lists[at])
  }

  link_count = direction_count * allowance.links - up_left.links - down_left.links
  Found { hubs, outgoing, incoming, link_count }
}

fn Draft.entry_count(self) -> Int {
  @outgoing.sum(shard => shard.entry_count()) + @incoming.sum(shard => shard.entry_count())
}

// Divides a batch into runs of hubs that have about as many edges as each other.
fn divided(batch: [Node], graph: Digraph) -> List<[Node]> {
  proved require is_increasing(batch)
  claim divide(result, batch)

  job_count = min(max_jobs, shard_count(graph.node_count()))
  costs = batch.map(hub => 1 + graph.successors.row(hub).size + graph.predecessors.row(hub).size)
  share = costs.sum().ceil_div(job_count)
  var jobs = List<[Node]>(), start = 0, cost = 0
  for at in 0..batch.size {
    invariant 0 <= start <= at and (start == at or at < batch.size) and divide(jobs, batch[..start])

    end = at + 1
    cost += costs[at]
    if cost >= share or end == batch.size {
      jobs.push(batch[start..end])
      (start, cost) = (end, 0)
    }
  }

  jobs
}

// The jobs have these hubs, in increasing order.
spec fn divide(jobs: [[Node]], hubs: [Node]) -> Bool {
  (every job in jobs { is_increasing(job) })
    and (every hub: Node {
      hubs.has(hub) == any job in jobs { job.has(hub) }
    })
    and every j in 0..jobs.size {
      every i in 0..j { all_precede(jobs[i], jobs[j]) }
    }
}

spec fn all_precede(early: [Node], late: [Node]) -> Bool {
  every a in early {
    every b in late { a < b }
  }
}

// Which of a node's two labels.
type LabelKind = outgoing | incoming

inline fn finds_of(job: Found, kind: LabelKind) -> read Finds {
  if kind is :outgoing { job.outgoing } else { job.incoming }
}

// Turns lists of nodes for each hub into lists of hubs for each node.
fn gathered(
  found: [Found],
  node_count: Size,
  kind: LabelKind,
  batch: ProofOnly<Batch>,
) -> List<Shard> {
  proved require node_count == batch.ranks.size and batch.is_valid()
  proved require every job in found {
    is_increasing(job.hubs) and batch.has_found(job.hubs, finds_of(job, kind))
  }

  proved require every j in 0..found.size {
    every i in 0..j { all_precede(found[i].hubs, found[j].hubs) }
  }

  proved require every hub: Node { batch.has(hub) == has_hub(found, hub) }
  claim batch.is_in(result)

  count = shard_count(node_count)

  // An importer's proof of `parallel.map` or `filled_by` couldn't meet these calls'
  // `proved require`.
  var deliveries = List.filled(found.size, Delivery.empty())
  parallel.each_index(found.size, at => {
    invariant deliveries.size == found.size and every done in 0..at {
      deliveries[done].delivers(found[done].hubs, finds_of(found[done], kind), count)
    }

    deliveries[at] = Delivery.of(found[at].hubs, finds_of(found[at], kind), count)
  })

  var shards = List.filled(count, Shard.empty())
  parallel.each_index(count, number => {
    invariant shards.size == count and every done in 0..number {
      shards[done].fits(done, node_count) and shards[done].gathers(deliveries, done)
    }

    shards[number] = Shard.of(deliveries, number, node_count)
  })

  prove every node in 0..node_count {
    every hub: Node {
      if label_of(shards, node).has(hub) {
        batch.may_list(hub, node)
      } else {
        not batch.must_list(hub, node)
      }
    }
  } by {
    (number, place) = (node / shard_size, node % shard_size)

    prove every at, job in found {
      if job.hubs.has(hub) {
        if deliveries[at].has(number, place, hub) {
          batch.may_list(hub, node)
        } else {
          not batch.must_list(hub, node)
        }
      } else {
        not deliveries[at].has(number, place, hub)
      }
    } by {
      batch.delivers(job.hubs, finds_of(job, kind), hub, node)
    }
  }

  shards
}

fn Draft.absorb(edit self, fresh: Draft, batch: ProofOnly<Batch>) {
  proved require batch.is_valid() and @is_done(batch.graph, batch.ranks, batch.start)
  proved require batch.is_in(fresh.incoming) and batch.flipped().is_in(fresh.outgoing)
  claim @is_done(batch.graph, batch.ranks, batch.end)

  // Neither direction has any of these entries yet.
  proof batch.is_new(fresh.incoming, @incoming, fresh.outgoing)
  proof batch.flipped().is_new(fresh.outgoing, @outgoing, fresh.incoming)
  @absorb_shards(fresh, proof_only(batch.ranks.size))

  // So both now have just what's needed of this batch too.
  proof batch.completes(@incoming, old @incoming, fresh.incoming, fresh.outgoing)
  proof batch.flipped().completes(@outgoing, old @outgoing, fresh.outgoing, fresh.incoming)
}

fn Draft.absorb_shards(edit self, fresh: Draft, node_count: ProofOnly<Int>) {
  proved require are_new(fresh.outgoing, @outgoing, fresh.incoming, node_count)
  proved require are_new(fresh.incoming, @incoming, fresh.outgoing, node_count)
  claim absorbs(@outgoing, old @outgoing, fresh.outgoing, fresh.incoming, node_count)
  claim absorbs(@incoming, old @incoming, fresh.incoming, fresh.outgoing, node_count)

  edit outgoing = @outgoing[..]
  edit incoming = @incoming[..]
  parallel.each_index(fresh.outgoing.size, number => {
    outgoing[number].absorb(fresh.outgoing[number], fresh.incoming)
    incoming[number].absorb(fresh.incoming[number], fresh.outgoing)
  })
}

pub spec fn Draft.is_hub(self, node: Int) -> Bool {
  opaque
  not share_node(label_of(@outgoing, node), label_of(@incoming, node))
}

// Each node belongs in its own labels, unless it's on a loop with a heavier one.
pub fn Draft.hub_flags(self, node_count: Size) -> List<Bool> {
  claim result.size == node_count and every node, is_hub in result { is_hub == @is_hub(node) }

  var is_hub = List.filled(node_count, false)
  is_hub.parallel_chunks(shard_size, (start, edit flags) => {
    mark_hubs(edit flags, @outgoing[start / shard_size], @incoming[start / shard_size])
  })

  is_hub
}

simd fn mark_hubs(edit is_hub: [Bool], outgoing: Shard, incoming: Shard) {
  claim every place, flag in is_hub {
    flag == not share_node(outgoing.label(place), incoming.label(place))
  }

  for place in 0..is_hub.size {
    is_hub[place] = not intersect(outgoing.run(place), incoming.run(place))
  }
}
