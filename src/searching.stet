// Finds the labels that each hub of a batch belongs in, in one direction. Downstream, the links are
// the successors and a label has hubs that reach its node. Upstream, every edge is reversed.
import ./finds { Finds, Visit }
import ./intersection { Run, intersect }
import ./links { Links, Node }
import ./shards { Shard, prefetch_start, run_of }
import ./visit_set { VisitSet }

// What a search reads.
pub data Direction {
  links: read Links,
  // Each node's place among all of them, heaviest first.
  ranks: [u32],
  // The labels of this direction and of the other, which have all the hubs of earlier batches.
  labels: [Shard],
  opposite: [Shard],
}

pub data TooManyFinds {}

// Most searches are a few steps long, and alone they would mostly wait for memory. So a group of
// them advances in step, a link at a time, and each stage fetches what it needs for many visits at
// once.
type Group {
  frontier: List<Visit> = [],
  next_frontier: List<Visit> = [],
  candidates: List<Visit> = [],
  seen: VisitSet = VisitSet.new(),
  marks: Marks = Marks {},
  // The visits that weren't blocked, with their nearness.
  passed: List<Visit> = [],
  nearness: List<u8> = [],
}

// Groups are sized to make about this many visits, so that their lists stay in the cache.
const visits_per_group = 2048
const visits_per_stage = 128

// Searches from each hub. A search doesn't enter a heavier node, or one whose label shows that a
// hub of an earlier batch lies between. It fails if it finds more than `limit` nodes in all.
pub fn search(direction: Direction, hubs: [Node], limit: Int) -> Finds fails TooManyFinds {
  var finds = Finds.new(), group = Group {}
  var done = 0, group_size = 4
  while done < hubs.size {
    members = hubs[done..min(done + group_size, hubs.size)]
    group.search(direction, members, limit - finds.nodes.size)
    finds.add(group.passed, group.nearness, members.size)
    done += members.size
    visits_per_hub = 1 + group.seen.visit_count / members.size
    group_size = (visits_per_group / visits_per_hub).clamp(1, 4 * members.size)
  }

  finds
}

simd fn Group.search(edit self, direction: Direction, hubs: [Node], limit: Int) {
  ranks = hubs.map(hub => direction.ranks[hub])
  aheads = hubs.map(hub => run_of(direction.opposite, hub))
  for ahead in aheads { ahead.prefetch() }
  @seen.clear(min(direction.ranks.size, visits_per_group))
  @passed.clear()
  @nearness.clear()
  @frontier.clear()
  for at, hub in hubs { @frontier.push(Visit { node: hub, member: u32(at) }) }

  var nearness: u8 = 128, member: u32 = 0
  while not @frontier.is_empty() {
    @next_frontier.clear()
    for visits in @frontier.chunks(visits_per_stage) {
      for visit in visits {
        run_of(direction.labels, visit.node).prefetch()
        direction.links.prefetch_row(visit.node)
      }

      @candidates.clear()
      for visit in visits {
        if visit.member != member {
          @marks.clear(aheads[member])
          member = visit.member
        }

        if @marks.intersect(
          aheads[member],
          run_of(direction.labels, visit.node),
          direction.ranks.size,
        ) {
          continue
        }

        @passed.push(visit)
        @nearness.push(nearness)
        for node in direction.links.row(visit.node) {
          @candidates.push(Visit { node, member: visit.member })
        }
      }

      keep_lighter(edit @candidates, direction.ranks, ranks)
      @seen.keep_new(edit @candidates)
      for visit in @candidates {
        prefetch_start(direction.labels, visit.node)
        direction.links.prefetch_start(visit.node)
      }

      @next_frontier.extend(@candidates)
    }

    if @passed.size > limit { fail TooManyFinds {} }
    swap(edit @frontier, edit @next_frontier)
    nearness = max(nearness / 2, 1)
  }

  @marks.clear(aheads[member])
}

// Keeps the visits to nodes that are lighter than their hubs, with no branch to wait for a rank.
fn keep_lighter(edit visits: List<Visit>, ranks: [u32], hub_ranks: [u32]) {
  var kept = 0
  for at in 0..visits.size {
    visit = visits[at]
    visits[kept] = visit
    kept += Int(ranks[visit.node] > hub_ranks[visit.member])
  }

  visits.truncate(kept)
}

// Speeds up a series of intersections with one list, by giving each of its nodes a bit.
type Marks { bits: List<u64> = [], is_set: Bool = false, compared_count: Size = 0 }

// The bits are only set once the series has cost about as much as that does.
inline fn Marks.intersect(edit self, ahead: Run, label: Run, node_count: Size) -> Bool {
  if ahead.size <= 8 or label.size > 3 * ahead.size { return intersect(ahead, label) }
  if not @is_set {
    @compared_count += label.size + 8
    if 3 * @compared_count < ahead.size { return intersect(ahead, label) }
    @bits.grow_to(node_count.ceil_div(64), 0)
    for hub in ahead.nodes() { @bits[hub / 64] |= u64(1) << (hub % 64) }
    @is_set = true
  }

  var found: u64 = 0
  for hub in label.nodes() { found |= @bits[hub / 64] >> (hub % 64) }
  found & 1 != 0
}

// Ends the series for this list.
inline fn Marks.clear(edit self, ahead: Run) {
  if @is_set {
    for hub in ahead.nodes() { @bits[hub / 64] = 0 }
  }

  (@is_set, @compared_count) = (false, 0)
}
