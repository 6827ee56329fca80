// Finds the labels that each hub of a batch belongs in, in one direction.
import ./direction { Direction }
import ./finds { Finds, Visit, are_distinct }
import ./intersection { Run, share_node }
import ./links { Node }
import ./marks { Marks }
import ./shards { Shard, label_of, prefetch_start, run_of }
import ./visit_set { VisitSet, max_members }
import ./walks { is_link, leads, leads_one_further, leads_to_itself }

// What the searches of a batch read.
pub data Searcher {
  direction: Direction,
  // Each node's place among all of them, heaviest first.
  ranks: [u32],
  // The labels of this direction and of the other, which have all the hubs of earlier batches.
  labels: [Shard],
  opposite: [Shard],
}

pub inline fn Searcher.flipped(self) -> Searcher {
  Searcher { direction: @direction.flipped(), ranks: @ranks, labels: @opposite, opposite: @labels }
}

// A hub of an earlier batch lies between the two.
pub spec fn Searcher.is_blocked(self, hub: Node, node: Node) -> Bool {
  opaque
  share_node(label_of(@opposite, hub), label_of(@labels, node))
}

pub spec fn Searcher.is_lighter(self, node: Node, hub: Node) -> Bool {
  node < @ranks.size and hub < @ranks.size and @ranks[node] > @ranks[hub]
}

// A search from the hub might get to the node.
pub spec fn Searcher.may_visit(self, hub: Node, node: Node) -> Bool {
  leads(@direction.links.rows, hub, node) and (node == hub or @is_lighter(node, hub))
}

// The search from a hub found these nodes, and went on from each as far as it could.
pub spec fn Searcher.is_searched(self, hub: Node, found: [Node]) -> Bool {
  (found.has(hub) or @is_blocked(hub, hub))
    and (every node in found { @may_visit(hub, node) and not @is_blocked(hub, node) })
    and every node in found {
      every next: Node {
        if is_link(@direction.links.rows, node, next) and @is_lighter(next, hub) {
          found.has(next) or @is_blocked(hub, next)
        }
      }
    }
}

// How much some searches may do. The nodes that they find take memory until the batch is done. The
// links that they follow take time even if they lead nowhere new, and memory while they're queued.
pub data Allowance { finds: Int, links: Int }

pub data OverAllowance {}

// Pays for finding a node that has these links.
inline fn Allowance.spend_on(edit self, row: [Node]) {
  @finds -= 1
  @links -= row.size
  if @finds < 0 or @links < 0 { fail OverAllowance {} }
}

// Most searches are a few steps long, and alone they would mostly wait for memory. So a group of
// them advances in step, a link at a time, and each stage fetches what it needs for many visits at
// once.
type Group {
  // Every visit so far, nearest first.
  visits: List<Visit> = [],
  // The visits that are one link on from those of a stage.
  candidates: List<Visit> = [],
  seen: VisitSet = VisitSet.new(),
  marks: Marks = Marks.new(),
  // The visits that weren't blocked, and their nearness.
  passed: List<Visit> = [],
  nearness: List<u8> = [],
}

// Groups are sized to make about this many visits, so that their lists stay in the cache.
const visits_per_group = 2048
const visits_per_stage = 128

// Searches from each hub. A search doesn't enter a heavier node, or one whose label shows that a
// hub of an earlier batch lies between. It fails as soon as they've used up the allowance.
pub fn search(searcher: Searcher, hubs: [Node], edit allowance: Allowance) -> Finds
    fails OverAllowance {
  claim if succeeds {
    result.lists.size == hubs.size
      and every at, hub in hubs { searcher.is_searched(hub, result.lists[at]) }
  }

  var finds = Finds.new(), group = Group {}
  var done = 0, group_size = 4
  while done < hubs.size {
    invariant not group.marks.is_set and finds.lists.size == done

    members = hubs[done..min(done + group_size, hubs.size)]
    group.search(searcher, members, edit allowance)
    finds.add(group.passed, group.nearness, members.size)
    prove every at in done..done + members.size {
      searcher.is_searched(hubs[at], finds.lists[at])
    } by {
      member_is_searched(
        searcher,
        members,
        group.visits,
        group.passed,
        u32(at - done),
        finds.lists[at],
      )
    }

    done += members.size
    visits_per_hub = 1 + group.seen.visit_count / members.size
    group_size = (visits_per_group / visits_per_hub).clamp(1, 4 * members.size)
  }

  finds
}

// Each hub has visited its own node, and no visit is made twice.
spec fn are_visits(searcher: Searcher, hubs: [Node], visits: [Visit]) -> Bool {
  are_distinct(visits)
    and hubs.size <= min(visits.size, max_members)
    and (every at, hub in hubs { visits[at] == Visit { node: hub, member: u32(at) } })
    and every visit in visits {
      visit.member < hubs.size and searcher.may_visit(hubs[visit.member], visit.node)
    }
}

// Of the visits that are done, these are the ones that weren't blocked.
spec fn have_passed(searcher: Searcher, hubs: [Node], done: [Visit], passed: [Visit]) -> Bool {
  are_distinct(passed) and every visit: Visit {
    passed.has(visit)
      == (done.has(visit)
        and visit.member < hubs.size
        and not searcher.is_blocked(hubs[visit.member], visit.node))
  }
}

spec fn follows(searcher: Searcher, visit: Visit, next: Visit) -> Bool {
  opaque
  next.member == visit.member and is_link(searcher.direction.links.rows, visit.node, next.node)
}

spec fn is_wanted(searcher: Searcher, hubs: [Node], visit: Visit) -> Bool {
  visit.member < hubs.size and searcher.is_lighter(visit.node, hubs[visit.member])
}

// Every link from a visit that passed has been followed, unless it's to a heavier node.
spec fn are_followed(searcher: Searcher, hubs: [Node], passed: [Visit], visits: [Visit]) -> Bool {
  every visit in passed {
    every next: Visit {
      if follows(searcher, visit, next) and is_wanted(searcher, hubs, next) { visits.has(next) }
    }
  }
}

proof fn member_is_searched(
  searcher: Searcher,
  hubs: [Node],
  visits: [Visit],
  passed: [Visit],
  member: u32,
  found: [Node],
) {
  require are_visits(searcher, hubs, visits), have_passed(searcher, hubs, visits, passed)
  require are_followed(searcher, hubs, passed, visits), member < hubs.size
  require every node: Node { found.has(node) == passed.has(Visit { node, member }) }
  claim searcher.is_searched(hubs[member], found)
}

simd fn Group.search(edit self, searcher: Searcher, hubs: [Node], edit allowance: Allowance) {
  proved require hubs.size <= max_members and not @marks.is_set
  claim if succeeds {
    are_visits(searcher, hubs, @visits)
      and have_passed(searcher, hubs, @visits, @passed)
      and are_followed(searcher, hubs, @passed, @visits)
      and not @marks.is_set
  }

  ranks = hubs.map(hub => searcher.ranks[hub])
  aheads = hubs.map(hub => run_of(searcher.opposite, hub))
  for ahead in aheads { ahead.prefetch() }
  @seen.clear(min(searcher.ranks.size, visits_per_group))
  @passed.clear()
  @nearness.clear()
  @visits.clear()
  for at, hub in hubs {
    invariant are_visits(searcher, hubs[..at], @visits) and @visits.size == at

    proof leads_to_itself(searcher.direction.links.rows, hub)
    @visits.push(Visit { node: hub, member: u32(at) })
  }

  // The visits up to `level_end` are as near as the next.
  var done: Size = 0, level_end = @visits.size, nearness: u8 = 128
  while done < @visits.size {
    invariant done <= level_end <= @visits.size and are_visits(searcher, hubs, @visits)

    // Each visit that's done was blocked, or else has queued the visits that follow it.
    invariant have_passed(searcher, hubs, @visits[..done], @passed)
      and are_followed(searcher, hubs, @passed, @visits)

    end = min(done + visits_per_stage, level_end)
    spec first = @passed.size
    @follow(searcher, proof_only(hubs), aheads, done, end, nearness, edit allowance)
    @enqueue(searcher, proof_only(hubs), ranks, proof_only(first))
    done = end
    if done == level_end { (level_end, nearness) = (@visits.size, max(nearness / 2, 1)) }
  }

  @marks.clear(aheads)
}

// A hub's visit to its own node is left out, since no link is followed there.
spec fn Group.has_seen_all(self, searcher: Searcher, hubs: [Node]) -> Bool {
  every visit: Visit {
    @seen.has(visit) == (@visits.has(visit) and is_wanted(searcher, hubs, visit))
  }
}

// Passes those of some visits that aren't blocked, and lists where their links go.
inline fn Group.follow(
  edit self,
  searcher: Searcher,
  hubs: ProofOnly<List<Node>>,
  aheads: [Run],
  start: Size,
  end: Size,
  nearness: u8,
  edit allowance: Allowance,
) {
  proved require start <= end <= @visits.size and are_distinct(@visits) and @marks.is_for(aheads)
  proved require have_passed(searcher, hubs, @visits[..start], @passed)
  proved require aheads.size == hubs.size
    and every at, hub in hubs { aheads[at].holds(label_of(searcher.opposite, hub)) }
  claim (old @passed).is_prefix_of(@passed)
  claim if succeeds {
    have_passed(searcher, hubs, @visits[..end], @passed)
      and @marks.is_for(aheads)
      and are_next(searcher, @passed[old @passed.size..], @candidates)
  }

  for visit in @visits[start..end] {
    run_of(searcher.labels, visit.node).prefetch()
    searcher.direction.links.prefetch_row(visit.node)
  }

  @candidates.clear()
  for at in start..end {
    invariant have_passed(searcher, hubs, @visits[..at], @passed) and @marks.is_for(aheads)

    visit = @visits[at]
    label = run_of(searcher.labels, visit.node)
    if @marks.intersect(aheads, visit.member, label, searcher.ranks.size) { continue }

    allowance.spend_on(searcher.direction.links.row(visit.node))
    @passed.push(visit)
    @nearness.push(nearness)
    add_next(edit @candidates, searcher, visit)
  }
}

// They're the visits that are one link on from some others.
spec fn are_next(searcher: Searcher, visits: [Visit], candidates: [Visit]) -> Bool {
  every next: Visit {
    candidates.has(next) == any visit in visits { follows(searcher, visit, next) }
  }
}

inline fn add_next(edit candidates: List<Visit>, searcher: Searcher, visit: Visit) {
  claim every next: Visit {
    candidates.has(next) == ((old candidates).has(next) or follows(searcher, visit, next))
  }

  row = searcher.direction.links.row(visit.node)
  for node in row { candidates.push(Visit { node, member: visit.member }) }
}

// Adds the candidates that are lighter than their hubs, and are new. They follow the visits that
// passed from `first` on.
inline fn Group.enqueue(
  edit self,
  searcher: Searcher,
  hubs: ProofOnly<List<Node>>,
  ranks: [u32],
  first: ProofOnly<Size>,
) {
  proved require are_visits(searcher, hubs, @visits) and @has_seen_all(searcher, hubs)
  proved require first <= @passed.size and are_next(searcher, @passed[first..], @candidates)
  proved require are_followed(searcher, hubs, @passed[..first], @visits)
  proved require every visit in @passed { @visits.has(visit) }
  proved require ranks.size == hubs.size and every at, hub in hubs {
    hub < searcher.ranks.size and ranks[at] == searcher.ranks[hub]
  }

  claim are_visits(searcher, hubs, @visits) and @has_seen_all(searcher, hubs)
  claim are_followed(searcher, hubs, @passed, @visits) and (old @visits).is_prefix_of(@visits)

  prove every visit in @passed {
    every next: Visit {
      if follows(searcher, visit, next) {
        next.member < hubs.size
          and leads(searcher.direction.links.rows, hubs[next.member], next.node)
      }
    }
  } by {
    leads_one_further(searcher.direction.links.rows, hubs[visit.member], visit.node, next.node)
  }

  keep_lighter(edit @candidates, searcher.ranks, ranks)
  @seen.keep_new(edit @candidates)
  for visit in @candidates {
    prefetch_start(searcher.labels, visit.node)
    searcher.direction.links.prefetch_start(visit.node)
  }

  @visits.extend(@candidates)
}

// Keeps the visits to nodes that are lighter than their hubs, with no branch to wait for a rank.
fn keep_lighter(edit visits: List<Visit>, ranks: [u32], hub_ranks: [u32]) {
  claim every visit: Visit {
    visits.has(visit) == ((old visits).has(visit) and is_after(ranks, hub_ranks, visit))
  }

  var kept = 0
  for at in 0..visits.size {
    visit = visits[at]
    visits[kept] = visit
    kept += Int(ranks[visit.node] > hub_ranks[visit.member])
  }

  visits.truncate(kept)
}

spec fn is_after(ranks: [u32], hub_ranks: [u32], visit: Visit) -> Bool {
  visit.node < ranks.size
    and visit.member < hub_ranks.size
    and ranks[visit.node] > hub_ranks[visit.member]
}
