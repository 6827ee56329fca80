// Finds the labels that each hub of a batch belongs in, in one direction. Downstream, the links are
// the successors and a label has hubs that reach its node. Upstream, every edge is reversed.
import ./intersection { Run, intersect }
import ./links { Links, Node }
import ./shards { Shard, prefetch_start, run_of }

// What a search reads.
pub data Direction {
  links: read Links,
  // Each node's place among all of them, heaviest first.
  ranks: [u32],
  // The labels of this direction and of the other, which have all the hubs of earlier batches.
  labels: [Shard],
  opposite: [Shard],
}

// The nodes that some hubs got to. Those of the hub at `at` are
// `nodes[bounds[at]..bounds[at + 1]]`, nearest first, so they begin with the hub itself.
pub data Finds {
  bounds: List<Size>,
  nodes: List<Node>,
  // For each of those, 128 at the hub itself, and half as much for each link from it, down to 1.
  nearness: List<u8>,
}

pub inline fn Finds.count(self, at: Size) -> Int { @bounds[at + 1] - @bounds[at] }

pub data TooManyFinds {}

// A search gets to a node. Its hub is given by its place in the group.
type Visit { node: Node, member: u32 }

// Most searches are a few steps long, and alone they would mostly wait for memory. So a group of
// them advances in step, a link at a time, and each stage fetches what it needs for many visits at
// once.
type Group {
  frontier: List<Visit> = [],
  next_frontier: List<Visit> = [],
  candidates: List<Visit> = [],
  seen: VisitSet = VisitSet {},
  marks: Marks = Marks {},
  // The visits that weren't blocked, with their nearness.
  passed: List<(Visit, u8)> = [],
}

// Groups are sized to make about this many visits, so that their lists stay in the cache.
const visits_per_group = 2048
const visits_per_stage = 128

// Searches from each hub. A search doesn't enter a heavier node, or one whose label shows that a
// hub of an earlier batch lies between. It fails if it finds more than `limit` nodes in all.
pub fn search(direction: Direction, hubs: [Node], limit: Int) -> Finds fails TooManyFinds {
  var finds = Finds { bounds: [0], nodes: [], nearness: [] }, group = Group {}
  var done = 0, group_size = 4
  while done < hubs.size {
    members = hubs[done..min(done + group_size, hubs.size)]
    group.search(direction, members, limit - finds.nodes.size)
    finds.add(group.passed, members.size)
    done += members.size
    visits_per_hub = 1 + group.seen.visit_count / members.size
    group_size = (visits_per_group / visits_per_hub).clamp(1, 4 * members.size)
  }

  finds
}

simd fn Group.search(edit self, direction: Direction, hubs: [Node], limit: Int) {
  ranks = hubs.map(hub => direction.ranks[hub])
  aheads = hubs.map(hub => run_of(direction.opposite, hub))
  for ahead in aheads { ahead.prefetch() }
  @seen.clear(min(direction.ranks.size, visits_per_group))
  @passed.clear()
  @frontier.clear()
  for at, hub in hubs { @frontier.push(Visit { node: hub, member: u32(at) }) }

  var nearness: u8 = 128, member: u32 = 0
  while not @frontier.is_empty() {
    @next_frontier.clear()
    for visits in @frontier.chunks(visits_per_stage) {
      for visit in visits {
        run_of(direction.labels, visit.node).prefetch()
        direction.links.prefetch_row(visit.node)
      }

      @candidates.clear()
      for visit in visits {
        if visit.member != member {
          @marks.clear(aheads[member])
          member = visit.member
        }

        if @marks.intersect(
          aheads[member],
          run_of(direction.labels, visit.node),
          direction.ranks.size,
        ) {
          continue
        }

        @passed.push((visit, nearness))
        for node in direction.links.row(visit.node) {
          @candidates.push(Visit { node, member: visit.member })
        }
      }

      keep_lighter(edit @candidates, direction.ranks, ranks)
      @seen.keep_new(edit @candidates)
      for visit in @candidates {
        prefetch_start(direction.labels, visit.node)
        direction.links.prefetch_start(visit.node)
      }

      @next_frontier.extend(@candidates)
    }

    if @passed.size > limit { fail TooManyFinds {} }
    swap(edit @frontier, edit @next_frontier)
    nearness = max(nearness / 2, 1)
  }

  @marks.clear(aheads[member])
}

// Keeps the visits to nodes that are lighter than their hubs, with no branch to wait for a rank.
fn keep_lighter(edit visits: List<Visit>, ranks: [u32], hub_ranks: [u32]) {
  var kept = 0
  for at in 0..visits.size {
    visit = visits[at]
    visits[kept] = visit
    kept += Int(ranks[visit.node] > hub_ranks[visit.member])
  }

  visits.truncate(kept)
}

// Adds a group's visits, sorted by hub.
fn Finds.add(edit self, passed: [(Visit, u8)], hub_count: Size) {
  var places = List<Size>.filled(hub_count, 0)
  for (visit, _) in passed { places[visit.member] += 1 }

  var end = @nodes.size
  for edit place in places {
    (place, end) = (end, end + place)
    @bounds.push(end)
  }

  @nodes.grow_to(end, 0)
  @nearness.grow_to(end, 0)
  for (visit, nearness) in passed {
    edit place = places[visit.member]
    @nodes[place] = visit.node
    @nearness[place] = nearness
    place += 1
  }
}

// Speeds up a series of intersections with one list, by giving each of its nodes a bit.
type Marks { bits: List<u64> = [], is_set: Bool = false, compared_count: Size = 0 }

// The bits are only set once the series has cost about as much as that does.
inline fn Marks.intersect(edit self, ahead: Run, label: Run, node_count: Size) -> Bool {
  if ahead.size <= 8 or label.size > 3 * ahead.size { return intersect(ahead, label) }
  if not @is_set {
    @compared_count += label.size + 8
    if 3 * @compared_count < ahead.size { return intersect(ahead, label) }
    @bits.grow_to(node_count.ceil_div(64), 0)
    for hub in ahead.nodes() { @bits[hub / 64] |= u64(1) << (hub % 64) }
    @is_set = true
  }

  var found: u64 = 0
  for hub in label.nodes() { found |= @bits[hub / 64] >> (hub % 64) }
  found & 1 != 0
}

// Ends the series for this list.
inline fn Marks.clear(edit self, ahead: Run) {
  if @is_set {
    for hub in ahead.nodes() { @bits[hub / 64] = 0 }
  }

  (@is_set, @compared_count) = (false, 0)
}

// A hash table with linear probing, which is at most a quarter full. A word stands for one hub and
// 16 consecutive nodes, with a bit for each, so a search that covers much of the graph needs few.
// An empty place has 0.
type VisitSet { words: List<u64> = [], word_count: Size = 0, visit_count: Size = 0 }

fn VisitSet.clear(edit self, expected_size: Size) {
  @words.clear()
  @words.grow_to(1 << u64(4 * expected_size + 1).bit_width(), 0)
  (@word_count, @visit_count) = (0, 0)
}

// Adds some visits, and keeps only those that it didn't have.
fn VisitSet.keep_new(edit self, edit visits: List<Visit>) {
  var new_count = 0
  for start in 0..visits.size by 1024 {
    end = min(start + 1024, visits.size)
    @make_room(end - start)
    edit words = @words[..]
    for at in start..end {
      visit = visits[at]
      key = (u64(visit.member) << 28) | u64(visit.node / 16)
      bit = u64(1) << (visit.node % 16)
      edit word = words[place_for(words, key)]
      @word_count += Int(word == 0)
      visits[new_count] = visit
      new_count += Int(word & bit == 0)
      word |= (key << 16) | bit
    }
  }

  visits.truncate(new_count)
  @visit_count += new_count
}

fn VisitSet.make_room(edit self, count: Size) {
  if 4 * (@word_count + count) <= @words.size { return }
  old_words = @words.take()
  @words.grow_to(1 << u64(4 * (@word_count + count)).bit_width(), 0)
  for word in old_words {
    if word != 0 { @words[place_for(@words, word >> 16)] = word }
  }
}

// The place that has the key, or else the empty one where it belongs.
inline fn place_for(words: [u64], key: u64) -> Size {
  var at = Int((key *% 0x9e37_79b9_7f4a_7c15).mul_high(u64(words.size)))
  while (words[at] != 0) & (words[at] >> 16 != key) { at = (at + 1) & (words.size - 1) }
  at
}
