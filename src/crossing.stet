// Spreads hubs across a new edge, in one direction. Downstream, the links are the successors and a
// label has hubs that reach its node. Upstream, it's the same with every edge reversed.
//
// A node gains a hub unless the hub led there before, or something heavier now lies between them.
// Either way the node's label shows it, so a whole group of hubs can share one search, with a bit
// for each.
import masks
import ./header { Code }
import ./intersection { Finder, block_size }
import ./label_table { LabelTable }
import ./links { Links, Node }
import ./ranking { Weights }

// A bit for each hub of a group.
type Members = u32
const group_size = 32

// What a search reads. The new edge is a link from the near end to the far one.
pub data Side {
  links: read Links,
  opposite: read LabelTable,
  weights: read Weights,
  codes: [Code],
  near_end: Node,
  far_end: Node,
}

// Scratch space, which is kept from one edge to the next.
pub type Crossing {
  // For each hub, the members that a label can do without if it has that hub. They're all empty
  // between calls.
  blocked_by: List<Members>,
  // The hubs that block any.
  blockers: List<Node>,
  // The nodes to visit, each with the members that got as far as the node before it.
  pending: List<(Node, Members)>,
  gained: List<Node>,
}

pub fn Crossing.new() -> Crossing {
  Crossing { blocked_by: [], blockers: [], pending: [], gained: [] }
}

// Spreads some hubs of the near end's label, which are in increasing order. It gives up once the
// labels have more than `limit` entries.
pub fn Crossing.spread(edit self, edit labels: LabelTable, side: Side, hubs: [Node], limit: Int) {
  if hubs.is_empty() { return }
  @blocked_by.grow_to(side.links.node_count(), 0)
  for group in hubs.chunks(group_size) {
    members = @mark_blockers(labels, side, group)
    @flood(edit labels, side, group, members, limit)
    for blocker in @blockers { @blocked_by[blocker] = 0 }
    @blockers.clear()
  }
}

// Finds the blockers, and returns the members that nothing blocks on their way to the edge.
simd fn Crossing.mark_blockers(
  edit self,
  labels: LabelTable,
  side: Side,
  group: [Node],
) -> Members {
  var weights = [0; group_size]
  for at, hub in group {
    weights[at] = side.weights.at(hub)
    side.opposite.run(hub).prefetch()
  }

  // Whatever is ahead of the edge comes between the members and the nodes that it leads to.
  for other in side.opposite.label(side.far_end) {
    weight = side.weights.at(other)
    var lighter: Members = 0
    for at in 0..group.size { lighter |= Members(weights[at] < weight) << at }
    if lighter != 0 { @mark([other], lighter) }
  }

  // So does whatever a member led to already. That includes itself, once it's past the edge.
  for at, hub in group { @mark(side.opposite.label(hub), Members(1) << at) }
  for at, hub in group { @blocked_by[hub] &= ~(Members(1) << at) }
  members = @passing(labels.label(side.near_end), Members.max_value() >> (group_size - group.size))
  for at, hub in group { @blocked_by[hub] |= Members(1) << at }
  members
}

inline fn Crossing.mark(edit self, hubs: [Node], members: Members) {
  var count = @blockers.size
  @blockers.grow_by(hubs.size, 0)
  edit blockers = @blockers[..]
  edit blocked_by = @blocked_by[..]
  for hub in hubs {
    blockers[count] = hub
    count += Int(blocked_by[hub] == 0)
    blocked_by[hub] |= members
  }

  @blockers.truncate(count)
}

// Those of the members that nothing in the label blocks.
inline fn Crossing.passing(self, label: [Node], members: Members) -> Members {
  var blocked: Members = 0
  if label.size > 4 * @blockers.size + block_size {
    finder = Finder.of(label)
    for blocker in @blockers {
      if @blocked_by[blocker] & members & ~blocked != 0
          and label[0] <= blocker <= label[label.size - 1]
          and finder.has(blocker) {
        blocked |= @blocked_by[blocker]
      }
    }
  } else {
    for hub in label { blocked |= @blocked_by[hub] }
  }

  members & ~blocked
}

// Labels are fetched for this many visits at a time, by when their headers have usually come.
const visits_per_fetch = 16

// Each member blocks itself, so a node that's met again gains nothing, and a loop is followed once.
simd fn Crossing.flood(
  edit self,
  edit labels: LabelTable,
  side: Side,
  group: [Node],
  members: Members,
  limit: Int,
) {
  @pending.clear()
  @pending.push((side.far_end, members))
  var next = 0, fetched = 0
  while next < @pending.size and labels.entry_count <= limit {
    if next == fetched {
      fetched = min(next + visits_per_fetch, @pending.size)
      for (upcoming, _) in @pending[next..fetched] {
        labels.prefetch_label(upcoming)
        side.links.prefetch_row(upcoming)
      }
    }

    (node, arrived) = @pending[next]
    next += 1
    passing = @passing(labels.label(node), arrived)
    if passing == 0 { continue }

    for target in side.links.row(node) {
      labels.headers.prefetch(target)
      side.links.prefetch_start(target)
      @pending.push((target, passing))
    }

    @gained.clear()
    var rest = u64(passing)
    while rest != 0 {
      @gained.push(group[masks.first_set_bit(rest)])
      rest = masks.clear_first_set_bit(rest)
    }

    labels.insert(node, @gained, side.codes)
  }
}
