// Spreads hubs across a new edge, in one direction. Downstream, the links are the successors and a
// label has hubs that reach its node. Upstream, it's the same with every edge reversed.
//
// A node gains a hub unless the hub led there before, or something heavier now lies between them.
// Either way the node's label shows it, so a whole group of hubs can share one search, with a bit
// for each.
import masks
import ./header { Code }
import ./label_table { LabelTable }
import ./links { Links, Node }
import ./ranking { Weights }

// A bit for each hub of a group.
type Members = u64
const group_size = 64

// What a search reads. The new edge is a link from the near end to the far one.
pub data Side {
  links: read Links,
  opposite: read LabelTable,
  weights: read Weights,
  codes: [Code],
  near_end: Node,
  far_end: Node,
}

// Scratch space, which is kept from one edge to the next.
pub type Crossing {
  // For each hub, the members that a label can do without if it has that hub. They're all empty
  // between calls.
  blocked_by: List<Members>,
  // The nodes to visit, each with the members that got as far as the node before it.
  pending: List<(Node, Members)>,
  gained: List<Node>,
}

pub fn Crossing.new() -> Crossing { Crossing { blocked_by: [], pending: [], gained: [] } }

// Spreads some hubs of the near end's label, which are in increasing order. It gives up once the
// labels have more than `limit` entries.
pub fn Crossing.spread(edit self, edit labels: LabelTable, side: Side, hubs: [Node], limit: Int) {
  if hubs.is_empty() { return }
  @blocked_by.grow_to(side.links.node_count(), 0)
  for group in hubs.chunks(group_size) {
    members = @mark_blockers(labels, side, group)
    @flood(edit labels, side, group, members, limit)
    for other in side.opposite.label(side.far_end) { @blocked_by[other] = 0 }
    for hub in group {
      for other in side.opposite.label(hub) { @blocked_by[other] = 0 }
      @blocked_by[hub] = 0
    }
  }
}

// Fills in `blocked_by`, and returns the members that nothing blocks on their way to the edge.
fn Crossing.mark_blockers(edit self, labels: LabelTable, side: Side, group: [Node]) -> Members {
  // Whatever is ahead of the edge comes between the members and the nodes that it leads to.
  var weights = [0; group_size]
  for at, hub in group { weights[at] = side.weights.at(hub) }
  for other in side.opposite.label(side.far_end) {
    weight = side.weights.at(other)
    for at in 0..group.size { @blocked_by[other] |= Members(weights[at] < weight) << at }
  }

  // So does whatever a member led to already.
  var members: Members = 0
  for at, hub in group {
    members |= Members(1) << at
    for other in side.opposite.label(hub) { @blocked_by[other] |= Members(other != hub) << at }
  }

  members &= ~@blocked(labels.label(side.near_end))
  for at, hub in group { @blocked_by[hub] |= Members(1) << at }
  members
}

inline fn Crossing.blocked(self, label: [Node]) -> Members {
  var members: Members = 0
  for hub in label { members |= @blocked_by[hub] }
  members
}

// Each member blocks itself, so a node that's met again gains nothing, and a loop is followed once.
fn Crossing.flood(
  edit self,
  edit labels: LabelTable,
  side: Side,
  group: [Node],
  members: Members,
  limit: Int,
) {
  @pending.clear()
  @pending.push((side.far_end, members))
  var next = 0
  while next < @pending.size and labels.entry_count <= limit {
    (node, arrived) = @pending[next]
    next += 1
    passing = arrived & ~@blocked(labels.label(node))
    if passing == 0 { continue }

    @gained.clear()
    var rest = passing
    while rest != 0 {
      @gained.push(group[masks.first_set_bit(rest)])
      rest = masks.clear_first_set_bit(rest)
    }

    labels.insert(node, @gained, side.codes)
    for target in side.links.row(node) { @pending.push((target, passing)) }
  }
}
