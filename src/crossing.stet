// Spreads hubs across a new edge, in one direction.
//
// A node gains a hub unless the hub led there before, or something heavier now lies between them.
// Either way the node's label shows it, so a whole group of hubs can share one search, with a bit
// for each.
import ./coverage { Label, accounts_for, extends, extends_twice, is_outweighed }
import ./direction { Direction }
import ./hub_table { HubTable }
import ./intersection { Finder, block_size, share_other }
import ./label_table { LabelTable }
import ./links { Node }
import ./members {
  Members, first_members, group_size, includes, is_member, joined, lighter_than, list_members, only,
  overlap, without,
}
import ./ranked { Ranked }
import ./walks {
  is_increasing, is_link, leads, leads_back, leads_one_further, leads_through, leads_to_itself,
}

// The new edge, as a link from the near end to the far one, with all else that a search reads.
pub data NewLink {
  direction: Direction,
  hub_table: read HubTable,
  opposite: read LabelTable,
  near_end: Node,
  far_end: Node,
}

pub spec fn NewLink.graph(self) -> Ranked { @direction.ranked(@hub_table) }

// It's all about one graph, which has the new edge, and so are these labels.
pub spec fn NewLink.fits(self, labels: LabelTable) -> Bool {
  @graph().is_valid()
    and @hub_table.is_valid()
    and is_link(@graph().links, @near_end, @far_end)
    and @graph().flipped().allows_all(@opposite.labels)
    and labels.is_true(@graph(), @hub_table.codes, @hub_table.tags)
    and @graph().links_ahead(labels.labels, @opposite.labels[@far_end], @far_end)
}

// A label that has the other hub can do without this one.
spec fn NewLink.blocks(self, other: Node, hub: Node) -> Bool { @marks(other, hub, false) }

// The same, but leaving out the hub's own label if that's too long to mark.
spec fn NewLink.marks(self, other: Node, hub: Node, is_long: Bool) -> Bool {
  opaque
  @opposite.labels.size == @graph().weights.size
    and hub < @graph().weights.size
    and other < @graph().weights.size
    and @far_end < @graph().weights.size
    and (other == hub
      or (not is_long and @opposite.labels[hub].has(other))
      or (@opposite.labels[@far_end].has(other)
        and @graph().weights[other] > @graph().weights[hub]))
}

// They're in order, and each leads to the new edge.
spec fn NewLink.can_spread(self, hubs: [Node]) -> Bool {
  is_increasing(hubs) and every hub in hubs {
    hub < @graph().links.size and leads(@graph().links, hub, @far_end)
  }
}

// Scratch space, which is kept from one edge to the next.
pub type Crossing {
  // For each hub, the members that a label can do without if it has that hub. They're all empty
  // between calls.
  blocked_by: List<Members>,
  // The hubs that block any.
  blockers: List<Node>,
  // The members whose opposite labels are too long to mark, and are searched instead.
  long: Members,
  // The nodes to visit, each with the members that got as far as the node before it.
  pending: List<(Node, Members)>,
  gained: List<Node>,
}
  claim every hub, members in @blocked_by {
    members == 0 or any blocker in @blockers { blocker == hub }
  }

pub spec fn Crossing.is_clear(self) -> Bool {
  every members in @blocked_by { members == 0 }
}

spec fn Crossing.is_blocker(self, other: Node, member: Int) -> Bool {
  opaque
  other < @blocked_by.size and has_bit(@blocked_by[other], member)
}

spec fn Crossing.is_marked(self, link: NewLink, group: [Node]) -> Bool {
  group.size <= group_size and every at, hub in group {
    every other: Node {
      @is_blocker(other, at) == link.marks(other, hub, has_bit(@long, at))
    }
  }
}

pub fn Crossing.new() -> Crossing {
  claim result.is_clear()

  Crossing { blocked_by: [], blockers: [], long: 0, pending: [], gained: [] }
}

// Spreads some hubs of the near end's label, which are in increasing order. It gives up once the
// labels have more than `limit` entries.
internal fn Crossing.spread(
  edit self,
  edit labels: LabelTable,
  link: NewLink,
  hubs: [Node],
  limit: Int,
) {
  proved require @is_clear() and link.fits(labels) and link.can_spread(hubs)
  claim @is_clear() and link.fits(labels)
  claim labels.entry_count > limit or has_spread(old labels.labels, labels.labels, link, hubs)

  if hubs.is_empty() { return }
  @blocked_by.grow_to(link.direction.links.node_count(), 0)
  var done: Size = 0
  while done < hubs.size {
    invariant labels.entry_count > limit
      or has_spread(old labels.labels, labels.labels, link, hubs[..done])

    group = hubs[done..].first_items(group_size)
    spec before = labels
    members = @mark_blockers(labels, link, group)
    @flood(edit labels, link, group, members, limit)
    @clear()
    proof if labels.entry_count <= limit {
      extends_twice(
        old labels.labels,
        before.labels,
        labels.labels,
        link.graph().links,
        link.graph().weights,
      )
    }

    done += group.size
  }
}

// Each of the hubs has crossed the edge, and every new entry has been followed through.
pub spec fn has_spread(before: [Label], after: [Label], link: NewLink, hubs: [Node]) -> Bool {
  extends(before, after, link.graph().links, link.graph().weights) and every hub in hubs {
    accounts_for(after, link.graph().links, link.graph().weights, hub, link.far_end)
  }
}

inline fn Crossing.clear(edit self) {
  claim @is_clear()

  for blocker in @blockers { @blocked_by[blocker] = 0 }

  @blockers.clear()
}

// A hub's label is too long to mark if it's over this many times the average. That's first raised
// by a few entries, so that a graph of tiny labels doesn't make an ordinary one long. Both values
// were just measured, and change only the speed.
const long_factor = 64
const average_margin = 4

// Finds the blockers, and returns the members that nothing blocks on their way to the edge.
simd fn Crossing.mark_blockers(
  edit self,
  labels: LabelTable,
  link: NewLink,
  group: [Node],
) -> Members {
  proved require @is_clear()
    and link.fits(labels)
    and link.can_spread(group)
    and 0 < group.size <= group_size
  claim @is_marked(link, group) and every at in group.size..group_size { not has_bit(result, at) }
  claim every at, hub in group {
    has_bit(result, at)
      or is_outweighed(link.graph().links, link.graph().weights, hub, link.far_end)
  } by {
    prove every other in labels.labels[link.near_end] {
      if other != hub and link.blocks(other, hub) {
        is_outweighed(link.graph().links, link.graph().weights, hub, link.far_end)
      }
    } by {
      leads_one_further(link.graph().links, other, link.near_end, link.far_end)
      link.blocker_outweighs(labels, other, hub, link.far_end)
    }
  }

  // A popular node can have most of the graph in its label, and gain an edge for each of those.
  average = labels.entry_count / link.direction.links.node_count()
  longest_marked = long_factor * (average + average_margin)
  @long = 0
  var weights = [0; group_size]
  for at, hub in group {
    invariant every done in 0..at { weights[done] == link.graph().weights[group[done]] }

    weights[at] = link.hub_table.weight(hub)
    run = link.opposite.run(hub)
    run.prefetch()
    if run.size > longest_marked { @long = joined(@long, only(at)) }
  }

  // Whatever is ahead of the edge comes between the members and the nodes that it leads to.
  ahead = link.opposite.label(link.far_end)
  for done, other in ahead {
    invariant every at, hub in group {
      every node: Node {
        @is_blocker(node, at)
          == (ahead[..done].has(node) and link.graph().weights[node] > link.graph().weights[hub])
      }
    }

    lighter = lighter_than(link.hub_table.weight(other), weights[..group.size])
    if lighter != 0 { @mark([other], lighter) }
  }

  // So does whatever a member led to already. That includes itself, once it's past the edge.
  for done, member in group {
    invariant every at, hub in group {
      every node: Node {
        @is_blocker(node, at)
          == if at < done {
            node != hub and link.marks(node, hub, has_bit(@long, at))
          } else {
            ahead.has(node) and link.graph().weights[node] > link.graph().weights[hub]
          }
      }
    }

    if not includes(@long, done) { @mark(link.opposite.label(member), only(done)) }
    @unmark(member, only(done))
  }

  members = @passing(link, group, labels.label(link.near_end), first_members(group.size))
  for done, member in group {
    invariant every at, hub in group {
      every node: Node {
        @is_blocker(node, at)
          == (link.marks(node, hub, has_bit(@long, at)) and (node != hub or at < done))
      }
    }

    @mark([member], only(done))
  }

  members
}

inline fn Crossing.mark(edit self, hubs: [Node], members: Members) {
  claim every at in 0..group_size {
    every node: Node {
      @is_blocker(node, at)
        == ((old self).is_blocker(node, at) or (hubs.has(node) and has_bit(members, at)))
    }
  }

  var count = @blockers.size
  @blockers.grow_by(hubs.size, 0)
  edit blockers = @blockers[..]
  edit blocked_by = @blocked_by[..]
  for hub in hubs {
    invariant every node, blocked in blocked_by {
      blocked == 0 or any blocker in blockers[..count] { blocker == node }
    }

    blockers[count] = hub
    count += Int(blocked_by[hub] == 0)
    blocked_by[hub] |= members
  }

  @blockers.truncate(count)
}

inline fn Crossing.unmark(edit self, hub: Node, members: Members) {
  claim every at in 0..group_size {
    every node: Node {
      @is_blocker(node, at)
        == ((old self).is_blocker(node, at) and not (node == hub and has_bit(members, at)))
    }
  }

  @blocked_by[hub] &= ~members
}

// Those of the members that nothing in the label blocks.
inline fn Crossing.passing(
  self,
  link: NewLink,
  group: [Node],
  label: [Node],
  members: Members,
) -> Members {
  proved require is_increasing(label) and group.size <= group_size
  claim every at in 0..group_size {
    has_bit(result, at)
      == (has_bit(members, at)
        and not (any other in label { @is_blocker(other, at) })
        and not (at < group.size and has_bit(@long, at) and link.led_to(label, group[at])))
  }

  unmarked = @unmarked(label, members)
  if not overlap(unmarked, @long) { return unmarked }

  var passing = unmarked
  for done, member in group {
    invariant every at in 0..group_size {
      has_bit(passing, at)
        == (has_bit(unmarked, at)
          and not (at < done and has_bit(@long, at) and link.led_to(label, group[at])))
    }

    if includes(unmarked, done)
        and includes(@long, done)
        and share_other(link.opposite.label(member), label, member) {
      passing = without(passing, only(done))
    }
  }

  passing
}

// The label has some other hub that this one led to already.
spec fn NewLink.led_to(self, label: [Node], hub: Node) -> Bool {
  hub < @opposite.labels.size
    and any other in label { other != hub and @opposite.labels[hub].has(other) }
}

// Looking up one blocker in a label takes about as long as reading this many of its entries.
const entries_per_lookup = 4

// Those of the members that no hub in the label is marked as blocking.
inline fn Crossing.unmarked(self, label: [Node], members: Members) -> Members {
  proved require is_increasing(label)
  claim every at in 0..group_size {
    has_bit(result, at)
      == (has_bit(members, at) and not any other in label { @is_blocker(other, at) })
  }

  var blocked: Members = 0
  if label.size > entries_per_lookup * @blockers.size + block_size {
    finder = Finder.of(label)
    for done, blocker in @blockers {
      invariant every at in 0..group_size {
        if has_bit(members, at) {
          has_bit(blocked, at)
            == any other in @blockers[..done] { label.has(other) and @is_blocker(other, at) }
        }
      }

      if overlap(@blocked_by[blocker], without(members, blocked))
          and label[0] <= blocker <= label[label.size - 1]
          and finder.has(blocker) {
        blocked = joined(blocked, @blocked_by[blocker])
      }
    }
  } else {
    for done, hub in label {
      invariant every at in 0..group_size {
        has_bit(blocked, at) == any other in label[..done] { @is_blocker(other, at) }
      }

      blocked = joined(blocked, @blocked_by[hub])
    }
  }

  without(members, blocked)
}

// Labels are fetched for this many visits at a time, by when their headers have usually come.
const visits_per_fetch = 16

// Each member blocks itself, so a node that's met again gains nothing, and a loop is followed once.
simd fn Crossing.flood(
  edit self,
  edit labels: LabelTable,
  link: NewLink,
  group: [Node],
  members: Members,
  limit: Int,
) {
  spec links = link.graph().links
  spec weights = link.graph().weights

  proved require @is_marked(link, group) and link.fits(labels) and link.can_spread(group)
  claim link.fits(labels) and labels.entry_count >= old labels.entry_count
  claim labels.entry_count > limit or extends(old labels.labels, labels.labels, links, weights)
  claim labels.entry_count > limit or every at, hub in group {
    not has_bit(members, at) or accounts_for(labels.labels, links, weights, hub, link.far_end)
  }

  proof leads_to_itself(links, link.far_end)
  @pending.clear()
  @pending.push((link.far_end, members))
  var next = 0, fetched = 0
  while next < @pending.size and labels.entry_count <= limit {
    invariant @blocked_by == old @blocked_by
      and link.fits(labels)
      and labels.entry_count >= old labels.entry_count

    // The first visit is to the far end, and all the others are beyond it.
    invariant 0 <= next <= @pending.size
      and @pending.size > 0
      and @pending[0] == (link.far_end, members)
    invariant every visit in @pending {
      visit.0 < links.size and leads(links, link.far_end, visit.0)
    }

    invariant every visit in @pending[..next] { link.has_arrived(labels.labels, group, visit) }
    invariant has_passed_on(old labels.labels, labels.labels, links, group, @pending)

    if next == fetched {
      fetched = min(next + visits_per_fetch, @pending.size)
      for (upcoming, _) in @pending[next..fetched] {
        labels.prefetch_label(upcoming)
        link.direction.links.prefetch_row(upcoming)
      }
    }

    (node, arrived) = @pending[next]
    next += 1
    @visit(edit labels, link, group, node, arrived)
  }
}

// The node accounts for each member that got to it.
spec fn NewLink.has_arrived(self, labels: [Label], group: [Node], visit: (Node, Members)) -> Bool {
  every at, hub in group {
    not has_bit(visit.1, at) or accounts_for(labels, @graph().links, @graph().weights, hub, visit.0)
  }
}

// No entry was removed, and each new one has a visit for every link from its node.
spec fn has_passed_on(
  before: [Label],
  after: [Label],
  links: [List<Node>],
  group: [Node],
  visits: [(Node, Members)],
) -> Bool {
  before.size == links.size
    and after.size == links.size
    and (every node, label in before {
      every hub in label { after[node].has(hub) }
    })
    and every node, label in after {
      every hub in label {
        before[node].has(hub) or every next in links[node] { is_sent(hub, next, group, visits) }
      }
    }
}

spec fn is_sent(hub: Node, node: Node, group: [Node], visits: [(Node, Members)]) -> Bool {
  any visit in visits { visit.0 == node and is_member(hub, group, visit.1) }
}

// Gives a node the members that its label doesn't block, and sends those on along its links.
inline fn Crossing.visit(
  edit self,
  edit labels: LabelTable,
  link: NewLink,
  group: [Node],
  node: Node,
  arrived: Members,
) {
  spec links = link.graph().links

  proved require @is_marked(link, group) and link.fits(labels) and link.can_spread(group)
  proved require node < links.size and leads(links, link.far_end, node)
  claim @blocked_by == old @blocked_by
    and link.fits(labels)
    and labels.entry_count >= old labels.entry_count
  claim (old @pending).is_prefix_of(@pending)
    and link.has_arrived(labels.labels, group, (node, arrived))
  claim every visit in @pending[old @pending.size..] {
    visit.0 < links.size and leads(links, link.far_end, visit.0)
  }

  claim has_passed_on(old labels.labels, labels.labels, links, group, @pending)

  passing = @passing(link, group, labels.label(node), arrived)
  prove every at, hub in group {
    if has_bit(passing, at) {
      link.graph().allows(hub, node) and not labels.labels[node].has(hub)
    } else {
      not has_bit(arrived, at)
        or accounts_for(labels.labels, links, link.graph().weights, hub, node)
    }
  } by {
    link.gains_or_accounts(labels, hub, node)
  }

  if passing == 0 { return }

  row = link.direction.links.row(node)
  for target in row {
    labels.headers.prefetch(target)
    link.direction.links.prefetch_start(target)
    @pending.push((target, passing))
  }

  prove every target in row { leads(links, link.far_end, target) } by {
    leads_one_further(links, link.far_end, node, target)
  }

  list_members(edit @gained, group, passing)
  labels.insert(node, @gained, link.hub_table.codes)
  proof link.still_fits(old labels, labels, node, @gained)
}

proof fn NewLink.blocker_outweighs(self, labels: LabelTable, other: Node, hub: Node, node: Node) {
  require @fits(labels), leads(@graph().links, hub, @far_end), leads(@graph().links, other, node)
  require other != hub, @blocks(other, hub)
  claim is_outweighed(@graph().links, @graph().weights, hub, node)

  if @opposite.labels[hub].has(other) {
    leads_back(@graph().back_links, @graph().links, other, hub)
  } else {
    leads_back(@graph().back_links, @graph().links, other, @far_end)
    leads_through(@graph().links, hub, @far_end, other)
  }
}

// A node beyond the edge accounts for a hub that its label blocks, and may gain any other.
proof fn NewLink.gains_or_accounts(self, labels: LabelTable, hub: Node, node: Node) {
  require @fits(labels), hub < @graph().links.size, node < @graph().links.size
  require leads(@graph().links, hub, @far_end), leads(@graph().links, @far_end, node)
  claim if any other in labels.labels[node] { @blocks(other, hub) } {
    accounts_for(labels.labels, @graph().links, @graph().weights, hub, node)
  } else {
    @graph().allows(hub, node) and not labels.labels[node].has(hub)
  }

  leads_through(@graph().links, hub, @far_end, node)
  prove every other in labels.labels[node] {
    if other != hub and @blocks(other, hub) {
      is_outweighed(@graph().links, @graph().weights, hub, node)
    }
  } by {
    @blocker_outweighs(labels, other, hub, node)
  }
}

proof fn NewLink.still_fits(self, before: LabelTable, after: LabelTable, node: Node, hubs: [Node]) {
  require @fits(before), after.has_gained(before, node, hubs, @hub_table.codes)
  require every hub in hubs { @graph().allows(hub, node) }
  claim @fits(after)

  after.stays_true(before, node, hubs, @graph(), @hub_table.codes, @hub_table.tags)
}
