// Notices a node that has become a bottleneck since the weights were chosen, such as one that was
// added later. If it stayed light, each new edge would carry hubs past it to all that lies beyond.
import ./digraph { Digraph }
import ./direction { Direction }
import ./gains { Gains }
import ./labels { Labels }
import ./links { Node }
import ./raising
import ./ranking { weight_for, worth_between }

// A node with fewer links than this, or with fewer nodes on its other side, is no bottleneck.
const narrow = 8

// What's seen of a bottleneck is multiplied by this, so that it's seldom reweighed again.
const headroom = 4

// An edge is a bridge if the labels behind and ahead of it both have more than this many times the
// average entries of a node, and this many more. Both were just measured: with lower ones, edges
// that merge the loops of a random graph count as bridges, and its labels end up longer.
const bridge_factor = 8
const bridge_margin = 64

// Gets ready for an edge that creates reachability, by making one of its ends heavier if that has
// become a bottleneck. This may take the labels past their limit.
//
// The end has to outweigh the hubs that the edge brings it, or they might imply its new entries.
internal fn reweigh_ends(edit labels: Labels, graph: Digraph, from: Node, to: Node) {
  proved require labels.are_right(graph)
  claim labels.are_right(graph)

  (behind, ahead) = (labels.incoming.label(from), labels.outgoing.label(to))
  bridge = worth_of_bridge(behind.size, ahead.size, labels.entry_count() / graph.node_count())
  down = Direction.downstream(graph)
  from_worth = appraise_if_due(edit labels.gained_successors, from, down) else bridge
  to_worth = appraise_if_due(edit labels.gained_predecessors, to, down.flipped()) else bridge
  if from_worth is some(worth)
      and would_outweigh(
        labels,
        from,
        worth,
        ahead.filter(hub => not labels.share_hub(from, hub)),
      ) {
    raising.raise(edit labels, graph, from, worth)
  } else if to_worth is some(worth)
      and would_outweigh(labels, to, worth, behind.filter(hub => not labels.share_hub(hub, to))) {
    raising.raise(edit labels, graph, to, worth)
  }
}

// With this worth, the node would be heavier than it is, and than these hubs.
fn would_outweigh(labels: Labels, node: Node, worth: F64, hubs: [Node]) -> Bool {
  weight = weight_for(node, worth)
  weight > labels.weight(node) and hubs.all(hub => weight > labels.weight(hub))
}

// Counts a link that the node is about to gain. If that makes it due for a look, this searches
// behind it, and returns its worth if it has become a bottleneck.
fn appraise_if_due(edit gains: Gains, node: Node, direction: Direction) -> F64? {
  link_count = direction.links.row(node).size
  if link_count < narrow or not is_due(gains.add(node)) { return none }

  ahead = headroom * link_count
  behind = share_within(direction.flipped(), node, ahead)
  if behind < F64(narrow) { return none }
  worth_between(behind, F64(ahead))
}

// A node is looked at on its 4th gain, its 16th, its 64th and so on. So the searches cost a few
// steps for each link.
fn is_due(gain_count: Int) -> Bool {
  gain_count > 1 and gain_count.count_ones() == 1 and u64(gain_count).bit_width() % 2 == 1
}

// Estimates how many nodes lie beyond this one, by following at most this many links. As in a
// build, each is divided among the links to it, so a popular node that can be bypassed counts few.
fn share_within(direction: Direction, start: Node, link_count: Size) -> F64 {
  var shares: List<(Node, F64)> = [(start, 1.0)], done = 0
  while done < shares.size {
    (node, share) = shares[done]
    for next in direction.links.row(node).first_items(link_count + 1 - shares.size) {
      shares.push((next, share / F64(direction.back_links.row(next).size)))
    }

    done += 1
  }

  shares.sum(found => found.1)
}

// One edge can make a bottleneck by itself, if the labels behind it and ahead of it both have far
// more hubs than most. Returns what either of its ends is then worth.
inline fn worth_of_bridge(behind: Size, ahead: Size, entries_per_node: Size) -> F64? {
  if min(behind, ahead) <= bridge_factor * entries_per_node + bridge_margin { return none }
  worth_between(F64(headroom * behind), F64(headroom * ahead))
}
