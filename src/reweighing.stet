// Notices a node that has become a bottleneck since the weights were chosen, such as one that was
// added later. If it stayed light, each new edge would carry hubs past it to all that lies beyond.
import ./links { Links, Node }
import ./ranking { worth_between }

// A node with fewer links than this, or with fewer nodes on its other side, is no bottleneck.
const narrow = 8

// What's seen of a bottleneck is multiplied by this, so that it's seldom reweighed again.
const headroom = 4

// In one direction, how many links that created reachability each node has gained while it was
// wide.
pub type Gains { counts: Map<Node, Int> = Map() }

pub fn Gains.new() -> Gains { Gains {} }

// Counts a link that the node is about to gain. At the 4th, the 16th, the 64th and so on, it
// returns the node's worth if that's a bottleneck. So its searches cost a few steps for each link.
pub fn Gains.add(edit self, node: Node, links: Links, back_links: Links) -> F64? {
  link_count = links.row(node).size
  if link_count < narrow { return none }

  edit count = @counts.get_or_insert(node, 0)
  count += 1
  if not is_power_of_four(count) { return none }

  ahead = headroom * link_count
  behind = share_within(back_links, links, node, ahead)
  if behind < F64(narrow) { return none }
  worth_between(behind, F64(ahead))
}

fn is_power_of_four(count: Int) -> Bool {
  count > 1 and count.count_ones() == 1 and u64(count).bit_width() % 2 == 1
}

// Estimates how many nodes lie beyond this one, by following at most this many links. As in a
// build, each is divided among the links to it, so a popular node that can be bypassed counts few.
fn share_within(links: Links, back_links: Links, start: Node, link_count: Size) -> F64 {
  var shares: List<(Node, F64)> = [(start, 1.0)], done = 0
  while done < shares.size {
    (node, share) = shares[done]
    for next in links.row(node).first_items(link_count + 1 - shares.size) {
      shares.push((next, share / F64(back_links.row(next).size)))
    }

    done += 1
  }

  shares.sum(found => found.1)
}

// One edge can make a bottleneck by itself, if the labels behind it and ahead of it both have far
// more hubs than most. Returns what either of its ends is then worth.
pub inline fn worth_of_bridge(behind: Size, ahead: Size, entries_per_node: Size) -> F64? {
  if min(behind, ahead) <= 8 * entries_per_node + 64 { return none }
  worth_between(F64(headroom * behind), F64(headroom * ahead))
}
