// Finds a shortest path by searching breadth first from both ends. The labels keep each search to
// the nodes that lie between the two.
import ./digraph { Digraph }
import ./labels { Labels }
import ./links { Links, Node }

// The search from one end.
type Search {
  // Each node that has been found, with the one that it was found from. The end itself has none.
  parents: Map<Node, Node?>,
  // The nodes that are furthest from the end, whose links are yet to be followed.
  frontier: List<Node>,
}

// Returns the nodes of a path with the fewest edges, including both ends.
pub fn shortest(graph: Digraph, labels: Labels, from: Node, to: Node) -> List<Int>? {
  if not labels.share_hub(from, to) { return none }

  if from == to { return [from] }
  if graph.has_edge(from, to) { return [from, to] }

  // This finds the same path of two edges as the searches would, without following the source's
  // links.
  sources = graph.predecessors.row(to)
  if sources.size <= 16
      and sources.first_where(node => graph.has_edge(from, node)) is some(middle) {
    return [from, middle, to]
  }

  var forward = Search.from(from), backward = Search.from(to), region = Region.unknown()
  loop {
    if forward.frontier.is_empty() or backward.frontier.is_empty() {
      panic("two nodes that share a hub have a path between them")
    }

    meeting = if forward.frontier.size <= backward.frontier.size {
      region.explore(
        graph.predecessors,
        to,
        forward.link_count(graph.successors),
        node => labels.share_hub(from, node),
      )
      forward.advance(graph.successors, backward, region, node => labels.share_hub(node, to))
    } else {
      region.explore(
        graph.successors,
        from,
        backward.link_count(graph.predecessors),
        node => labels.share_hub(node, to),
      )
      backward.advance(graph.predecessors, forward, region, node => labels.share_hub(from, node))
    }

    if meeting is some(middle) {
      path = forward.way_back(middle).reversed() + backward.way_back(middle)[1..]
      return path.map(node => Int(node))
    }
  }
}

// The nodes between the two ends. A popular node has thousands of links, of which few lead to the
// other end, and then it's quicker to list them all from there than to ask the labels about each.
type Region {
  // It's empty until they're known.
  nodes: Set<Node>,
  // A bit for the last 16 bits of each, which rules out most other nodes without a lookup.
  filter: List<u64>,
  // It isn't worth looking for them to save following fewer links than this.
  threshold: Size,
}

fn Region.unknown() -> Region { Region { nodes: Set(), filter: [], threshold: 256 } }

// Tries to list the nodes from one end, for less than it would cost to follow `link_count` links.
fn Region.explore(
  edit self,
  links: Links,
  end: Node,
  link_count: Size,
  is_between: fn(Node) -> Bool,
) {
  if link_count < @threshold or not @nodes.is_empty() { return }
  @threshold = 4 * link_count

  var nodes = Set.of([end]), pending: List<Node> = [end], allowance = link_count / 2
  while pending.pop() is some(node) {
    allowance -= links.row(node).size
    if allowance < 0 { return }
    for next in links.row(node) {
      if nodes.has(next) or not is_between(next) { continue }
      nodes.add(next)
      pending.push(next)
    }
  }

  @filter = List.filled(1024, 0)
  for node in nodes { @filter[node / 64 % 1024] |= u64(1) << (node % 64) }
  @nodes = nodes
}

inline fn Region.has(self, node: Node) -> Bool {
  (@filter[node / 64 % 1024] >> (node % 64)) & 1 == 1 and @nodes.has(node)
}

fn Search.from(end: Node) -> Search {
  var parents = Map<Node, Node?>()
  parents[end] = none
  Search { parents, frontier: [end] }
}

fn Search.link_count(self, links: Links) -> Size { @frontier.sum(node => links.row(node).size) }

// Goes one link further from every node of the frontier. It stops at the first node that the other
// search has found too, and returns that.
fn Search.advance(
  edit self,
  links: Links,
  other: Search,
  region: Region,
  is_between: fn(Node) -> Bool,
) -> Node? {
  is_known = not region.nodes.is_empty()
  for node in @frontier.take() {
    for next in links.row(node) {
      if not (if is_known { region.has(next) } else { is_between(next) }) or @parents.has(next) {
        continue
      }

      @parents[next] = node
      @frontier.push(next)
      if other.parents.has(next) { return next }
    }
  }

  none
}

// The nodes from one that was found back to the end that the search began at.
fn Search.way_back(self, found: Node) -> List<Node> {
  var way: List<Node> = [found], node = found
  while (@parents.get(node) else panic("a parent is a node that was found")) is some(parent) {
    way.push(parent)
    node = parent
  }

  way
}
