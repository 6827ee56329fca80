// Finds a shortest path by searching breadth first from both ends. The labels keep each search to
// the nodes that lie between the two.
import ./digraph { Digraph }
import ./labels { Labels }
import ./links { Links, Node }

// The search from one end.
type Search {
  // Each node that has been found, with the one that it was found from. The end itself has none.
  parents: Map<Node, Node?>,
  // The nodes that are furthest from the end, whose links are yet to be followed.
  frontier: List<Node>,
}

// Returns the nodes of a path with the fewest edges, including both ends.
pub fn shortest(graph: Digraph, labels: Labels, from: Node, to: Node) -> List<Int>? {
  if not labels.share_hub(from, to) { return none }

  var forward = Search.from(from), backward = Search.from(to)
  var meeting: Node? = if from == to { from } else { none }
  loop {
    if meeting is some(middle) {
      path = forward.way_back(middle).reversed() + backward.way_back(middle)[1..]
      return path.map(node => Int(node))
    }

    if forward.frontier.is_empty() or backward.frontier.is_empty() {
      panic("two nodes that share a hub have a path between them")
    }

    meeting = if forward.frontier.size <= backward.frontier.size {
      forward.advance(graph.successors, backward, node => labels.share_hub(node, to))
    } else {
      backward.advance(graph.predecessors, forward, node => labels.share_hub(from, node))
    }
  }
}

fn Search.from(end: Node) -> Search {
  var parents = Map<Node, Node?>()
  parents[end] = none
  Search { parents, frontier: [end] }
}

// Goes one link further from every node of the frontier. It stops at the first node that the other
// search has found too, and returns that.
fn Search.advance(edit self, links: Links, other: Search, is_between: fn(Node) -> Bool) -> Node? {
  for node in @frontier.take() {
    for next in links.row(node) {
      if @parents.has(next) or not is_between(next) { continue }
      @parents[next] = node
      @frontier.push(next)
      if other.parents.has(next) { return next }
    }
  }

  none
}

// The nodes from one that was found back to the end that the search began at.
fn Search.way_back(self, found: Node) -> List<Node> {
  var way: List<Node> = [found], node = found
  while (@parents.get(node) else panic("a parent is a node that was found")) is some(parent) {
    way.push(parent)
    node = parent
  }

  way
}
