// Finds a shortest path by searching breadth first from both ends. The labels keep each search to
// the nodes that lie between the two.
import ./digraph { Digraph, Node }
import ./labels { Labels }
import /src/walks { Rows, is_link, is_path, leads, stays_inside }

// The search from one end.
type Search {
  // Each node that has been found, with the one that it was found from. The end itself has none.
  parents: Map<Node, Node?>,
  // The nodes that are furthest from the end, whose links are yet to be followed.
  frontier: List<Node>,
}

// The search began at `end`, and has only followed links.
spec fn Search.follows(self, links: Rows, end: Node) -> Bool {
  (every node in @frontier { @parents.has(node) }) and every node, parent in @parents {
    node < links.size and match parent {
      some(before) => is_link(links, before, node)
      none => node == end
    }
  }
}

// Returns the nodes of a path with the fewest edges, including both ends.
pub fn shortest(graph: Digraph, labels: Labels, from: Node, to: Node) -> List<Int>? {
  proved require labels.describe(graph)
  proved require from < graph.successors.size and to < graph.successors.size
  claim (result is not none) == leads(graph.successors, from, to)
  claim if result is some(path) { is_path(graph.successors, path, from, to) }

  proof labels.agree_with_search(graph, from, to)
  if not labels.share_hub(from, to) { return none }

  var forward = Search.from(from), backward = Search.from(to)
  var meeting: Node? = if from == to { from } else { none }
  loop {
    invariant forward.follows(graph.successors, from) and backward.follows(graph.predecessors, to)

    if meeting is some(middle) {
      path = forward.way_back(middle).reversed() + backward.way_back(middle)[1..]
      return path.map(node => Int(node))
    }

    if forward.frontier.is_empty() or backward.frontier.is_empty() {
      panic("two nodes that share a hub have a path between them")
    }

    meeting = if forward.frontier.size <= backward.frontier.size {
      forward.advance(graph.successors, backward, node => labels.share_hub(node, to))
    } else {
      backward.advance(graph.predecessors, forward, node => labels.share_hub(from, node))
    }
  }
}

fn Search.from(end: Node) -> Search {
  var parents = Map<Node, Node?>()
  parents[end] = none
  Search { parents, frontier: [end] }
}

// Goes one link further from every node of the frontier. It stops at the first node that the other
// search has found too, and returns that.
fn Search.advance(edit self, links: Rows, other: Search, is_between: fn(Node) -> Bool) -> Node? {
  proved require stays_inside(links)
  claim every end: Node {
    if (old self).follows(links, end) { @follows(links, end) }
  }

  for node in @frontier.take() {
    invariant every end: Node {
      if (old self).follows(links, end) { @follows(links, end) }
    }

    for next in links[node] {
      if @parents.has(next) or not is_between(next) { continue }
      @parents[next] = node
      @frontier.push(next)
      if other.parents.has(next) { return next }
    }
  }

  none
}

// The nodes from one that was found back to the end that the search began at.
fn Search.way_back(self, found: Node) -> List<Node> {
  claim result.size > 0 and result[0] == found
  claim every at in 1..result.size { @parents.get(result[at - 1]) == some(some(result[at])) }
  claim @parents.get(result[result.size - 1]) is some(none)

  var way: List<Node> = [found], node = found
  while (@parents.get(node) else panic("a parent is a node that was found")) is some(parent) {
    invariant way.size > 0 and way[0] == found and way[way.size - 1] == node

    way.push(parent)
    node = parent
  }

  way
}
