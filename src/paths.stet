// Finds a shortest path by searching breadth first from both ends.
import ./digraph { Digraph }
import ./direction { Direction }
import ./path_search { Region, Search, Trip }
import ./labels { Labels }
import ./links { Node }
import ./walks {
  is_link, is_path, leads, leads_back, leads_to_itself, leads_within_more, none_is_shorter,
  path_leads,
}

// A path of two edges is looked for directly if its end has at most this many inputs. The value
// changes only the speed.
const few_inputs = 16

// Returns the nodes of a path with the fewest edges, including both ends.
internal fn shortest(graph: Digraph, labels: Labels, from: Node, to: Node) -> List<Int>? {
  spec links = graph.successors.rows

  proved require labels.are_right_and_within_limit(graph) and from < links.size and to < links.size
  claim (result is not none) == leads(links, from, to)
  claim if result is some(path) {
    is_path(links, path, from, to) and none_is_shorter(links, from, to, path.size)
  }

  proof labels.agree_with_search(graph)
  if not labels.share_hub(from, to) { return none }

  if from == to { return [from] }
  if graph.has_edge(from, to) { return [from, to] }

  // This finds the same path of two edges as the searches would, without following the source's
  // links.
  sources = graph.predecessors.row(to)
  if sources.size <= few_inputs
      and sources.first_where(node => graph.has_edge(from, node)) is some(middle) {
    return [from, middle, to]
  }

  search(graph, labels, from, to).path
}

// What a search found, and how many steps of a removal's budget that was worth.
pub data Outcome { path: List<Int>?, steps: Int }

// It's a shortest path, or there's none.
pub spec fn is_best(links: walks.Rows, found: List<Int>?, from: Node, to: Node) -> Bool {
  match found {
    some(path) => is_path(links, path, from, to) and none_is_shorter(links, from, to, path.size)
    none => not leads(links, from, to)
  }
}

// Returns a shortest path between two different nodes, if there's any. The labels may be those of a
// graph that had more edges.
internal fn search(graph: Digraph, labels: Labels, from: Node, to: Node) -> Outcome {
  spec links = graph.successors.rows

  proved require labels.miss_nothing(graph) and from < links.size and to < links.size and from != to
  claim is_best(links, result.path, from, to)

  down = Trip { direction: Direction.downstream(graph), labels, start: from, goal: to }
  up = down.flipped()
  prove every node: Node {
    leads(links, node, to) == leads(up.rows(), to, node)
      and leads(links, from, node) == leads(up.rows(), node, from)
  } by {
    walks.leads_both_ways(links, up.rows(), node, to)
    walks.leads_both_ways(links, up.rows(), from, node)  // The same, for the other end.
  }

  search_between(down, up)
}

// They're the two ends, seen from each other.
spec fn face_each_other(down: Trip, up: Trip) -> Bool {
  down.is_valid()
    and up.is_valid()
    and walks.are_opposite(down.rows(), up.rows())
    and down.start == up.goal
    and down.goal == up.start
    and every node: Node { down.is_between(node) == up.is_between(node) }
}

fn search_between(down: Trip, up: Trip) -> Outcome {
  proved require face_each_other(down, up) and down.start != down.goal
  claim is_best(down.rows(), result.path, down.start, down.goal)

  var forward = Search.from(down), backward = Search.from(up), region = Region.unknown(), steps = 0
  loop {
    invariant forward.is_level(down) and backward.is_level(up) and forward.avoids(backward)

    proof if leads(down.rows(), down.start, down.goal) {
      leads_to_itself(down.rows(), down.start)
      forward.goes_on(down)  // So if either search runs out, there's no way.
      backward.goes_on(up)
    }

    if forward.frontier.is_empty() or backward.frontier.is_empty() {
      return Outcome { path: none, steps }
    }

    proof are_far_apart(forward, backward, down, up)
    meeting = if forward.frontier.size <= backward.frontier.size {
      steps += region.prepare(forward, down, up)
      forward.advance(down, backward, region)
    } else {
      steps += region.prepare(backward, up, down)
      backward.advance(up, forward, region)
    }

    if meeting is some(middle) {
      path = joined(forward.way_back(middle, down), backward.way_back(middle, up), down, up)
      return Outcome { path, steps }
    }
  }
}

// Both ways go from the middle back to their ends.
fn joined(to_start: [Node], to_goal: [Node], down: Trip, up: Trip) -> List<Int> {
  proved require walks.are_opposite(down.rows(), up.rows())
  proved require to_start.size > 0 and to_goal.size > 0 and to_start[0] == to_goal[0]
  proved require every at in 1..to_start.size {
    is_link(down.rows(), to_start[at], to_start[at - 1])
  }

  proved require every at in 1..to_goal.size { is_link(up.rows(), to_goal[at], to_goal[at - 1]) }

  claim result.size == to_start.size + to_goal.size - 1
  claim is_path(down.rows(), result, to_start[to_start.size - 1], to_goal[to_goal.size - 1])

  (to_start.reversed() + to_goal[1..]).map(node => Int(node))
}

// While the searches haven't met, every path has more edges than their two depths. Otherwise both
// would have found one of its nodes.
proof fn are_far_apart(forward: Search, backward: Search, down: Trip, up: Trip) {
  require face_each_other(down, up), forward.avoids(backward)
  require forward.has_all_near(down), backward.has_all_near(up)
  claim every path: List<Int> {
    if is_path(down.rows(), path, down.start, down.goal) {
      path.size >= forward.depth + backward.depth + 2
    }
  } by {
    (links, back_links) = (down.rows(), up.rows())
    at = min(forward.depth, path.size - 1)
    middle = path[at]

    path_leads(links, path[..at + 1], down.start, middle)
    path_leads(back_links, path[at..].reversed(), down.goal, middle)
    leads_back(back_links, links, down.goal, middle)
    leads_within_more(links, down.start, middle, at, forward.depth)
    if path.size - 1 - at <= backward.depth {
      leads_within_more(back_links, down.goal, middle, path.size - 1 - at, backward.depth)
      prove down.is_between(Node(middle))
    }
  }
}
