// A breadth-first search from one end of a path. The labels keep it to the nodes that lie between
// the two ends.
import ./budget { steps_for }
import ./direction { Direction }
import ./impossible { impossible }
import ./labels { Labels }
import ./links { Links, Node }
import ./walks { Steps, is_link, leads, leads_one_further, leads_through, leads_within }

// From one end of a path toward the other.
pub data Trip { direction: Direction, labels: read Labels, start: Node, goal: Node }

pub inline fn Trip.flipped(self) -> Trip {
  Trip { direction: @direction.flipped(), labels: @labels, start: @goal, goal: @start }
}

pub spec fn Trip.rows(self) -> walks.Rows { @direction.links.rows }

// The labels know of every node that leads to the goal. If they haven't caught up with a removal,
// they may name others too.
pub spec fn Trip.is_valid(self) -> Bool {
  @start < @rows().size and @goal < @rows().size and every node: Node {
    if node < @rows().size and leads(@rows(), node, @goal) {
      if @direction.is_downstream {
        @labels.connect(node, @goal)
      } else {
        @labels.connect(@goal, node)
      }
    }
  }
}

pub spec fn Trip.is_between(self, node: Node) -> Bool {
  opaque
  node < @rows().size and leads(@rows(), @start, node) and leads(@rows(), node, @goal)
}

inline fn Trip.may_enter(self, node: Node) -> Bool {
  claim if @is_valid() and @is_between(node) { result }

  (from, to) = if @direction.is_downstream { (node, @goal) } else { (@goal, node) }
  @labels.share_hub(from, to)
}

// They have the start, and every node between the ends that's one link on from one of them.
spec fn Trip.is_closed(self, nodes: Set<Node>) -> Bool {
  nodes.has(@start) and every node: Node {
    if nodes.has(node) { @has_followed(node, nodes) }
  }
}

spec fn Trip.has_followed(self, node: Node, nodes: Set<Node>) -> Bool {
  every next: Node {
    if is_link(@rows(), node, next) and @is_between(next) { nodes.has(next) }
  }
}

proof fn Trip.closed_has_all(self, nodes: Set<Node>) {
  require @is_closed(nodes)
  claim every node: Node {
    if @is_between(node) { nodes.has(node) }
  } by {
    prove every steps: Steps {
      if leads_within(@rows(), @start, node, steps.count) { nodes.has(node) }
    } by {
      @closed_has_within(nodes, node, steps.count)
    }
  }
}

proof fn Trip.closed_has_within(self, nodes: Set<Node>, node: Node, steps: Int) {
  require @is_closed(nodes), @is_between(node), leads_within(@rows(), @start, node, steps)
  claim nodes.has(node)
  decreases steps

  if node == @start { return }
  prove every before in 0..@rows().size {
    if is_link(@rows(), before, node) and leads_within(@rows(), @start, before, steps - 1) {
      nodes.has(node)
    }
  } by {
    @one_before(Node(before), node, steps - 1)
    @closed_has_within(nodes, Node(before), steps - 1)
  }
}

proof fn Trip.one_before(self, before: Node, node: Node, steps: Int) {
  require @is_between(node),
    is_link(@rows(), before, node),
    leads_within(@rows(), @start, before, steps)
  claim @is_between(before)

  leads_one_further(@rows(), before, before, node)
  leads_through(@rows(), before, node, @goal)
}

// A region is first looked for once a search has this many links to follow. After a try that fails,
// it waits for this many times as many. Both values were just measured.
const first_threshold = 256
const threshold_growth = 4

// What a search's work is counted as, for each node that it goes on from and for each query. Both
// values were just measured.
const visits_per_node = 4
const visits_per_query = 2

// The nodes between the two ends. A popular node has thousands of links, of which few lead to the
// other end, and then it's quicker to list them all from there than to ask the labels about each.
pub type Region {
  // It's empty until they're known.
  nodes: Set<Node>,
  // A bit for the last 16 bits of each, which rules out most other nodes without a lookup.
  filter: List<u64>,
  // It isn't worth looking for them to save following fewer links than this.
  threshold: Size,
}
  claim every node in @nodes { passes(@filter, node) }

spec fn passes(filter: [u64], node: Node) -> Bool {
  filter.size == 1024 and has_bit(filter[node / 64 % 1024], node % 64)
}

// It isn't known, or it has this node.
pub spec fn Region.admits(self, node: Node) -> Bool { @nodes.size == 0 or @nodes.has(node) }

pub spec fn Region.is_for(self, trip: Trip) -> Bool {
  every node: Node {
    if trip.is_between(node) { @admits(node) }
  }
}

pub fn Region.unknown() -> Region {
  claim every node: Node { result.admits(node) }

  Region { nodes: Set(), filter: [], threshold: first_threshold }
}

// Gets ready for a search to go one link further, and returns how many steps that will take.
internal fn Region.prepare(edit self, search: Search, trip: Trip, opposite: Trip) -> Int {
  proved require opposite.is_valid() and @is_for(opposite)
  claim @is_for(opposite)

  link_count = search.link_count(trip.direction.links)
  @explore(opposite, link_count)
  query_count = if @nodes.is_empty() { link_count } else { 0 }
  visits = visits_per_node * search.frontier.size + visits_per_query * query_count
  steps_for(visits, entries: link_count)
}

// Tries to list the nodes from one end, for less than it would cost to follow `link_count` links.
fn Region.explore(edit self, trip: Trip, link_count: Size) {
  proved require trip.is_valid() and @is_for(trip)
  claim @is_for(trip)

  if link_count < @threshold or not @nodes.is_empty() { return }
  @threshold = threshold_growth * link_count

  var nodes = Set.of([trip.start])
  var pending: List<Node> = [trip.start]
  var allowance = link_count / 2
  while pending.pop() is some(node) {
    invariant nodes.has(trip.start) and every found: Node {
      if nodes.has(found) { pending.has(found) or trip.has_followed(found, nodes) }
    }

    row = trip.direction.links.row(node)
    allowance -= row.size
    if allowance < 0 { return }
    for at, next in row {
      invariant nodes.has(trip.start) and every found: Node {
        if nodes.has(found) {
          found == node or pending.has(found) or trip.has_followed(found, nodes)
        }
      }

      invariant every done in row[..at] {
        if trip.is_between(done) { nodes.has(done) }
      }

      if nodes.has(next) or not trip.may_enter(next) { continue }
      nodes.add(next)
      pending.push(next)
    }
  }

  proof trip.closed_has_all(nodes)
  @filter = filter_of(nodes)
  @nodes = nodes
}

fn filter_of(nodes: Set<Node>) -> List<u64> {
  claim every node in nodes { passes(result, node) }

  var filter = List<u64>.filled(1024, 0)
  for node in nodes { filter[node / 64 % 1024] |= u64(1) << (node % 64) }

  filter
}

inline fn Region.has(self, node: Node) -> Bool {
  claim result == @nodes.has(node)

  (@filter[node / 64 % 1024] >> (node % 64)) & 1 == 1 and @nodes.has(node)
}

pub type Search {
  // Each node that has been found, with the one that it was found from. The end itself has none.
  parents: Map<Node, Node?>,
  // The nodes that are furthest from the end, whose links are yet to be followed.
  pub readonly frontier: List<Node>,
  // How many links those are from the end, and the same for every node that has been found.
  pub readonly depth: Size,
  depths: ProofOnly<SpecMap<Node, Size>>,
}

pub spec fn Search.has(self, node: Node) -> Bool { @parents.has(node) }

// It began at the start, and each node is one link on from its parent.
pub spec fn Search.follows(self, trip: Trip) -> Bool {
  @has(trip.start) and every node, parent in @parents {
    @depths.has(node) and @depths[node] <= @depth and match parent {
      some(before) => @has(before)
        and is_link(trip.rows(), before, node)
        and @depths.has(before)
        and @depths[node] == @depths[before] + 1
      none => node == trip.start and @depths[node] == 0
    }
  }
}

// It has found every node between the ends that's within its depth, and has gone on from all but
// the frontier.
pub spec fn Search.is_level(self, trip: Trip) -> Bool {
  @follows(trip)
    and (every node in @frontier { @has(node) and @depths.has(node) and @depths[node] == @depth })
    and (every node: Node {
      if @has(node) { @frontier.has(node) or @has_followed(trip, node) }
    })
    and @has_all_near(trip)
}

pub spec fn Search.has_all_near(self, trip: Trip) -> Bool {
  every node: Node {
    if trip.is_between(node) and leads_within(trip.rows(), trip.start, node, @depth) { @has(node) }
  }
}

spec fn Search.has_followed(self, trip: Trip, node: Node) -> Bool {
  every next: Node {
    if is_link(trip.rows(), node, next) and trip.is_between(next) { @has(next) }
  }
}

pub spec fn Search.avoids(self, other: Search) -> Bool {
  every node: Node { not (@has(node) and other.has(node)) }
}

pub fn Search.from(trip: Trip) -> Search {
  claim result.is_level(trip) and result.depth == 0
  claim every node: Node { result.has(node) == (node == trip.start) }

  var parents = Map<Node, Node?>()
  parents[trip.start] = none
  Search {
    parents,
    frontier: [trip.start],
    depth: 0,
    depths: proof_only(SpecMap<Node, Size>().with_entry(trip.start, 0)),
  }
}

fn Search.link_count(self, links: Links) -> Size { @frontier.sum(node => links.row(node).size) }

// Goes one link further from every node of the frontier. It stops at the first node that the other
// search has found too, and returns that.
internal fn Search.advance(edit self, trip: Trip, other: Search, region: Region) -> Node? {
  proved require trip.is_valid() and region.is_for(trip) and @is_level(trip) and @avoids(other)
  claim @follows(trip) and @depth == old @depth + 1
  claim match result {
    some(node) => @has(node) and other.has(node)
    none => @is_level(trip) and @avoids(other)
  }

  is_known = not region.nodes.is_empty()
  frontier = @frontier.take()
  @depth += 1
  for done, node in frontier {
    invariant @has_advanced(old self, trip) and @avoids(other)
    invariant every earlier in frontier[..done] { @has_followed(trip, earlier) }

    row = trip.direction.links.row(node)
    for at, next in row {
      invariant @has_advanced(old self, trip) and @avoids(other)
      invariant every earlier in frontier[..done] { @has_followed(trip, earlier) }
      invariant every seen in row[..at] {
        if trip.is_between(seen) { @has(seen) }
      }

      if not (if is_known { region.has(next) } else { trip.may_enter(next) })
          or @parents.has(next) {
        continue
      }

      @parents[next] = node
      @depths = proof_only(@depths.with_entry(next, @depth))
      @frontier.push(next)
      if other.parents.has(next) { return next }
    }
  }

  proof @is_one_deeper(old self, trip)
  none
}

// It has what it had, and a new frontier that's one link further.
spec fn Search.has_advanced(self, before: Search, trip: Trip) -> Bool {
  @follows(trip)
    and @depth == before.depth + 1
    and (every node: Node { @has(node) == (before.has(node) or @frontier.has(node)) })
    and (every node in before.frontier { @depths.has(node) and @depths[node] == before.depth })
    and every node in @frontier { @depths.has(node) and @depths[node] == @depth }
}

proof fn Search.is_one_deeper(self, before: Search, trip: Trip) {
  require before.has_all_near(trip), @depth == before.depth + 1, @has(trip.start)
  require every node: Node {
    if before.has(node) { @has_followed(trip, node) }
  }

  claim @has_all_near(trip)

  links = trip.rows()
  prove every node: Node {
    if trip.is_between(node) and leads_within(links, trip.start, node, @depth) { @has(node) }
  } by {
    prove every last in 0..links.size {
      if is_link(links, last, node) and leads_within(links, trip.start, last, before.depth) {
        @has(node)
      }
    } by {
      trip.one_before(Node(last), node, before.depth)
    }
  }
}

// A search can't run out of nodes before it gets to the goal.
pub proof fn Search.goes_on(self, trip: Trip) {
  require @is_level(trip), trip.is_between(trip.goal), not @has(trip.goal)
  claim @frontier.size > 0

  if @frontier.size > 0 { return }
  prove every steps: Steps {
    not leads_within(trip.rows(), trip.start, trip.goal, steps.count)
  } by {
    @ended_has_within(trip, trip.goal, steps.count)
  }
}

proof fn Search.ended_has_within(self, trip: Trip, node: Node, steps: Int) {
  require @is_level(trip), @frontier.size == 0, trip.is_between(node)
  claim if leads_within(trip.rows(), trip.start, node, steps) { @has(node) }
  decreases steps

  if steps <= 0 { return }
  links = trip.rows()
  prove every before in 0..links.size {
    if is_link(links, before, node) and leads_within(links, trip.start, before, steps - 1) {
      @has(node)
    }
  } by {
    trip.one_before(Node(before), node, steps - 1)
    @ended_has_within(trip, Node(before), steps - 1)
  }
}

// The nodes from one that was found back to the end that the search began at.
internal fn Search.way_back(self, found: Node, trip: Trip) -> List<Node> {
  proved require @follows(trip) and @has(found)
  claim 0 < result.size <= @depth + 1
    and result[0] == found
    and result[result.size - 1] == trip.start
  claim every at in 1..result.size { is_link(trip.rows(), result[at], result[at - 1]) }

  var way: List<Node> = [found], node = found
  while (@parents.get(node) else impossible()) is some(parent) {
    invariant way.size > 0 and way[0] == found and way[way.size - 1] == node and @has(node)
    invariant way.size + @depths[node] <= @depth + 1

    way.push(parent)
    node = parent
  }

  way
}
