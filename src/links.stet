// The edges of a graph in one direction, as a row of nodes for each node. The rows lie end to end
// in one list, which takes a fraction of the memory and of the time that a list for each would.
import sorted/numbers

// Nodes are stored in 32 bits, which halves the memory of the edges and the labels.
pub type Node = u32
pub const max_nodes = 1 << 32

pub type Links {
  // Twice the place in `targets` where each row starts, plus one if the row is now in `grown`. The
  // last is where the rows end.
  starts: List<Size>,
  targets: List<Node>,
  // The whole of each row that has been added to since they were packed.
  grown: Map<Node, List<Node>> = Map(),
  pub readonly count: Size,
}

// The rows as plain lists, for claims.
pub spec fn Links.rows(self) -> List<List<Node>> {
  range_list(0, @node_count()).map(node => @row(Node(node)).list())
}

// The rows lie in order, they're counted, and every link is to a node.
pub spec fn Links.is_valid(self) -> Bool {
  @starts.first().map(start => start >> 1) == 0
    and @starts.last() == 2 * @targets.size
    and (every node in 1..@starts.size { @starts[node - 1] >> 1 <= @starts[node] >> 1 })
    and (every node in 0..@node_count() { @grown.has(Node(node)) == (@starts[node] & 1 == 1) })
    and (every node in @grown.keys() { node < @node_count() })
    and @count == @rows().sum(row => row.size)
    and @rows().all(row => row.all(target => target < @node_count()))
}

// `link` says which row an edge belongs to, and what it puts there. Each row is sorted, and has no
// repeats.
pub fn Links.of(
  node_count: Size,
  edges: [(Int, Int)],
  link: fn((Int, Int)) -> (Int, Int),
) -> Links {
  // A row's count goes two places on, so that filling the rows leaves each start in its own place.
  var starts = List<Size>.filled(node_count + 2, 0)
  for edge in edges { starts[link(edge).0 + 2] += 1 }
  for node in 0..node_count { starts[node + 2] += starts[node + 1] }

  var targets = List<Node>.filled(edges.size, 0)
  for edge in edges {
    (from, to) = link(edge)
    targets[starts[from + 1]] = Node(to)
    starts[from + 1] += 1
  }

  starts.pop()
  var start = 0, kept = 0
  for node in 0..node_count {
    end = starts[node + 1]
    sort(edit targets[start..end])
    var previous = -1
    for at in start..end {
      target = targets[at]
      targets[kept] = target
      kept += Int(target != previous)
      previous = target
    }

    starts[node + 1] = 2 * kept
    start = end
  }

  targets.truncate(kept)
  Links { starts, targets, count: kept }
}

// Most rows have only a few nodes, which an insertion sort is quickest for.
inline fn sort(edit row: [Node]) {
  if row.size > 16 {
    if not row.is_sorted() { numbers.sort_u32s(edit row) }
    return
  }

  for end in 1..row.size {
    node = row[end]
    var at = end
    while at > 0 and row[at - 1] > node {
      row[at] = row[at - 1]
      at -= 1
    }

    row[at] = node
  }
}

pub fn Links.node_count(self) -> Size { @starts.size - 1 }

// The nodes that are one step from this one. Any that were added come last, in that order.
pub inline fn Links.row(self, node: Node) -> [Node] {
  if @starts[node] & 1 == 0 { @packed_row(node) } else { @grown_row(node) }
}

pub inline fn Links.prefetch_start(self, node: Node) { @starts.prefetch(node) }

pub inline fn Links.prefetch_row(self, node: Node) { @targets.prefetch(@starts[node] >> 1) }

inline fn Links.packed_row(self, node: Node) -> [Node] {
  @targets[@starts[node] >> 1..@starts[Int(node) + 1] >> 1]
}

fn Links.grown_row(self, node: Node) -> [Node] {
  @grown.get(node) else panic("a row that's marked as grown is there")
}

pub fn Links.add_node(edit self) { @starts.push(2 * @targets.size) }

pub fn Links.push(edit self, from: Node, to: Node) {
  if @starts[from] & 1 == 0 {
    @grown[from] = copy @packed_row(from)
    @starts[from] += 1
  }

  @grown.get_or_insert(from, []).push(to)
  @count += 1

  // A grown row is slower to read, and costs about as much as 16 packed nodes. The number of rows
  // decides, so that one long row isn't packed again after each addition.
  if 16 * @grown.size > @starts.size + @targets.size + 256 { @pack() }
}

fn Links.pack(edit self) {
  var starts = List<Size>(), targets = List<Node>()
  starts.reserve_exact(@starts.size)
  targets.reserve_exact(@count)
  for node in 0..@node_count() {
    starts.push(2 * targets.size)
    targets.extend(@row(Node(node)))
  }

  starts.push(2 * targets.size)
  self = Links { starts, targets, count: @count }
}
