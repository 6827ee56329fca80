// The edges of a graph in one direction, as a row of nodes for each node. The rows lie end to end
// in one list, which takes a fraction of the memory and of the time that a list for each would.
import sorted/numbers
import ./buckets { Buckets, Tally, lays_out }
import ./impossible { impossible }
import ./walks { has_no_repeats, is_increasing, is_link, removes_links, stays_inside }

// Nodes are stored in 32 bits, which halves the memory of the edges and the labels.
pub type Node = u32
pub const max_nodes = 1 << 32

// From one node to another.
pub type Link = (Node, Node)

pub fn turned_around(links: [Link]) -> List<Link> {
  claim every link: Link { result.has(link) == links.has((link.1, link.0)) }

  links.map(((from, to)) => (to, from))
}

pub type Links {
  // Twice the place in `targets` where each row starts, plus one if the row is now in `changed`.
  // The last is where the rows end.
  starts: List<Size>,
  targets: List<Node>,
  // The whole of each row that has changed since they were packed.
  changed: Map<Node, List<Node>> = Map(),
  pub readonly count: Size,
  // The rows as plain lists, for claims.
  pub readonly rows: ProofOnly<List<List<Node>>>,
}
  claim @rows.size <= max_nodes and stays_inside(@rows) and has_no_repeats(@rows)
  claim @count == @rows.sum(row => row.size)
  claim @starts.size == @rows.size + 1 and @starts[@rows.size] == 2 * @targets.size
  claim every node, row in @rows {
    if @starts[node] % 2 == 0 {
      is_packed(@starts, @targets, node, row)
    } else {
      @changed.get(Node(node)) is some(whole) and whole == row
    }
  }

spec fn is_packed(starts: [Size], targets: [Node], node: Int, row: [Node]) -> Bool {
  0 <= node < starts.size - 1
    and starts[node + 1] / 2 == starts[node] / 2 + row.size
    and starts[node + 1] / 2 <= targets.size
    and every at, target in row { targets[starts[node] / 2 + at] == target }
}

// `link` says which row an edge belongs to, and what it puts there. Each row is sorted, and has no
// repeats.
internal fn Links.of(
  node_count: Size,
  edges: [(Int, Int)],
  link: pure fn((Int, Int)) -> (Int, Int),
) -> Links {
  proved require node_count <= max_nodes
  proved require every edge in edges {
    0 <= link(edge).0 < node_count and 0 <= link(edge).1 < node_count
  }

  claim result.rows.size == node_count
  claim every a in 0..node_count {
    every b in 0..node_count {
      is_link(result.rows, a, b) == any edge in edges { link(edge) == (a, b) }
    }
  }

  var tally = Tally.new(node_count)
  for at, edge in edges {
    invariant tally.keys == edges[..at].map(done => link(done).0)

    tally.count(link(edge).0)
  }

  var buckets = Buckets<Node>.of(tally, 0)
  for at, edge in edges {
    invariant buckets.lists.size == node_count and stays_inside(buckets.lists)
    invariant every a in 0..node_count {
      every b in 0..node_count {
        is_link(buckets.lists, a, b) == any done in edges[..at] { link(done) == (a, b) }
      }
    }

    (from, to) = link(edge)
    buckets.put(from, Node(to))
  }

  lists = buckets.lists
  (starts, targets) = buckets.finish()
  without_repeats(starts, targets, lists)
}

// Sorts each of some lists that lie end to end, and closes up the gaps that its repeats leave.
fn without_repeats(
  take starts: List<Size>,
  take targets: List<Node>,
  lists: ProofOnly<List<List<Node>>>,
) -> Links {
  proved require lays_out(starts, targets, lists) and stays_inside(lists)
  proved require lists.size <= max_nodes
  claim result.rows.size == lists.size
  claim every a in 0..lists.size {
    every b in 0..lists.size { is_link(result.rows, a, b) == is_link(lists, a, b) }
  } by {
    prove result.rows[a].has(Node(b)) == lists[a].has(Node(b))
  }

  spec (given_starts, given) = (starts, targets)
  spec var rows = List<List<Node>>()
  var start = 0, kept = 0
  for node in 0..starts.size - 1 {
    invariant starts.size == given_starts.size and targets.size == given.size and rows.size == node
    invariant start == given_starts[node] and 0 <= kept <= start and starts[node] == 2 * kept
    invariant every at in start..given.size { targets[at] == given[at] }
    invariant kept == rows.sum(row => row.size) and has_no_repeats(rows)
    invariant every done, row in rows {
      starts[done] % 2 == 0
        and starts[done + 1] <= 2 * kept
        and is_packed(starts, targets, done, row)
    }

    invariant every done, row in rows {
      every target: Node { row.has(target) == lists[done].has(target) }
    }

    end = starts[node + 1]
    sort(edit targets[start..end])
    row_end = keep_distinct(edit targets, start, end, kept)
    spec rows = rows + [targets[kept..row_end]]
    (start, kept) = (end, row_end)
    starts[node + 1] = 2 * kept
  }

  targets.truncate(kept)
  Links { starts, targets, count: kept, rows: proof_only(rows) }
}

// Moves one of each node in a sorted range down to `place`, and returns where they now end.
inline fn keep_distinct(edit targets: [Node], start: Int, end: Int, place: Int) -> Int {
  proved require 0 <= place <= start <= end <= targets.size and is_in_order(targets[start..end])
  claim place <= result <= end and is_increasing(targets[place..result])
  claim every at in 0..targets.size { place <= at < end or targets[at] == (old targets)[at] }
  claim every node: Node {
    targets[place..result].has(node) == (old targets)[start..end].has(node)
  }

  var kept = place, previous = -1
  for at in start..end {
    invariant place <= kept <= at and is_increasing(targets[place..kept])
    invariant if at == start {
      previous == -1 and kept == place
    } else {
      kept > place and previous == targets[kept - 1] and previous == (old targets)[at - 1]
    }

    target = targets[at]
    targets[kept] = target
    kept += Int(target != previous)
    previous = target
  }

  kept
}

spec fn is_in_order(nodes: [Node]) -> Bool {
  every j in 0..nodes.size {
    every i in 0..j { nodes[i] <= nodes[j] }
  }
}

// Most rows have only a few nodes, which an insertion sort is quickest for.
inline fn sort(edit row: [Node]) {
  claim is_in_order(row) and is_permutation(row, old row)

  if row.size > 16 {
    if not row.is_sorted() { numbers.sort_u32s(edit row) }
    return
  }

  for end in 1..row.size {
    invariant is_in_order(row[..min(end, row.size)]) and is_permutation(row, old row)

    node = row[end]
    var at = end
    while at > 0 and row[at - 1] > node {
      invariant 0 <= at <= end and is_permutation(row.with_item_at(at, node), old row)

      row[at] = row[at - 1]
      at -= 1
    }

    row[at] = node
  }
}

pub fn Links.node_count(self) -> Size {
  claim result == @rows.size

  @starts.size - 1
}

// The nodes that are one step from this one. Any that were added come last, in that order.
pub inline fn Links.row(self, node: Node) -> [Node] {
  claim node < @rows.size and result == @rows[node]

  if @starts[node] & 1 == 0 { @packed_row(node) } else { @changed_row(node) }
}

pub fn Links.sorted_row(self, node: Node) -> List<Int> {
  claim every other: Int { result.has(other) == is_link(@rows, node, other) }
  claim every at in 1..result.size { result[at - 1] < result[at] }

  @row(node).map(other => Int(other)).sorted()
}

// Every link from any of these nodes.
pub fn Links.all_from(self, nodes: [Node]) -> List<Link> {
  claim every link: Link {
    result.has(link) == (nodes.has(link.0) and is_link(@rows, link.0, link.1))
  }

  var links = List<Link>()
  for from in nodes {
    spec earlier = links
    row = @row(from)
    for at, to in row {
      invariant every link: Link {
        links.has(link) == (earlier.has(link) or (link.0 == from and row[..at].has(link.1)))
      }

      links.push((from, to))
    }
  }

  links
}

pub inline fn Links.prefetch_start(self, node: Node) { @starts.prefetch(node) }

pub inline fn Links.prefetch_row(self, node: Node) { @targets.prefetch(@starts[node] >> 1) }

inline fn Links.packed_row(self, node: Node) -> [Node] {
  @targets[@starts[node] >> 1..@starts[Int(node) + 1] >> 1]
}

fn Links.changed_row(self, node: Node) -> [Node] {
  proved require node < @rows.size and @starts[node] % 2 == 1

  @changed.get(node) else impossible()
}

internal fn Links.add_node(edit self) {
  proved require @rows.size < max_nodes
  claim @rows == old @rows + [List<Node>()]

  @starts.push(2 * @targets.size)
  @rows = proof_only(@rows + [List<Node>()])
}

internal fn Links.push(edit self, from: Node, to: Node) {
  proved require from < @rows.size and to < @rows.size and not is_link(@rows, from, to)
  claim @rows == (old @rows).with_item_at(from, (old @rows)[from] + [to])

  @unpack(from)
  @changed.get_or_insert(from, []).push(to)
  @count += 1
  @rows = proof_only(@rows.with_item_at(from, @rows[from] + [to]))
  @pack_if_due()
}

// Links from one node should be next to each other, so that its row is only read once.
internal fn Links.remove(edit self, links: [Link]) {
  proved require every link in links { link.0 < @rows.size }
  claim removes_links(old @rows, @rows, links)

  var targets = List<Node>()
  for at, (from, to) in links {
    spec start = at - targets.size

    invariant start >= 0 and removes_links(old @rows, @rows, links[..start])

    // The links since then are all from this node, and are waiting in `targets`.
    invariant every k in start..at { at < links.size and links[k].0 == links[at].0 }

    targets.push(to)
    if at + 1 < links.size and links[at + 1].0 == from { continue }
    sort(edit targets)
    prove every link: Link {
      links[..at + 1].has(link)
        == (links[..start].has(link) or (link.0 == from and targets.has(link.1)))
    }

    spec before = @rows
    @remove_from_row(from, targets)
    prove every a: Node {
      every b: Node {
        is_link(@rows, a, b) == (is_link(before, a, b) and not (a == from and targets.has(b)))
      }
    }

    targets.clear()
  }
}

fn Links.remove_from_row(edit self, from: Node, targets: [Node]) {
  proved require from < @rows.size and is_in_order(targets)
  claim @rows == (old @rows).with_item_at(from, (old @rows)[from].filter(to => not targets.has(to)))

  @unpack(from)
  edit row = @changed.get_or_insert(from, [])
  size = row.size
  row.retain(to => not is_among(to, targets))
  @count -= size - row.size
  @rows = proof_only(@rows.with_item_at(from, row))
  @pack_if_due()
}

inline fn is_among(node: Node, nodes: [Node]) -> Bool {
  claim if is_in_order(nodes) { result == nodes.has(node) }

  nodes.get(nodes.partition_point(other => other < node)) == node
}

// Gives a row a list of its own, so that its size can change.
inline fn Links.unpack(edit self, node: Node) {
  proved require node < @rows.size
  claim @rows == old @rows and @starts[node] % 2 == 1

  if @starts[node] & 1 == 0 {
    @changed[node] = copy @packed_row(node)
    @starts[node] += 1
  }
}

inline fn Links.pack_if_due(edit self) {
  claim @rows == old @rows

  // A changed row is slower to read, and costs about as much as 16 packed nodes. The number of rows
  // decides, so that one long row isn't packed again after each addition.
  if 16 * @changed.size > @starts.size + @targets.size + 256 { @pack() }
}

fn Links.pack(edit self) {
  claim @rows == old @rows

  var starts = List<Size>(), targets = List<Node>()
  starts.reserve_exact(@starts.size)
  targets.reserve_exact(@count)
  starts.push(0)
  for node in 0..@node_count() {
    invariant starts.size == node + 1 and starts[node] == 2 * targets.size

    targets.extend(@row(Node(node)))
    starts.push(2 * targets.size)
  }

  self = Links { starts, targets, count: @count, rows: @rows }
}
