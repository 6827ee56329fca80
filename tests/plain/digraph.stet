// A directed graph that can be followed both ways. Its nodes are numbered from 0.
import /src/walks {
  Rows, adds_link, are_opposite, holds_exactly, is_link, removes_links, stays_inside,
}

// Nodes are stored in 32 bits, which halves the memory of the edges and the labels.
pub type Node = u32
pub const max_nodes = 1 << 32

pub type Digraph {
  pub readonly successors: List<List<Node>>,
  pub readonly predecessors: List<List<Node>>,
  pub readonly edge_count: Size,
}
  claim @successors.size <= max_nodes
  claim are_opposite(@successors, @predecessors)

// Keeps one copy of each edge. The order of the edges makes no difference to the result.
pub fn Digraph.of(node_count: Size, edges: [(Int, Int)]) -> Digraph {
  proved require node_count <= max_nodes
  proved require every edge in edges { 0 <= edge.0 < node_count and 0 <= edge.1 < node_count }
  claim result.successors.size == node_count
  claim holds_exactly(result.successors, edges)

  var successors = List.filled(node_count, List<Node>())
  for at, (from, to) in edges {
    invariant holds_exactly(successors, edges[..at]) and successors.size == node_count

    successors[from].push(Node(to))
  }

  for node in 0..node_count {
    invariant holds_exactly(successors, edges) and successors.size == node_count

    drop_repeats(edit successors[node])
  }

  edge_count = successors.sum(targets => targets.size)
  predecessors = reversed(successors)
  Digraph { successors, predecessors, edge_count }
}

fn drop_repeats(edit nodes: List<Node>) {
  claim every node: Node { nodes.has(node) == (old nodes).has(node) }

  nodes.sort()
  nodes.dedup()
}

fn reversed(links: Rows) -> List<List<Node>> {
  proved require links.size <= max_nodes and stays_inside(links)
  claim are_opposite(links, result)

  var sources = List.filled(links.size, List<Node>())
  for from, targets in links {
    invariant sources.size == links.size and stays_inside(sources)

    for at, to in targets {
      invariant sources.size == links.size and stays_inside(sources)
      invariant every a in 0..links.size {
        every b in 0..links.size {
          is_link(sources, b, a)
            == if a == from {
              any next in targets[..at] { next == b }
            } else {
              a < from and is_link(links, a, b)
            }
        }
      }

      sources[to].push(Node(from))
    }
  }

  sources
}

pub fn Digraph.node_count(self) -> Size { @successors.size }

pub fn Digraph.add_node(edit self) {
  proved require @successors.size < max_nodes
  claim @successors == old @successors + [List<Node>()]
  claim @predecessors == old @predecessors + [List<Node>()]

  @successors.push([])
  @predecessors.push([])
}

// Does nothing if the edge is there already.
pub fn Digraph.add_edge(edit self, from: Node, to: Node) {
  proved require from < @successors.size and to < @successors.size
  claim adds_link(old @successors, @successors, from, to)
  claim adds_link(old @predecessors, @predecessors, to, from)

  if @has_edge(from, to) { return }
  @successors[from].push(to)
  @predecessors[to].push(from)
  @edge_count += 1
}

pub fn Digraph.remove_edge(edit self, from: Node, to: Node) {
  proved require from < @successors.size and to < @successors.size
  claim removes_links(old @successors, @successors, [(from, to)])

  if not @has_edge(from, to) { return }
  @successors[from].retain(node => node != to)
  @predecessors[to].retain(node => node != from)
  @edge_count -= 1
}

// This looks in the shorter list, so that adding a million edges to one node stays quick.
fn Digraph.has_edge(self, from: Node, to: Node) -> Bool {
  proved require from < @successors.size and to < @successors.size
  claim result == is_link(@successors, from, to)

  if @successors[from].size <= @predecessors[to].size {
    @successors[from].has(to)
  } else {
    @predecessors[to].has(from)
  }
}
