// A directed graph that can be followed both ways. Its nodes are numbered from 0.

// Nodes are stored in 32 bits, which halves the memory of the edges and the labels.
pub type Node = u32
pub const max_nodes = 1 << 32

// For each node, the nodes that are one step away in some direction.
pub type Links = [List<Node>]

pub type Digraph {
  pub readonly successors: List<List<Node>>,
  pub readonly predecessors: List<List<Node>>,
  pub readonly edge_count: Size,
}
  claim @successors.size <= max_nodes
  claim are_opposite(@successors, @predecessors)

pub spec fn is_link(links: Links, from: Int, to: Int) -> Bool {
  0 <= from < links.size and any next in links[from] { next == to }
}

pub spec fn stays_inside(links: Links) -> Bool {
  every targets in links {
    every next in targets { next < links.size }
  }
}

pub spec fn holds_exactly(links: Links, edges: [(Int, Int)]) -> Bool {
  stays_inside(links) and every a in 0..links.size {
    every b in 0..links.size { is_link(links, a, b) == edges.has((a, b)) }
  }
}

// They're the same edges, followed in opposite directions.
pub spec fn are_opposite(links: Links, back_links: Links) -> Bool {
  links.size == back_links.size
    and stays_inside(links)
    and stays_inside(back_links)
    and every a in 0..links.size {
      every b in 0..links.size { is_link(links, a, b) == is_link(back_links, b, a) }
    }
}

// The later links are the earlier ones, and one more.
pub spec fn adds_link(before: Links, after: Links, from: Int, to: Int) -> Bool {
  after.size == before.size and every a in 0..after.size {
    every b in 0..after.size {
      is_link(after, a, b) == (is_link(before, a, b) or (a == from and b == to))
    }
  }
}

// Keeps one copy of each edge. The order of the edges makes no difference to the result.
pub fn Digraph.of(node_count: Size, edges: [(Int, Int)]) -> Digraph {
  proved require node_count <= max_nodes
  proved require every edge in edges { 0 <= edge.0 < node_count and 0 <= edge.1 < node_count }
  claim result.successors.size == node_count
  claim holds_exactly(result.successors, edges)

  var successors = List.filled(node_count, List<Node>())
  for at, (from, to) in edges {
    invariant holds_exactly(successors, edges[..at]) and successors.size == node_count

    successors[from].push(Node(to))
  }

  for node in 0..node_count {
    invariant holds_exactly(successors, edges) and successors.size == node_count

    drop_repeats(edit successors[node])
  }

  edge_count = successors.sum(targets => targets.size)
  predecessors = reversed(successors)
  Digraph { successors, predecessors, edge_count }
}

fn drop_repeats(edit nodes: List<Node>) {
  claim every node: Node { nodes.has(node) == (old nodes).has(node) }

  nodes.sort()
  nodes.dedup()
}

fn reversed(links: Links) -> List<List<Node>> {
  proved require links.size <= max_nodes and stays_inside(links)
  claim are_opposite(links, result)

  var sources = List.filled(links.size, List<Node>())
  for from, targets in links {
    invariant sources.size == links.size and stays_inside(sources)

    for at, to in targets {
      invariant sources.size == links.size and stays_inside(sources)
      invariant every a in 0..links.size {
        every b in 0..links.size {
          is_link(sources, b, a)
            == if a == from {
              any next in targets[..at] { next == b }
            } else {
              a < from and is_link(links, a, b)
            }
        }
      }

      sources[to].push(Node(from))
    }
  }

  sources
}

pub fn Digraph.node_count(self) -> Size { @successors.size }

pub fn Digraph.add_node(edit self) {
  proved require @successors.size < max_nodes
  claim @successors == old @successors + [List<Node>()]
  claim @predecessors == old @predecessors + [List<Node>()]

  @successors.push([])
  @predecessors.push([])
}

// Does nothing if the edge is there already.
pub fn Digraph.add_edge(edit self, from: Node, to: Node) {
  proved require from < @successors.size and to < @successors.size
  claim adds_link(old @successors, @successors, from, to)
  claim adds_link(old @predecessors, @predecessors, to, from)

  if @has_edge(from, to) { return }
  @successors[from].push(to)
  @predecessors[to].push(from)
  @edge_count += 1
}

// This looks in the shorter list, so that adding a million edges to one node stays quick.
fn Digraph.has_edge(self, from: Node, to: Node) -> Bool {
  proved require from < @successors.size and to < @successors.size
  claim result == is_link(@successors, from, to)

  if @successors[from].size <= @predecessors[to].size {
    @successors[from].has(to)
  } else {
    @predecessors[to].has(from)
  }
}
