// A directed graph that can be followed both ways. Its nodes are numbered from 0.

// Nodes are stored in 32 bits, which halves the memory of the edges and the labels.
pub type Node = u32
pub const max_nodes = 1 << 32

// For each node, the nodes that are one step away in some direction.
pub type Links = [List<Node>]

pub type Digraph {
  pub readonly successors: List<List<Node>>,
  pub readonly predecessors: List<List<Node>>,
  pub readonly edge_count: Size,
}

// Keeps one copy of each edge. The order of the edges makes no difference to the result.
pub fn Digraph.of(node_count: Size, edges: [(Int, Int)]) -> Digraph {
  var successors = List.filled(node_count, List<Node>())
  for (from, to) in edges { successors[from].push(Node(to)) }
  for edit targets in successors {
    targets.sort()
    targets.dedup()
  }

  edge_count = successors.sum(targets => targets.size)
  predecessors = reversed(successors)
  Digraph { successors, predecessors, edge_count }
}

fn reversed(links: Links) -> List<List<Node>> {
  var sources = List.filled(links.size, List<Node>())
  for from, targets in links {
    for to in targets { sources[to].push(Node(from)) }
  }

  sources
}

pub fn Digraph.node_count(self) -> Size { @successors.size }

pub fn Digraph.add_node(edit self) {
  @successors.push([])
  @predecessors.push([])
}

// Does nothing if the edge is there already.
pub fn Digraph.add_edge(edit self, from: Node, to: Node) {
  if @has_edge(from, to) { return }
  @successors[from].push(to)
  @predecessors[to].push(from)
  @edge_count += 1
}

// This looks in the shorter list, so that adding a million edges to one node stays quick.
fn Digraph.has_edge(self, from: Node, to: Node) -> Bool {
  if @successors[from].size <= @predecessors[to].size {
    @successors[from].has(to)
  } else {
    @predecessors[to].has(from)
  }
}
