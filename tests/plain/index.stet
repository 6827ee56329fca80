// The plain version of the index. It's slow, and its answers are proved. The tests check that the
// package gives the same answers, paths and labels. Users can't import it.
import ./digraph { Digraph, Node }
import ./labels { Labels }
import ./paths
import /src/walks { is_link }

pub const max_nodes = digraph.max_nodes

// A number that isn't one of the graph's nodes.
pub data UnknownNode { node: Int, node_count: Int }

UnknownNode is Shown {
  fn text(self) -> LogLine { "there is no node {@node} in a graph of {@node_count} nodes" }
}

// A number of nodes that's negative, or more than max_nodes.
pub data InvalidNodeCount { node_count: Int }

InvalidNodeCount is Shown {
  fn text(self) -> LogLine {
    "a graph can have 0 to {max_nodes} nodes, but not {@node_count}"
  }
}

// Whatever makes or changes one says `uses nothing`, so its labels depend only on the input.
pub type Index { graph: Digraph, labels: Labels }
  claim @labels.describe(@graph)

// The claims are written in terms of these definitions, which are never compiled.

pub spec fn Index.has_node(self, node: Int) -> Bool { 0 <= node < @graph.successors.size }

pub spec fn Index.has_edge(self, from: Int, to: Int) -> Bool {
  is_link(@graph.successors, from, to)
}

// Whether a plain search of the edges finds a way. It doesn't look at the labels.
pub spec fn Index.leads(self, from: Int, to: Int) -> Bool {
  walks.leads(@graph.successors, from, to)
}

// Indexes a graph whose nodes are 0..node_count. Each edge is a pair (from, to), and may repeat.
pub fn Index.build(node_count: Int, edges: [(Int, Int)]) -> Index
    fails InvalidNodeCount | UnknownNode uses nothing {
  claim succeeds
    == (0 <= node_count <= 1 << 32
      and every edge in edges { 0 <= edge.0 < node_count and 0 <= edge.1 < node_count })
  claim if succeeds { result.node_count() == node_count }
  claim if succeeds {
    every from: Int {
      every to: Int { result.has_edge(from, to) == edges.has((from, to)) }
    }
  }

  if not 0 <= node_count <= max_nodes { fail InvalidNodeCount { node_count } }
  for (from, to) in edges { _ = checked_ends(from, to, node_count) }

  graph = Digraph.of(node_count, edges)
  labels = Labels.of(graph)
  Index { graph, labels }
}

pub fn Index.node_count(self) -> Size { @graph.node_count() }

// An edge that was supplied more than once is counted once.
pub fn Index.edge_count(self) -> Size { @graph.edge_count }

// The size of the index: how many hubs are listed, in both labels of every node.
pub fn Index.entry_count(self) -> Size {
  claim result == (@labels.outgoing + @labels.incoming).sum(label => label.size)

  @labels.entry_count
}

// Whether following edges can lead from one node to the other. Every node reaches itself.
pub fn Index.reaches(self, from: Int, to: Int) -> Bool fails UnknownNode {
  claim succeeds == (@has_node(from) and @has_node(to))
  claim if succeeds { result == @leads(from, to) }

  (source, target) = checked_ends(from, to, @node_count())
  proof @labels.agree_with_search(@graph, source, target)
  @labels.share_hub(source, target)
}

// Returns the nodes of a path with the fewest edges, including both ends, or none if there's no
// path. Unlike `reaches`, this searches the part of the graph that lies between the two.
pub fn Index.path(self, from: Int, to: Int) -> List<Int>? fails UnknownNode {
  claim succeeds == (@has_node(from) and @has_node(to))
  claim if succeeds { (result is not none) == @leads(from, to) }
  claim if succeeds and result is some(nodes) {
    nodes.first() == from
      and nodes.last() == to
      and every at in 1..nodes.size { @has_edge(nodes[at - 1], nodes[at]) }
  }

  (source, target) = checked_ends(from, to, @node_count())
  paths.shortest(@graph, @labels, source, target)
}

// Adds a node that has no edges, and returns its number.
pub fn Index.add_node(edit self) -> Int fails InvalidNodeCount uses nothing {
  claim succeeds == ((old self).node_count() < 1 << 32)
  claim if succeeds {
    result == (old self).node_count() and @node_count() == result + 1
  } else {
    identical(self, old self)
  }

  claim every from: Int {
    every to: Int { @has_edge(from, to) == (old self).has_edge(from, to) }
  }

  node = @node_count()
  if node >= max_nodes { fail InvalidNodeCount { node_count: node + 1 } }
  @graph.add_node()
  @labels.add_node(proof_only(old @graph), proof_only(@graph))
  node
}

// Adds an edge, and returns whether it created any new reachability. If it didn't, the labels stay
// as they were. If it would take them past twice their size when last built, it rebuilds them.
pub fn Index.add_edge(edit self, from: Int, to: Int) -> ignorable Bool fails UnknownNode
    uses nothing {
  claim succeeds == (@has_node(from) and @has_node(to))
  claim if fails { identical(self, old self) }
  claim @node_count() == (old self).node_count()
  claim if succeeds {
    every a: Int {
      every b: Int {
        @has_edge(a, b) == ((old self).has_edge(a, b) or (a == from and b == to))
      }
    }
  }

  claim if succeeds { result == not (old self).leads(from, to) }
  claim if (old self).leads(from, to) { identical(@labels, old @labels) }

  // The edge is followed, and nothing that was downstream stops being so.
  claim if succeeds { @leads(from, to) } by {
    walks.leads_one_further(@graph.successors, from, from, to)
  }

  claim every a: Int {
    every b: Int {
      if (old self).leads(a, b) { @leads(a, b) }
    }
  } by {
    walks.still_leads(old @graph.successors, @graph.successors, a, b)
  }

  (source, target) = checked_ends(from, to, @node_count())
  proof @labels.agree_with_search(@graph, source, target)
  is_new = not @labels.share_hub(source, target)
  if is_new { @labels.reweigh_ends(@graph, source, target) }
  @graph.add_edge(source, target)
  proof @labels.lack_only_edge(old @graph, @graph, source, target)
  if is_new { @labels.cross_edge(@graph, source, target) }
  is_new
}

// Removes those of the edges that it has, and returns how many went. Unlike the package, it always
// rebuilds, so their labels are only the same again after the package's next rebuild.
pub fn Index.remove_edges(edit self, edges: [(Int, Int)]) -> Int fails UnknownNode uses nothing {
  for (from, to) in edges { _ = checked_ends(from, to, @node_count()) }

  count_before = @edge_count()
  for (from, to) in edges { @graph.remove_edge(Node(from), Node(to)) }
  @labels = Labels.of(@graph)
  count_before - @edge_count()
}

// Makes these the only nodes that have an edge to this one, and returns how many edges were added
// and how many removed. It always rebuilds too.
pub fn Index.set_inputs(edit self, node: Int, inputs: [Int]) -> (Int, Int) fails UnknownNode
    uses nothing {
  target = checked(node, @node_count())
  for input in inputs { _ = checked(input, @node_count()) }

  (before, after) = (Set.of(@graph.predecessors[node]), Set.of(inputs.map(input => Node(input))))
  for source in before.difference(after) { @graph.remove_edge(source, target) }
  for source in after.keys().sorted() { @graph.add_edge(source, target) }
  @labels = Labels.of(@graph)
  (after.difference(before).size, before.difference(after).size)
}

// Chooses the hubs afresh, and drops any entries that additions have made redundant. No answer
// changes.
pub fn Index.rebuild(edit self) uses nothing {
  claim identical(@graph, old @graph)

  @labels = Labels.of(@graph)
}

// The hubs in a node's label that it reaches, in increasing order.
pub fn Index.hubs_reached_by(self, node: Int) -> [u32] fails UnknownNode {
  @labels.outgoing[checked(node, @node_count())]
}

// The hubs in a node's label that reach it, in increasing order.
pub fn Index.hubs_reaching(self, node: Int) -> [u32] fails UnknownNode {
  @labels.incoming[checked(node, @node_count())]
}

fn checked_ends(from: Int, to: Int, node_count: Int) -> (Node, Node) {
  (checked(from, node_count), checked(to, node_count))
}

fn checked(node: Int, node_count: Int) -> Node {
  if not 0 <= node < node_count { fail UnknownNode { node, node_count } }
  Node(node)
}
