// The package's calls, and their claims.
import ./adding
import ./budget { Budget }
import ./digraph { Digraph }
import ./links { Link, Node, max_nodes }
import ./labels { Labels }
import ./paths
import ./removing
import ./reweighing
import ./walks { is_increasing, is_link, lists_node }

// A number that isn't one of the graph's nodes.
pub data UnknownNode { node: Int, node_count: Int }

UnknownNode is Shown {
  fn text(self) -> LogLine { "there is no node {@node} in a graph of {@node_count} nodes" }
}

// A number of nodes that's negative, or more than max_nodes.
pub data InvalidNodeCount { node_count: Int }

InvalidNodeCount is Shown {
  fn text(self) -> LogLine {
    "a graph can have 0 to {max_nodes} nodes, but not {@node_count}"
  }
}

// What came of removing an edge. There was no such edge, or it's gone and every node reaches what
// it did, or it's gone and some reachability went with it.
pub type Removal = absent | still_connected | cut

// How many edges came and went when a node's inputs were set.
pub data EdgeChanges { added: Int, removed: Int }

// Whatever makes or changes one says `uses nothing`, so its labels depend only on the input.
pub type Index { graph: Digraph, labels: Labels }
  claim @labels.are_right_and_within_limit(@graph)

// The claims are written in terms of these definitions, which are never compiled.

pub spec fn Index.has_node(self, node: Int) -> Bool { 0 <= node < @graph.node_count() }

pub spec fn Index.has_edge(self, from: Int, to: Int) -> Bool {
  is_link(@graph.successors.rows, from, to)
}

// Whether a plain search of the edges finds a way. It doesn't look at the labels.
pub spec fn Index.leads(self, from: Int, to: Int) -> Bool {
  walks.leads(@graph.successors.rows, from, to)
}

// Every node leads to just those that it does in the other index.
pub spec fn Index.leads_as(self, other: Index) -> Bool {
  every a: Int {
    every b: Int { @leads(a, b) == other.leads(a, b) }
  }
}

// How many nodes have an edge to this one, but don't in the other index.
pub spec fn Index.count_inputs_beyond(self, other: Index, node: Int) -> Int {
  range_list(0, @node_count())
    .count(from => @has_edge(from, node) and not other.has_edge(from, node))
}

// The nodes run from one to the other, and each step is an edge.
pub spec fn Index.is_path(self, nodes: [Int], from: Int, to: Int) -> Bool {
  nodes.first() == from
    and nodes.last() == to
    and every at in 1..nodes.size { @has_edge(nodes[at - 1], nodes[at]) }
}

// Indexes a graph whose nodes are 0..node_count. Each edge is a pair (from, to), and may repeat.
pub fn Index.build(node_count: Int, edges: [(Int, Int)]) -> Index
    fails InvalidNodeCount | UnknownNode uses nothing {
  claim succeeds
    == (0 <= node_count <= 1 << 32
      and every edge in edges { 0 <= edge.0 < node_count and 0 <= edge.1 < node_count })
  claim if succeeds {
    result.node_count() == node_count and result.labels.imply_no_entry()
  }

  claim if succeeds {
    every from: Int {
      every to: Int { result.has_edge(from, to) == edges.has((from, to)) }
    }
  }

  if not 0 <= node_count <= max_nodes { fail InvalidNodeCount { node_count } }
  for (from, to) in edges { _ = checked_ends(from, to, node_count) }

  graph = Digraph.of(node_count, edges)
  labels = Labels.of(graph)
  Index { graph, labels }
}

pub fn Index.node_count(self) -> Size { @graph.node_count() }

// An edge that was supplied more than once is counted once.
pub fn Index.edge_count(self) -> Size {
  claim result == range_list(0, @node_count())
    .sum(from => range_list(0, @node_count()).count(to => @has_edge(from, to)))

  proof walks.counts_pairs(@graph.successors.rows)
  @graph.edge_count()
}

// The size of the index: how many hubs are listed, in both labels of every node.
pub fn Index.entry_count(self) -> Size {
  claim result == (@labels.outgoing.labels + @labels.incoming.labels).sum(label => label.size)

  @labels.entry_count()
}

// Whether following edges can lead from one node to the other. Every node reaches itself.
pub fn Index.reaches(self, from: Int, to: Int) -> Bool fails UnknownNode {
  claim never panics
  claim terminates
  claim succeeds == (@has_node(from) and @has_node(to))
  claim if succeeds { result == @leads(from, to) }

  // No path is overlooked, whatever `leads` says.
  claim every nodes: List<Int> {
    if succeeds and @is_path(nodes, from, to) { result }
  } by {
    walks.path_leads(@graph.successors.rows, nodes, from, to)
    walks.leads_in_steps(@graph.successors.rows, from, to, walks.Steps { count: nodes.size - 1 })
  }

  (source, target) = checked_ends(from, to, @node_count())
  proof @labels.agree_with_search(@graph)
  @labels.share_hub(source, target)
}

// Returns the nodes of a path with the fewest edges, including both ends, or none if there's no
// path. Unlike `reaches`, this searches the part of the graph that lies between the two.
pub fn Index.path(self, from: Int, to: Int) -> List<Int>? fails UnknownNode {
  claim succeeds == (@has_node(from) and @has_node(to))
  claim if succeeds { (result is not none) == @leads(from, to) }
  claim if succeeds and result is some(nodes) { @is_path(nodes, from, to) }
  claim if succeeds and result is some(nodes) {
    every other: List<Int> {
      if @is_path(other, from, to) { nodes.size <= other.size }
    }
  }

  (source, target) = checked_ends(from, to, @node_count())
  paths.shortest(@graph, @labels, source, target)
}

// The nodes that this one has an edge to, in increasing order.
pub fn Index.successors(self, node: Int) -> List<Int> fails UnknownNode {
  claim succeeds == @has_node(node)
  claim if succeeds {
    every other: Int { result.has(other) == @has_edge(node, other) }
  }

  claim if succeeds {
    every at in 1..result.size { result[at - 1] < result[at] }
  }

  @graph.successors.sorted_row(checked(node, @node_count()))
}

// The nodes that have an edge to this one, in increasing order.
pub fn Index.predecessors(self, node: Int) -> List<Int> fails UnknownNode {
  claim succeeds == @has_node(node)
  claim if succeeds {
    every other: Int { result.has(other) == @has_edge(other, node) }
  }

  claim if succeeds {
    every at in 1..result.size { result[at - 1] < result[at] }
  }

  @graph.predecessors.sorted_row(checked(node, @node_count()))
}

// Adds a node that has no edges, and returns its number.
pub fn Index.add_node(edit self) -> Int fails InvalidNodeCount uses nothing {
  claim succeeds == ((old self).node_count() < 1 << 32)
  claim if succeeds {
    result == (old self).node_count() and @node_count() == result + 1
  } else {
    identical(self, old self)
  }

  claim every from: Int {
    every to: Int { @has_edge(from, to) == (old self).has_edge(from, to) }
  }

  node = @node_count()
  if node >= max_nodes { fail InvalidNodeCount { node_count: node + 1 } }
  @graph.add_node()
  adding.add_node(edit @labels, Node(node), proof_only(old @graph), proof_only(@graph))
  node
}

// Adds an edge, and returns whether it created any new reachability. If it didn't, the labels stay
// as they were. If it would take them past twice their size when last built, it rebuilds them.
pub fn Index.add_edge(edit self, from: Int, to: Int) -> ignorable Bool fails UnknownNode
    uses nothing {
  claim succeeds == (@has_node(from) and @has_node(to))
  claim if fails { identical(self, old self) }
  claim @node_count() == (old self).node_count()
  claim if succeeds {
    every a: Int {
      every b: Int {
        @has_edge(a, b) == ((old self).has_edge(a, b) or (a == from and b == to))
      }
    }
  }

  claim if succeeds { result == not (old self).leads(from, to) }
  claim if (old self).leads(from, to) { identical(@labels, old @labels) }

  // It connects what's behind it to what's ahead of it, and nothing else.
  claim every a: Int {
    every b: Int {
      if succeeds {
        @leads(a, b)
          == ((old self).leads(a, b) or ((old self).leads(a, from) and (old self).leads(to, b)))
      }
    }
  } by {
    walks.connects_exactly(old @graph.successors.rows, @graph.successors.rows, from, to, a, b)
  }

  // So if it returns false, no answer changes. The proof of `add_inputs` needs this spelled out.
  claim every a: Int {
    every b: Int {
      if succeeds and not result { @leads(a, b) == (old self).leads(a, b) }
    }
  } by {
    // A way through the new edge can go around it.
    walks.connects_exactly(old @graph.successors.rows, @graph.successors.rows, from, to, a, b)
    if (old self).leads(a, from) and (old self).leads(to, b) {
      walks.leads_through(old @graph.successors.rows, a, from, to)  // To its far end.
      walks.leads_through(old @graph.successors.rows, a, to, b)
    }
  }

  (source, target) = checked_ends(from, to, @node_count())
  proof @labels.agree_with_search(@graph)
  adding.prefetch_ends(@labels, source, target)
  if @labels.share_hub(source, target) {
    @graph.add_edge(source, target)
    proof adding.allow_shortcut(@labels, old @graph, @graph, source, target)
    return false
  }

  reweighing.reweigh_ends(edit @labels, @graph, source, target)
  @graph.add_edge(source, target)
  adding.cross_edge(edit @labels, proof_only(old @graph), @graph, source, target)
  true
}

// Removes an edge, however many times it was supplied. Unless that's a cut, the labels stay as they
// were.
pub fn Index.remove_edge(edit self, from: Int, to: Int) -> ignorable Removal fails UnknownNode
    uses nothing {
  claim succeeds == (@has_node(from) and @has_node(to))
  claim if fails or not (old self).has_edge(from, to) { identical(self, old self) }
  claim @node_count() == (old self).node_count()
  claim every a: Int {
    every b: Int {
      @has_edge(a, b) == ((old self).has_edge(a, b) and not (a == from and b == to))
    }
  }

  claim if succeeds { (result == :absent) == not (old self).has_edge(from, to) }
  claim if succeeds { (result == :cut) == not @leads_as(old self) }
  claim if succeeds and result != :absent { (result == :still_connected) == @leads(from, to) }
  claim if @leads_as(old self) { identical(@labels, old @labels) }

  (source, target) = checked_ends(from, to, @node_count())
  if not @graph.has_edge(source, target) { return :absent }
  if @remove([(source, target)]) { :cut } else { :still_connected }
}

// Removes those of the edges that it has, and returns how many went. If no reachability goes with
// them, the labels stay as they were.
pub fn Index.remove_edges(edit self, edges: [(Int, Int)]) -> ignorable Int fails UnknownNode
    uses nothing {
  claim succeeds == every edge in edges { @has_node(edge.0) and @has_node(edge.1) }
  claim if fails { identical(self, old self) }
  claim @node_count() == (old self).node_count()
  claim if succeeds {
    every a: Int {
      every b: Int {
        @has_edge(a, b) == ((old self).has_edge(a, b) and not edges.has((a, b)))
      }
    }
  }

  claim if succeeds { result == (old self).edge_count() - @edge_count() }
  claim if @leads_as(old self) { identical(@labels, old @labels) }
  claim every a: Int {
    every b: Int {
      if @leads(a, b) { (old self).leads(a, b) }
    }
  } by {
    walks.still_leads(@graph.successors.rows, old @graph.successors.rows, a, b)
  }

  for (from, to) in edges { _ = checked_ends(from, to, @node_count()) }

  count_before = @edge_count()
  @remove(edges.map(((from, to)) => (Node(from), Node(to))))
  count_before - @edge_count()
}

// Removes every edge into or out of a node, and returns how many went. The node stays.
pub fn Index.disconnect(edit self, node: Int) -> ignorable Int fails UnknownNode uses nothing {
  claim succeeds == @has_node(node)
  claim if fails { identical(self, old self) }
  claim @node_count() == (old self).node_count()
  claim every a: Int {
    every b: Int {
      @has_edge(a, b) == ((old self).has_edge(a, b) and a != node and b != node)
    }
  }

  claim if succeeds { result == (old self).edge_count() - @edge_count() }
  claim if @leads_as(old self) { identical(@labels, old @labels) }
  claim every other: Int {
    @leads(node, other) == (other == node) and @leads(other, node) == (other == node)
  } by {
    walks.leads_nowhere(@graph.successors.rows, node, other)
  }

  count_before = @edge_count()
  @remove(@graph.edges_at(checked(node, @node_count())))
  count_before - @edge_count()
}

// Makes these the only nodes that have an edge to this one. Their order and any repeats make no
// difference. If no reachability comes or goes, the labels stay as they were.
pub fn Index.set_inputs(edit self, node: Int, inputs: [Int]) -> ignorable EdgeChanges
    fails UnknownNode uses nothing {
  claim succeeds == (@has_node(node) and every input in inputs { @has_node(input) })
  claim if fails { identical(self, old self) }
  claim @node_count() == (old self).node_count()
  claim if succeeds {
    every a: Int {
      every b: Int {
        @has_edge(a, b) == if b == node { inputs.has(a) } else { (old self).has_edge(a, b) }
      }
    }
  }

  claim if succeeds {
    result.added == @count_inputs_beyond(old self, node)
      and result.removed == (old self).count_inputs_beyond(self, node)
  }

  claim if @leads_as(old self) { identical(@labels, old @labels) }
  claim if succeeds {
    every input in inputs { @leads(input, node) }
  } by {
    walks.leads_to_itself(@graph.successors.rows, input)
    walks.leads_one_further(@graph.successors.rows, input, input, node)
  }

  target = checked(node, @node_count())
  for input in inputs { _ = checked(input, @node_count()) }

  wanted = inputs.map(input => Node(input))
  present = @graph.predecessors.row(target)
  (missing, unwanted) = (sorted_difference(wanted, present), sorted_difference(present, wanted))
  prove every a: Int {
    lists_node(missing, a) == (inputs.has(a) and not @has_edge(a, node))
      and lists_node(unwanted, a) == (@has_edge(a, node) and not inputs.has(a))
  }

  prove every source in missing { inputs.has(source) and @has_node(source) }
  prove every source in unwanted { present.has(source) and @has_node(source) }
  proof walks.counts_members(missing, @node_count())
  proof walks.counts_members(unwanted, @node_count())

  // Adding comes first, so that a node which still gets here by a new input is never cut off.
  @add_inputs(target, missing)
  @remove_inputs(target, unwanted)
  prove every source in missing { @leads(source, node) } by {
    walks.leads_to_itself(@graph.successors.rows, source)
    walks.leads_one_further(@graph.successors.rows, source, source, node)
  }

  EdgeChanges { added: missing.size, removed: unwanted.size }
}

// If they all lead to the node already, the labels stay as they were.
fn Index.add_inputs(edit self, node: Node, sources: [Node]) {
  claim succeeds or not @has_node(node) or any source in sources { not @has_node(source) }
  claim @node_count() == (old self).node_count()
  claim if succeeds {
    every a: Int {
      every b: Int {
        @has_edge(a, b) == ((old self).has_edge(a, b) or (b == node and lists_node(sources, a)))
      }
    }
  }

  claim if every source in sources { (old self).leads(source, node) } {
    @leads_as(old self) and identical(@labels, old @labels)
  }

  for at, source in sources {
    // Shortcuts change no answer, so the next one is still a shortcut.
    invariant if every done in sources[..at] { (old self).leads(done, node) } {
      @leads_as(old self) and identical(@labels, old @labels)
    }

    @add_edge(source, node)
  }
}

fn Index.remove_inputs(edit self, node: Node, sources: [Node]) {
  claim @node_count() == (old self).node_count()
  claim every a: Int {
    every b: Int {
      @has_edge(a, b) == ((old self).has_edge(a, b) and not (b == node and lists_node(sources, a)))
    }
  }

  claim if @leads_as(old self) { identical(@labels, old @labels) }

  @remove(sources.map(source => (source, node)))
}

// Returns whether any reachability went with the edges.
fn Index.remove(edit self, edges: [Link]) -> ignorable Bool {
  claim walks.removes_links(old @graph.successors.rows, @graph.successors.rows, edges)
  claim result == not @leads_as(old self)
  claim result or identical(@labels, old @labels)
  claim if result {
    any edge in edges { not @leads(edge.0, edge.1) }
  }

  gone = @graph.remove_edges(edges)
  prove every edge in gone { edges.has(edge) and (old self).leads(edge.0, edge.1) } by {
    walks.leads_to_itself(old @graph.successors.rows, edge.0)
    walks.leads_one_further(old @graph.successors.rows, edge.0, edge.0, edge.1)
  }

  var budget = Budget.for_index(@graph.node_count(), @graph.edge_count(), @labels.entry_count())
  removing.lose_edges(edit @labels, proof_only(old @graph), @graph, gone, edit budget)
}

// Chooses the hubs afresh, and drops any entries that additions or removals have made redundant. No
// answer changes.
pub fn Index.rebuild(edit self) uses nothing {
  claim identical(@graph, old @graph) and @labels.imply_no_entry()

  @labels = Labels.of(@graph)
}

// The hubs in a node's label that it reaches, in increasing order.
pub fn Index.hubs_reached_by(self, node: Int) -> [u32] fails UnknownNode {
  claim never panics
  claim terminates
  claim succeeds == @has_node(node)
  claim if succeeds {
    result == @labels.outgoing.labels[node] and is_increasing(result)
  }

  claim if succeeds {
    every hub in result { @leads(node, hub) }
  } by {
    walks.leads_back(@graph.predecessors.rows, @graph.successors.rows, hub, node)
  }

  @labels.outgoing.label(checked(node, @node_count()))
}

// The hubs in a node's label that reach it, in increasing order.
pub fn Index.hubs_reaching(self, node: Int) -> [u32] fails UnknownNode {
  claim never panics
  claim terminates
  claim succeeds == @has_node(node)
  claim if succeeds {
    result == @labels.incoming.labels[node] and is_increasing(result)
  }

  claim if succeeds {
    every hub in result { @leads(hub, node) }
  }

  @labels.incoming.label(checked(node, @node_count()))
}

fn checked_ends(from: Int, to: Int, node_count: Int) -> (Node, Node) {
  (checked(from, node_count), checked(to, node_count))
}

fn checked(node: Int, node_count: Int) -> Node {
  if not 0 <= node < node_count { fail UnknownNode { node, node_count } }
  Node(node)
}

// Those of the nodes that aren't among the others, in increasing order without repeats.
fn sorted_difference(nodes: [Node], others: [Node]) -> List<Node> {
  claim every node: Node {
    result.has(node) == (nodes.has(node) and not others.has(node))
  }

  claim is_increasing(result)

  Set.of(nodes).difference(Set.of(others)).keys().sorted()
}
