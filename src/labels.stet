// Pruned landmark labeling. Each node has two labels: some hubs that it reaches, and some that
// reach it. Of all the nodes that lie between two nodes, the heaviest is in both their labels, so
// one leads to the other exactly when they share a hub.
//
// Hubs are spread through the graph heaviest first, and each stops wherever a heavier one already
// accounts for it.
import ./digraph { Digraph, Node, is_link, max_nodes }
import ./ranking { Weight }
import ./spreading {
  Label, accounts_for, entries_in, extends, is_increasing, is_sound, spread, stays_sound,
}
import ./walks { is_part_of, leads, leads_back, leads_one_further, leads_through, leads_to_itself }

pub type Labels {
  // For each node, the hubs that it reaches.
  pub readonly outgoing: List<Label>,
  // For each node, the hubs that reach it.
  pub readonly incoming: List<Label>,
  pub readonly entry_count: Size,
  // How many entries there were when the labels were built, with two for each node added since.
  built_count: Size,
  weights: List<Weight>,
  // Scratch space with a flag for each node. They're all false between calls.
  is_marked: List<Bool>,
}

// Every entry is true of the graph, and is counted. Some that it needs may be missing.
pub spec fn Labels.fit(self, graph: Digraph) -> Bool {
  @weights.size == graph.successors.size
    and @is_marked.size == graph.successors.size
    and not @is_marked.has(true)
    and is_sound(@incoming, graph.successors)
    and is_sound(@outgoing, graph.predecessors)
    and @entry_count == entries_in(@incoming) + entries_in(@outgoing)
}

pub fn Labels.of(graph: Digraph) -> Labels {
  claim result.fit(graph)

  node_count = graph.node_count()
  var labels = Labels {
    outgoing: List.filled(node_count, Label()),
    incoming: List.filled(node_count, Label()),
    entry_count: 0,
    built_count: 0,
    weights: ranking.weights(graph),
    is_marked: List.filled(node_count, false),
  }

  hubs = labels.heaviest_first(List.filled_by(node_count, node => Node(node)))
  for hub in hubs {
    invariant labels.fit(graph)

    proof leads_to_itself(graph.successors, hub)
    proof leads_to_itself(graph.predecessors, hub)
    labels.spread_downstream(graph, hub, hub)
    labels.spread_upstream(graph, hub, hub)
  }

  labels.built_count = labels.entry_count
  labels
}

// Catches up with a node that has just been added to the graph.
pub fn Labels.add_node(edit self, before: ProofOnly<Digraph>, graph: ProofOnly<Digraph>) {
  proved require @fit(before)
  proved require graph.successors == before.successors + [List<Node>()]
  proved require graph.predecessors == before.predecessors + [List<Node>()]
  claim @fit(graph)

  proof stays_sound(@incoming, before.successors, graph.successors)
  proof stays_sound(@outgoing, before.predecessors, graph.predecessors)
  proof leads_to_itself(graph.successors, @weights.size)
  proof leads_to_itself(graph.predecessors, @weights.size)
  node = Node(@weights.size)
  @outgoing.push([node])
  @incoming.push([node])
  @entry_count += 2
  @built_count += 2
  @weights.push(ranking.lone_weight(node))
  @is_marked.push(false)
}

// Catches up with an edge that has just been added to the graph. Only the hubs that had got as far
// as one of its ends can cross it, so their searches are resumed from the other.
pub fn Labels.cross_edge(edit self, graph: Digraph, from: Node, to: Node) {
  proved require @fit(graph) and is_link(graph.successors, from, to)
  claim @fit(graph)

  behind = copy @incoming[from]
  ahead = copy @outgoing[to]
  prove every hub in behind { leads(graph.successors, hub, to) } by {
    leads_one_further(graph.successors, hub, from, to)
  }

  prove every hub in ahead { leads(graph.predecessors, hub, from) } by {
    leads_one_further(graph.predecessors, hub, to, from)
  }

  hubs = @heaviest_first(behind + ahead)
  for hub in hubs {
    invariant @fit(graph)

    if behind.has(hub) { @spread_downstream(graph, hub, to) }
    if ahead.has(hub) { @spread_upstream(graph, hub, from) }

    // The weights were chosen for an older graph, and may have missed what's now a bottleneck. Then
    // one edge could take an entry for every pair that it connects, so this can't wait for the end.
    if @entry_count > 2 * @built_count {
      self = Labels.of(graph)
      return
    }
  }
}

pub fn Labels.share_hub(self, from: Node, to: Node) -> Bool {
  proved require from < @outgoing.size and to < @incoming.size
  proved require is_increasing(@outgoing[from]) and is_increasing(@incoming[to])
  claim result == any hub in @outgoing[from] { @incoming[to].has(hub) }

  intersect(@outgoing[from], @incoming[to])
}

fn intersect(left: [Node], right: [Node]) -> Bool {
  proved require is_increasing(left) and is_increasing(right)
  claim result == any hub in left { right.has(hub) }

  var i = 0, j = 0
  while i < left.size and j < right.size {
    invariant every x in 0..left.size {
      every y in 0..right.size {
        if left[x] == right[y] { x >= i and y >= j }
      }
    }

    (a, b) = (left[i], right[j])
    if a == b { return true }

    // Which list is behind is hard to predict, so this avoids a branch.
    i += Int(a < b)
    j += Int(b < a)
  }

  false
}

fn Labels.heaviest_first(self, take nodes: List<Node>) -> List<Node> {
  claim every node: Node { result.has(node) == (old nodes).has(node) }

  nodes.sort_by_int(node => -@weights[node])
  nodes
}

// Records that hub reaches start, and so everything downstream of it.
fn Labels.spread_downstream(edit self, graph: Digraph, hub: Node, start: Node) {
  proved require @fit(graph) and hub < @weights.size and start < @weights.size
  proved require leads(graph.successors, hub, start)
  claim @fit(graph) and extends(old @incoming, @incoming, graph.successors, @weights)
  claim accounts_for(@incoming, graph.successors, @weights, hub, start)

  ahead = @outgoing[hub]
  prove every other in ahead { leads(graph.successors, hub, other) } by {
    leads_back(graph.predecessors, graph.successors, other, hub)
  }

  @entry_count += spread(
    edit @incoming,
    graph.successors,
    @weights,
    hub,
    start,
    ahead,
    edit @is_marked,
  )
}

// Records that start, and so everything upstream of it, reaches hub.
fn Labels.spread_upstream(edit self, graph: Digraph, hub: Node, start: Node) {
  proved require @fit(graph) and hub < @weights.size and start < @weights.size
  proved require leads(graph.predecessors, hub, start)
  claim @fit(graph) and extends(old @outgoing, @outgoing, graph.predecessors, @weights)
  claim accounts_for(@outgoing, graph.predecessors, @weights, hub, start)

  ahead = @incoming[hub]
  prove every other in ahead { leads(graph.predecessors, hub, other) } by {
    leads_back(graph.successors, graph.predecessors, other, hub)
  }

  @entry_count += spread(
    edit @outgoing,
    graph.predecessors,
    @weights,
    hub,
    start,
    ahead,
    edit @is_marked,
  )
}

// The labels still fit a graph that has gained edges.
pub proof fn Labels.still_fit(self, graph: Digraph, more: Digraph) {
  require @fit(graph), more.successors.size == graph.successors.size
  require is_part_of(graph.successors, more.successors)
  require is_part_of(graph.predecessors, more.predecessors)
  claim @fit(more)

  stays_sound(@incoming, graph.successors, more.successors)
  stays_sound(@outgoing, graph.predecessors, more.predecessors)
}
