// Pruned landmark labeling. Each node has two labels: some hubs that it reaches, and some that
// reach it. Of all the nodes that lie between two nodes, the heaviest is in both their labels, so
// one leads to the other exactly when they share a hub.
//
// Hubs are spread through the graph heaviest first, and each stops wherever a heavier one already
// accounts for it.
import ./digraph { Digraph }
import ./links { Links, Node }
import ./ranking { Weights }

// Hubs, in increasing order of their node numbers.
type Label = List<Node>

pub type Labels {
  // For each node, the hubs that it reaches.
  pub readonly outgoing: List<Label>,
  // For each node, the hubs that reach it.
  pub readonly incoming: List<Label>,
  pub readonly entry_count: Size,
  // How many entries there were when the labels were built, with two for each node added since.
  built_count: Size,
  weights: Weights,
  // Scratch space with a flag for each node. They're all false between calls.
  is_marked: List<Bool>,
}

// Each node has two labels, and their entries are counted.
pub spec fn Labels.fit(self, graph: Digraph) -> Bool {
  @outgoing.size == graph.node_count()
    and @incoming.size == graph.node_count()
    and @entry_count == (@outgoing + @incoming).sum(label => label.size)
}

pub fn Labels.of(graph: Digraph) -> Labels {
  node_count = graph.node_count()
  var labels = Labels {
    outgoing: List.filled(node_count, Label()),
    incoming: List.filled(node_count, Label()),
    entry_count: 0,
    built_count: 0,
    weights: Weights.of(graph),
    is_marked: List.filled(node_count, false),
  }

  for hub in labels.heaviest_first(List.filled_by(node_count, node => Node(node))) {
    labels.spread_downstream(graph, hub, hub)
    labels.spread_upstream(graph, hub, hub)
  }

  labels.built_count = labels.entry_count
  labels
}

// Catches up with a node that has just been added to the graph.
pub fn Labels.add_node(edit self) {
  node = Node(@outgoing.size)
  @outgoing.push([node])
  @incoming.push([node])
  @entry_count += 2
  @built_count += 2
  @weights.add_node()
  @is_marked.push(false)
}

// Catches up with an edge that has just been added to the graph. Only the hubs that had got as far
// as one of its ends can cross it, so their searches are resumed from the other.
pub fn Labels.cross_edge(edit self, graph: Digraph, from: Node, to: Node) {
  behind = copy @incoming[from]
  ahead = copy @outgoing[to]
  for hub in @heaviest_first(behind + ahead) {
    if behind.has(hub) { @spread_downstream(graph, hub, to) }
    if ahead.has(hub) { @spread_upstream(graph, hub, from) }

    // The weights were chosen for an older graph, and may have missed what's now a bottleneck. Then
    // one edge could take an entry for every pair that it connects, so this can't wait for the end.
    if @entry_count > 2 * @built_count {
      self = Labels.of(graph)
      return
    }
  }
}

pub fn Labels.share_hub(self, from: Node, to: Node) -> Bool {
  left = @outgoing[from]
  right = @incoming[to]
  var i = 0, j = 0
  while i < left.size and j < right.size {
    (a, b) = (left[i], right[j])
    if a == b { return true }

    // Which list is behind is hard to predict, so this avoids a branch.
    i += Int(a < b)
    j += Int(b < a)
  }

  false
}

fn Labels.heaviest_first(self, take nodes: List<Node>) -> List<Node> {
  nodes.sort_by_int(node => -@weights.at(node))
  nodes
}

// Records that hub reaches start, and so everything downstream of it.
fn Labels.spread_downstream(edit self, graph: Digraph, hub: Node, start: Node) {
  @entry_count += spread(
    edit @incoming,
    graph.successors,
    @weights,
    hub,
    start,
    @outgoing[hub],
    edit @is_marked,
  )
}

// Records that start, and so everything upstream of it, reaches hub.
fn Labels.spread_upstream(edit self, graph: Digraph, hub: Node, start: Node) {
  @entry_count += spread(
    edit @outgoing,
    graph.predecessors,
    @weights,
    hub,
    start,
    @incoming[hub],
    edit @is_marked,
  )
}

// Records that hub leads to start, and so to everything beyond it, wherever a heavier hub doesn't
// already account for that. `ahead` has some hubs that this one leads to. Returns how many entries
// it added.
fn spread(
  edit labels: [Label],
  links: Links,
  weights: Weights,
  hub: Node,
  start: Node,
  ahead: [Node],
  edit is_marked: [Bool],
) -> Size {
  // Mark the hubs that make this one needless in a label: any heavier one ahead of it, and itself.
  for other in ahead { is_marked[other] = weights.at(other) > weights.at(hub) }
  is_marked[hub] = true

  var pending: List<Node> = [start], added: Size = 0
  while pending.pop() is some(node) {
    edit label = labels[node]
    if label.any(other => is_marked[other]) { continue }
    label.insert(label.partition_point(other => other < hub), hub)
    added += 1
    pending.extend(links.row(node))
  }

  for other in ahead { is_marked[other] = false }
  is_marked[hub] = false
  added
}
