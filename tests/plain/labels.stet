// Pruned landmark labeling. Each node has two labels: some hubs that it reaches, and some that
// reach it. Of all the nodes that lie between two nodes, the heaviest is in both their labels, so
// one leads to the other exactly when they share a hub.
//
// Hubs are spread through the graph heaviest first, and each stops wherever a heavier one already
// accounts for it.
import ./digraph { Digraph, Node }
import ./raising { drop_lighter, spread_further }
import ./ranking { Weight }
import ./spreading { entries_in, spread }
import /src/coverage {
  Label, accounts_for, crossing_completes, extends, extends_twice, hub_is_shared, is_complete,
  is_complete_but, is_sound, lacks_only_new_link, shortcut_needs_nothing, stays_outweighed,
  stays_sound,
}
import /src/walks {
  adds_link, is_increasing, is_link, leads, leads_back, leads_one_further, leads_through,
  leads_to_itself,
}

pub type Labels {
  // For each node, the hubs that it reaches.
  pub readonly outgoing: List<Label>,
  // For each node, the hubs that reach it.
  pub readonly incoming: List<Label>,
  pub readonly entry_count: Size,
  // How many entries there were when the labels were built, with two for each node added since.
  built_count: Size,
  weights: List<Weight>,
  // How many links of each kind each node has gained, for `earned_weight`.
  successor_gains: List<Int>,
  predecessor_gains: List<Int>,
  // Scratch space with a flag for each node. They're all false between calls.
  is_marked: List<Bool>,
}

// Every entry is true of the graph, and is counted. Some that it needs may be missing.
pub spec fn Labels.fit(self, graph: Digraph) -> Bool {
  @weights.size == graph.successors.size
    and @is_marked.size == graph.successors.size
    and not @is_marked.has(true)
    and is_sound(@incoming, graph.successors)
    and is_sound(@outgoing, graph.predecessors)
    and @entry_count == entries_in(@incoming) + entries_in(@outgoing)
}

// They're right, and within their limit.
pub spec fn Labels.describe(self, graph: Digraph) -> Bool {
  @are_right(graph) and @entry_count <= 2 * @built_count
}

// No entry is missing either.
pub spec fn Labels.are_right(self, graph: Digraph) -> Bool {
  @fit(graph)
    and is_complete(@incoming, graph.successors, @weights)
    and is_complete(@outgoing, graph.predecessors, @weights)
}

// They would be right, but for one edge that they haven't crossed.
pub spec fn Labels.describe_but(self, graph: Digraph, from: Node, to: Node) -> Bool {
  @fit(graph)
    and is_complete_but(@incoming, graph.successors, @weights, from, to)
    and is_complete_but(@outgoing, graph.predecessors, @weights, to, from)
}

// Both directions have only gained entries, and have followed each of those through.
spec fn Labels.extend(self, before: Labels, graph: Digraph) -> Bool {
  @weights == before.weights
    and extends(before.incoming, @incoming, graph.successors, @weights)
    and extends(before.outgoing, @outgoing, graph.predecessors, @weights)
}

pub fn Labels.of(graph: Digraph) -> Labels {
  claim result.describe(graph)

  node_count = graph.node_count()
  var labels = Labels {
    outgoing: List.filled(node_count, Label()),
    incoming: List.filled(node_count, Label()),
    entry_count: 0,
    built_count: 0,
    weights: ranking.weights(graph),
    successor_gains: List.filled(node_count, 0),
    predecessor_gains: List.filled(node_count, 0),
    is_marked: List.filled(node_count, false),
  }

  hubs = labels.heaviest_first(List.filled_by(node_count, node => Node(node)))
  spec empty = labels
  for at, hub in hubs {
    invariant labels.fit(graph) and labels.extend(empty, graph)
    invariant every done in hubs[..at] {
      accounts_for(labels.incoming, graph.successors, labels.weights, done, done)
        and accounts_for(labels.outgoing, graph.predecessors, labels.weights, done, done)
    }

    labels.spread_downstream(graph, hub, hub)
    labels.spread_upstream(graph, hub, hub)
  }

  labels.built_count = labels.entry_count
  labels
}

// Catches up with a node that has just been added to the graph.
pub fn Labels.add_node(edit self, before: ProofOnly<Digraph>, graph: ProofOnly<Digraph>) {
  proved require @describe(before)
  proved require graph.successors == before.successors + [List<Node>()]
  proved require graph.predecessors == before.predecessors + [List<Node>()]
  claim @describe(graph)

  proof stays_sound(@incoming, before.successors, graph.successors)
  proof stays_sound(@outgoing, before.predecessors, graph.predecessors)
  proof leads_to_itself(graph.successors, @weights.size)
  proof leads_to_itself(graph.predecessors, @weights.size)
  node = Node(@weights.size)
  @outgoing.push([node])
  @incoming.push([node])
  @entry_count += 2
  @built_count += 2
  @weights.push(ranking.lone_weight(node))
  @successor_gains.push(0)
  @predecessor_gains.push(0)
  @is_marked.push(false)
  proof stays_outweighed(before.successors, old @weights, graph.successors, @weights)
  proof stays_outweighed(before.predecessors, old @weights, graph.predecessors, @weights)
}

// Before an edge that creates reachability, one of its ends gets the weight that it has earned, if
// that's more than its own, and than that of each hub that the edge would connect it to.
pub fn Labels.reweigh_ends(edit self, graph: Digraph, from: Node, to: Node) {
  proved require @are_right(graph) and from < @weights.size and to < @weights.size
  claim @are_right(graph)

  (links, back_links) = (graph.successors[..], graph.predecessors[..])
  (behind, ahead, usual) = (@incoming[from].size, @outgoing[to].size, @entry_count / links.size)
  from_weight = ranking.earned_weight(edit @successor_gains, links, back_links, from)
    else ranking.bridge_weight(from, behind, ahead, usual)
  to_weight = ranking.earned_weight(edit @predecessor_gains, back_links, links, to)
    else ranking.bridge_weight(to, behind, ahead, usual)
  if from_weight is some(weight)
      and weight > @weights[from]
      and @outgoing[to].all(hub => weight > @weights[hub] or @share_hub(from, hub)) {
    @raise(graph, from, weight)
  } else if to_weight is some(weight)
      and weight > @weights[to]
      and @incoming[from].all(hub => weight > @weights[hub] or @share_hub(hub, to)) {
    @raise(graph, to, weight)
  }
}

fn Labels.raise(edit self, graph: Digraph, hub: Node, weight: Weight) {
  proved require @are_right(graph) and hub < @weights.size and weight > @weights[hub]
  claim @are_right(graph)

  (links, back_links) = (graph.successors[..], graph.predecessors[..])
  was: ProofOnly<List<Weight>> = proof_only(@weights)
  @weights[hub] = weight
  @entry_count -= drop_lighter(edit @incoming, links, was, @weights, hub)
  @entry_count -= drop_lighter(edit @outgoing, back_links, was, @weights, hub)

  ahead = @outgoing[hub]
  prove every other in ahead { leads(links, hub, other) } by {
    leads_back(back_links, links, other, hub)
  }

  @entry_count += spread_further(edit @incoming, links, @weights, hub, ahead, edit @is_marked)

  // The same, going upstream.
  behind = @incoming[hub]

  // The hub leads upstream to each of those.
  prove every other in behind { leads(back_links, hub, other) } by {
    leads_back(links, back_links, other, hub)
  }

  @entry_count += spread_further(edit @outgoing, back_links, @weights, hub, behind, edit @is_marked)
}

// Catches up with an edge that has just been added to the graph. Only the hubs that had got as far
// as one of its ends can cross it, so their searches are resumed from the other.
pub fn Labels.cross_edge(edit self, graph: Digraph, from: Node, to: Node) {
  proved require @describe_but(graph, from, to) and is_link(graph.successors, from, to)
  claim @describe(graph)

  // Reweighing may have taken them past their limit.
  if @entry_count > 2 * @built_count {
    self = Labels.of(graph)
    return
  }

  behind = copy @incoming[from]
  ahead = copy @outgoing[to]
  prove every hub in behind { leads(graph.successors, hub, to) } by {
    leads_one_further(graph.successors, hub, from, to)
  }

  // The same, going upstream.
  prove every hub in ahead { leads(graph.predecessors, hub, from) }

  hubs = @heaviest_first(behind + ahead)
  for at, hub in hubs {
    invariant @fit(graph) and @extend(old self, graph) and @entry_count <= 2 * @built_count
    invariant every done in hubs[..at] {
      (if behind.has(done) {
        accounts_for(@incoming, graph.successors, @weights, done, to)
      })
        and if ahead.has(done) {
          accounts_for(@outgoing, graph.predecessors, @weights, done, from)
        }
    }

    spec earlier = self
    if behind.has(hub) { @spread_downstream(graph, hub, to) }
    if ahead.has(hub) { @spread_upstream(graph, hub, from) }
    proof extends_twice(old @incoming, earlier.incoming, @incoming, graph.successors, @weights)
    proof extends_twice(old @outgoing, earlier.outgoing, @outgoing, graph.predecessors, @weights)

    // The weights were chosen for an older graph, and may have missed what's now a bottleneck. Then
    // one edge could take an entry for every pair that it connects, so this can't wait for the end.
    if @entry_count > 2 * @built_count {
      self = Labels.of(graph)
      return
    }
  }

  proof crossing_completes(old @incoming, @incoming, graph.successors, @weights, from, to)
  proof crossing_completes(old @outgoing, @outgoing, graph.predecessors, @weights, to, from)
}

pub fn Labels.share_hub(self, from: Node, to: Node) -> Bool {
  claim if is_increasing(@outgoing[from]) and is_increasing(@incoming[to]) {
    result == any hub in @outgoing[from] { @incoming[to].has(hub) }
  }

  intersect(@outgoing[from], @incoming[to])
}

fn intersect(left: [Node], right: [Node]) -> Bool {
  spec is_ordered = is_increasing(left) and is_increasing(right)

  claim if is_ordered {
    result == any hub in left { right.has(hub) }
  }

  var i = 0, j = 0
  while i < left.size and j < right.size {
    // No match has been passed.
    invariant every x in 0..left.size {
      every y in 0..right.size {
        if is_ordered and left[x] == right[y] { x >= i and y >= j }
      }
    }

    (a, b) = (left[i], right[j])
    if a == b { return true }

    // Which list is behind is hard to predict, so this avoids a branch.
    i += Int(a < b)
    j += Int(b < a)
  }

  false
}

fn Labels.heaviest_first(self, take nodes: List<Node>) -> List<Node> {
  claim every node: Node { result.has(node) == (old nodes).has(node) }

  nodes.sort_by_int(node => -@weights[node])
  nodes
}

// Records that hub reaches start, and so everything downstream of it.
fn Labels.spread_downstream(edit self, graph: Digraph, hub: Node, start: Node) {
  proved require @fit(graph) and hub < @weights.size and start < @weights.size
  proved require leads(graph.successors, hub, start)
  claim @fit(graph) and extends(old @incoming, @incoming, graph.successors, @weights)
  claim accounts_for(@incoming, graph.successors, @weights, hub, start)

  ahead = @outgoing[hub]
  prove every other in ahead { leads(graph.successors, hub, other) } by {
    leads_back(graph.predecessors, graph.successors, other, hub)
  }

  @entry_count += spread(
    edit @incoming,
    graph.successors,
    @weights,
    hub,
    start,
    ahead,
    edit @is_marked,
  )
}

// Records that start, and so everything upstream of it, reaches hub.
fn Labels.spread_upstream(edit self, graph: Digraph, hub: Node, start: Node) {
  proved require @fit(graph) and hub < @weights.size and start < @weights.size
  proved require leads(graph.predecessors, hub, start)
  claim @fit(graph) and extends(old @outgoing, @outgoing, graph.predecessors, @weights)
  claim accounts_for(@outgoing, graph.predecessors, @weights, hub, start)

  ahead = @incoming[hub]
  prove every other in ahead { leads(graph.predecessors, hub, other) } by {
    leads_back(graph.successors, graph.predecessors, other, hub)
  }

  @entry_count += spread(
    edit @outgoing,
    graph.predecessors,
    @weights,
    hub,
    start,
    ahead,
    edit @is_marked,
  )
}

// Two nodes share a hub exactly when one leads to the other.
pub proof fn Labels.agree_with_search(self, graph: Digraph, from: Node, to: Node) {
  require @describe(graph), from < graph.successors.size, to < graph.successors.size
  claim (any hub in @outgoing[from] { @incoming[to].has(hub) }) == leads(graph.successors, from, to)

  (links, back_links) = (graph.successors, graph.predecessors)
  prove every hub in @outgoing[from] {
    if @incoming[to].has(hub) { leads(links, from, to) }
  } by {
    leads_back(back_links, links, hub, from)
    leads_through(links, from, hub, to)
  }

  if leads(links, from, to) {
    hub_is_shared(@outgoing, @incoming, links, back_links, @weights, from, to)
  }
}

// A new edge is all that the labels lack, and if it's only a shortcut they lack nothing.
pub proof fn Labels.lack_only_edge(self, before: Digraph, graph: Digraph, from: Node, to: Node) {
  require @are_right(before), from < before.successors.size, to < before.successors.size
  require adds_link(before.successors, graph.successors, from, to)
  require adds_link(before.predecessors, graph.predecessors, to, from)
  claim @describe_but(graph, from, to)
  claim if leads(before.successors, from, to) { @are_right(graph) }

  stays_sound(@incoming, before.successors, graph.successors)
  stays_sound(@outgoing, before.predecessors, graph.predecessors)
  lacks_only_new_link(@incoming, before.successors, graph.successors, @weights, from, to)
  lacks_only_new_link(@outgoing, before.predecessors, graph.predecessors, @weights, to, from)
  if leads(before.successors, from, to) {
    leads_back(before.successors, before.predecessors, from, to)
    shortcut_needs_nothing(@incoming, before.successors, graph.successors, @weights, from, to)
    shortcut_needs_nothing(@outgoing, before.predecessors, graph.predecessors, @weights, to, from)
  }
}
