// Finds the nodes whose labels some cuts may have made wrong, which are often far fewer than those
// that lie upstream and downstream.
//
// Two connected nodes rely on the heaviest hub between them. A cut strands a hub if that may no
// longer get across it, and a pair can only be affected if both of its labels have such a hub.
import ./budget { Budget }
import ./coverage { hub_is_shared, is_accounted_for, is_complete }
import ./digraph { Digraph }
import ./direction { Direction }
import ./holders
import ./hub_table { HubTable }
import ./intersection { intersect, share_node }
import ./label_table { LabelTable }
import ./labels { Labels }
import ./links { Link, Node, turned_around }
import ./loss { Loss }
import ./node_set { NodeSet }
import ./walks { is_link, leads }

pub spec fn loss_of(labels: Labels, before: Digraph, graph: Digraph, cuts: [Link]) -> Loss {
  Loss { was: labels.ranked(before), now: labels.ranked(graph), cuts }
}

// Some cuts, in one direction. The links are those that remain, and the labels are still as they
// were.
pub data Damage {
  direction: Direction,
  hub_table: read HubTable,
  labels: read LabelTable,
  opposite: read LabelTable,
  cuts: List<Link>,
  loss: ProofOnly<Loss>,
}

pub spec fn Damage.is_valid(self) -> Bool {
  was = @loss.was
  @loss.is_valid()
    and @loss.now == @direction.ranked(@hub_table)
    and @cuts == @loss.cuts
    and was.allows_all(@labels.labels)
    and was.flipped().allows_all(@opposite.labels)
    and is_complete(@labels.labels, was.links, was.weights)
    and is_complete(@opposite.labels, was.back_links, was.weights)
}

internal fn Damage.downstream(
  labels: Labels,
  before: ProofOnly<Digraph>,
  graph: Digraph,
  take cuts: List<Link>,
) -> Damage {
  proved require labels.are_right(before) and loss_of(labels, before, graph, cuts).is_valid()
  claim result.is_valid() and result.loss == loss_of(labels, before, graph, cuts)

  Damage {
    direction: Direction.downstream(graph),
    hub_table: labels.hub_table,
    labels: labels.incoming,
    opposite: labels.outgoing,
    loss: proof_only(loss_of(labels, before, graph, cuts)),
    cuts,
  }
}

internal fn Damage.flipped(self) -> Damage {
  proved require @is_valid()
  claim result.is_valid() and @loss.mirrors(result.loss)

  cuts = turned_around(@cuts)
  proof @loss.mirrors_flipped(cuts)
  Damage {
    direction: @direction.flipped(),
    hub_table: @hub_table,
    labels: @opposite,
    opposite: @labels,
    loss: proof_only(@loss.flipped(cuts)),
    cuts,
  }
}

// Only a pair that goes from a node behind the cuts to one ahead of them is affected.
pub data Affected { behind: NodeSet, ahead: NodeSet }

// Returns none if the budget runs out.
internal fn Affected.of(down: Damage, up: Damage, edit budget: Budget) -> Affected? {
  proved require down.is_valid() and up.is_valid() and down.loss.mirrors(up.loss)
  claim if result is some(found) {
    down.loss.affects_only(found.behind.nodes, found.ahead.nodes)
      and up.loss.affects_only(found.ahead.nodes, found.behind.nodes)
  }

  hubs_behind = try down.stranded_hubs(edit budget)
  hubs_ahead = try up.stranded_hubs(edit budget)
  stranded = NodeSet.of(hubs_behind + hubs_ahead, down.direction.links.node_count())
  prove every hub: Node {
    stranded.nodes.has(hub) == (hubs_behind.has(hub) or hubs_ahead.has(hub))
  }

  behind = try up.affected_nodes(hubs_behind, stranded, edit budget)
  ahead = try down.affected_nodes(hubs_ahead, stranded, edit budget)
  prove down.loss.are_ahead(ahead.nodes, hubs_behind, hubs_ahead)
  prove up.loss.are_ahead(behind.nodes, hubs_ahead, hubs_behind)  // The same, going upstream.
  proof down.loss.spares_the_rest(up.loss, behind.nodes, ahead.nodes, hubs_behind, hubs_ahead)
  proof up.loss.spares_the_rest(down.loss, ahead.nodes, behind.nodes, hubs_ahead, hubs_behind)
  Affected { behind, ahead }
}

// Only this many of a node's links are tried as another way in. Missing one just makes more work.
const sources_tried = 16

// The hubs that got to the near end of a cut, and aren't known to get to its far end some other
// way.
simd fn Damage.stranded_hubs(self, edit budget: Budget) -> List<Node>? {
  proved require @is_valid()
  claim if result is some(hubs) { @loss.are_stranded(hubs) }

  var stranded = List<Node>()
  for at, cut in @cuts {
    invariant every done in @cuts[..at] { @loss.are_stranded_at(stranded, done) }

    if budget.is_spent() { return none }
    stranded += @stranded_at(cut, edit budget)
  }

  stranded
}

inline fn Damage.stranded_at(self, cut: Link, edit budget: Budget) -> List<Node> {
  proved require @is_valid()
  claim @loss.are_stranded_at(result, cut)

  (near_end, far_end) = cut
  proof @has_needed()

  // A source that's on a loop with the far end may have relied on the cut itself.
  sources = @direction.back_links.row(far_end)
    .first_items(sources_tried)
    .filter(source => not @led(far_end, source))
  prove every source in sources {
    is_link(@loss.now.links, source, far_end) and not leads(@loss.was.links, far_end, source)
  }

  label = @labels.label(near_end)
  budget.spend(visits: label.size * (1 + sources.size))
  label.filter(
    hub => @hub_table.weight(hub) > @hub_table.weight(far_end) and not @led_to_any(hub, sources)
  )
}

inline fn Damage.led_to_any(self, from: Node, nodes: [Node]) -> Bool {
  claim if @is_valid() {
    result == any node in nodes { leads(@loss.was.links, from, node) }
  }

  nodes.any(node => @led(from, node))
}

// Whether one node led to the other before the cuts.
pub inline fn Damage.led(self, from: Node, to: Node) -> Bool {
  claim if @is_valid() { result == leads(@loss.was.links, from, to) }

  proof if @is_valid() and from < @direction.links.rows.size and to < @direction.links.rows.size {
    @agrees_with_search(from, to)
  }

  intersect(@opposite.run(from), @labels.run(to))
}

proof fn Damage.agrees_with_search(self, from: Node, to: Node) {
  require @is_valid(), from < @direction.links.rows.size, to < @direction.links.rows.size
  claim share_node(@opposite.labels[from], @labels.labels[to]) == leads(@loss.was.links, from, to)

  was = @loss.was
  if leads(was.links, from, to) {
    hub_is_shared(
      @opposite.labels, @labels.labels, was.links, was.back_links, was.weights, from, to,
    )
  }

  prove every hub in @opposite.labels[from] {
    if @labels.labels[to].has(hub) { leads(was.links, from, to) }
  } by {
    walks.leads_back(was.back_links, was.links, hub, from)
    walks.leads_through(was.links, from, hub, to)
  }
}

proof fn Damage.has_needed(self) {
  require @is_valid()
  claim every hub: Node {
    every node: Node {
      if @loss.was.needs(hub, node) { @labels.labels[node].has(hub) }
    }
  } by {
    is_accounted_for(@labels.labels, @loss.was.links, @loss.was.weights, hub, node)
  }
}

// Searches on from the cuts, and from the hubs that are stranded beyond them, for as long as the
// labels have some stranded hub.
fn Damage.affected_nodes(
  self,
  hubs_beyond: [Node],
  stranded: NodeSet,
  edit budget: Budget,
) -> NodeSet? {
  proved require @is_valid()
  claim if result is some(found) {
    (every cut in @cuts { found.nodes.has(cut.1) })
      and (every hub in hubs_beyond { found.nodes.has(hub) })
      and every hub in stranded.nodes {
        @loss.was.has_followed(@direction.links.rows, found.nodes, hub)
      }
  }

  proof @has_needed()
  holders.search(
    @direction.links,
    @labels,
    @cuts.map(cut => cut.1) + hubs_beyond,
    stranded,
    edit budget,
  )
}
