// Finds the nodes whose labels some cuts may have made wrong, which are often far fewer than those
// that lie upstream and downstream.
//
// Two connected nodes rely on the heaviest hub between them. A cut strands a hub if that may no
// longer get across it, and a pair can only be affected if both of its labels have such a hub.
import ./budget { Budget }
import ./holders
import ./intersection { intersect }
import ./label_table { LabelTable }
import ./links { Link, Links, Node }
import ./node_set { NodeSet }
import ./ranking { Weights }

// One direction. The links are those that remain, and the labels are still as they were.
pub data Side {
  links: read Links,
  back_links: read Links,
  labels: read LabelTable,
  opposite: read LabelTable,
  weights: read Weights,
  cuts: [Link],
}

// Only a pair that goes from a node behind the cuts to one ahead of them is affected.
pub data Affected { behind: NodeSet, ahead: NodeSet }

// Returns none if the budget runs out.
internal fn Affected.of(down: Side, up: Side, edit budget: Budget) -> Affected? {
  hubs_behind = try down.stranded_hubs(edit budget)
  hubs_ahead = try up.stranded_hubs(edit budget)
  stranded = NodeSet.of(hubs_behind + hubs_ahead, down.links.node_count())
  Affected {
    behind: try up.affected_nodes(hubs_behind, stranded, edit budget),
    ahead: try down.affected_nodes(hubs_ahead, stranded, edit budget),
  }
}

// Only this many of a node's links are tried as another way in. Missing one just makes more work.
const sources_tried = 16

// The hubs that got to the near end of a cut, and aren't known to get to its far end some other
// way.
simd fn Side.stranded_hubs(self, edit budget: Budget) -> List<Node>? {
  var stranded = List<Node>()
  for (near_end, far_end) in @cuts {
    if budget.is_spent() { return none }

    // A source that's on a loop with the far end may have relied on the cut itself.
    sources = @back_links.row(far_end)
      .first_items(sources_tried)
      .filter(source => not @led(far_end, source))
    label = @labels.label(near_end)
    budget.spend(visits: label.size * (1 + sources.size))
    stranded += label.filter(hub => {
      @weights.at(hub) > @weights.at(far_end) and not sources.any(source => @led(hub, source))
    })
  }

  stranded
}

// Whether one node led to the other before the cuts.
inline fn Side.led(self, from: Node, to: Node) -> Bool {
  intersect(@opposite.run(from), @labels.run(to))
}

// Searches on from the cuts, and from the hubs that are stranded beyond them, for as long as the
// labels have some stranded hub.
fn Side.affected_nodes(
  self,
  hubs_beyond: [Node],
  stranded: NodeSet,
  edit budget: Budget,
) -> NodeSet? {
  holders.search(@links, @labels, @cuts.map(cut => cut.1) + hubs_beyond, stranded, edit budget)
}
