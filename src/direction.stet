// The graph, followed in one direction. Nearly every job is written once for a direction, and is
// done both downstream and upstream.
import ./digraph { Digraph }
import ./hub_table { HubTable }
import ./links { Links }
import ./ranked { Ranked }

// Downstream, the links are the successors, and a node's label has hubs that reach it. Upstream,
// every edge is reversed. The "opposite" labels are those of the other direction.
pub data Direction { links: read Links, back_links: read Links, is_downstream: Bool }

pub inline fn Direction.downstream(graph: Digraph) -> Direction {
  Direction { links: graph.successors, back_links: graph.predecessors, is_downstream: true }
}

// The same as plain lists, with the weights, for claims.
pub spec fn Direction.ranked(self, hub_table: HubTable) -> Ranked {
  Ranked { links: @links.rows, back_links: @back_links.rows, weights: hub_table.weights.all }
}

pub inline fn Direction.flipped(self) -> Direction {
  Direction { links: @back_links, back_links: @links, is_downstream: not @is_downstream }
}
