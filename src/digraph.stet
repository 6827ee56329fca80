// A directed graph that can be followed both ways. Its nodes are numbered from 0.
import parallel
import ./links { Link, Links, Node, max_nodes, turned_around }
import ./walks { adds_link, are_opposite, holds_exactly, is_link, removes_links }

pub type Digraph { pub readonly successors: Links, pub readonly predecessors: Links }
  claim are_opposite(@successors.rows, @predecessors.rows)

// Keeps one copy of each edge. The order of the edges makes no difference to the result.
internal fn Digraph.of(node_count: Size, edges: [(Int, Int)]) -> Digraph {
  proved require node_count <= max_nodes
  proved require every edge in edges { 0 <= edge.0 < node_count and 0 <= edge.1 < node_count }
  claim result.successors.rows.size == node_count and holds_exactly(result.successors.rows, edges)

  (successors, predecessors) = parallel.both_complete(
    () => Links.of(node_count, edges, edge => edge),
    () => Links.of(node_count, edges, ((from, to)) => (to, from)),
  )

  Digraph { successors, predecessors }
}

pub fn Digraph.node_count(self) -> Size { @successors.node_count() }

pub fn Digraph.edge_count(self) -> Size { @successors.count }

internal fn Digraph.add_node(edit self) {
  proved require @successors.rows.size < max_nodes
  claim @successors.rows == old @successors.rows + [List<Node>()]
  claim @predecessors.rows == old @predecessors.rows + [List<Node>()]

  @successors.add_node()
  @predecessors.add_node()
}

// It has the edges that it had before, and this one.
pub spec fn Digraph.adds_edge(self, before: Digraph, from: Node, to: Node) -> Bool {
  from < before.successors.rows.size
    and to < before.successors.rows.size
    and adds_link(before.successors.rows, @successors.rows, from, to)
    and adds_link(before.predecessors.rows, @predecessors.rows, to, from)
}

// Does nothing if the edge is there already.
internal fn Digraph.add_edge(edit self, from: Node, to: Node) {
  proved require from < @successors.rows.size and to < @successors.rows.size
  claim @adds_edge(old self, from, to)

  // If the edge brings new hubs, they go along these next.
  @successors.prefetch_row(to)
  @predecessors.prefetch_row(from)

  if @has_edge(from, to) { return }
  @successors.push(from, to)
  @predecessors.push(to, from)
}

// It had all of these edges before, and now has just the others.
pub spec fn Digraph.removes_edges(self, before: Digraph, gone: [Link]) -> Bool {
  removes_links(before.successors.rows, @successors.rows, gone)
    and every edge in gone { is_link(before.successors.rows, edge.0, edge.1) }
}

// Returns those of the edges that it had, without repeats.
pub fn Digraph.remove_edges(edit self, edges: [Link]) -> List<Link> {
  claim removes_links(old @successors.rows, @successors.rows, edges)
  claim @removes_edges(old self, result) and every edge in result { edges.has(edge) }

  var gone = edges.filter(((from, to)) => @has_edge(from, to))
  spec present = gone
  prove every edge: Link {
    present.has(edge) == (edges.has(edge) and is_link(@successors.rows, edge.0, edge.1))
  }

  gone.sort_by_int(edge => edge.1)
  prove every edge: Link { gone.has(edge) == present.has(edge) }
  @predecessors.remove(turned_around(gone))
  gone.sort_by_int(edge => edge.0)
  prove every edge: Link { gone.has(edge) == present.has(edge) }
  gone.dedup()
  prove every edge: Link { gone.has(edge) == present.has(edge) }
  @successors.remove(gone)
  prove every a in 0..@successors.rows.size {
    every b in 0..@successors.rows.size {
      is_link(@successors.rows, a, b) == is_link(@predecessors.rows, b, a)
    }
  } by {
    (from, to) = (Node(a), Node(b))
    stays = is_link(old @successors.rows, from, to) and not present.has((from, to))
    prove is_link(@successors.rows, from, to) == stays
    prove is_link(@predecessors.rows, to, from) == stays
  }

  gone
}

// The edges into and out of a node. One to itself is listed twice.
pub fn Digraph.edges_at(self, node: Node) -> List<Link> {
  claim every a: Node {
    every b: Node {
      result.has((a, b)) == (is_link(@successors.rows, a, b) and (a == node or b == node))
    }
  }

  turned_around(@predecessors.all_from([node])) + @successors.all_from([node])
}

// This looks in the shorter row, so that adding a million edges to one node stays quick.
pub fn Digraph.has_edge(self, from: Node, to: Node) -> Bool {
  claim result == is_link(@successors.rows, from, to)

  targets = @successors.row(from)
  sources = @predecessors.row(to)
  if targets.size <= sources.size { targets.has(to) } else { sources.has(from) }
}
