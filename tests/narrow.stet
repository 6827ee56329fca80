// Draws graphs that are known to have short labels, whatever their size. Each is made of copies of
// a small random piece, and falls apart if a few nodes are taken out. With those as its first hubs,
// a label needs a few entries for each time that the graph can be halved, and no more.
import random
import ../bench/workloads { Graph }

// Each copy is joined to the next, as the runs of a daily pipeline are, or to one small core, as
// the teams of a warehouse are to its shared tables.
pub type Layout = series | around_core

// A seed gives the same pieces at any size. The graph has about `node_count` nodes.
pub fn Layout.graph(self, seed: Int, node_count: Int) -> Graph {
  var rng = random.new(seed)
  match self {
    :series => series(node_count, edit rng)
    :around_core => around_core(node_count, edit rng)
  }
}

fn series(node_count: Int, edit rng: random.Rng) -> Graph {
  day = piece(edit rng)
  size = day.node_count
  carried = List.filled_by(rng.between(1, 3), _ => {
    node = rng.below(size)
    (node, if rng.chance(0.5) { node } else { rng.below(size) })
  })

  var graph = Graph { node_count: 0, edges: [] }
  var previous = append(edit graph, day)
  while graph.node_count < node_count {
    first = append(edit graph, day)
    for (from, to) in carried { graph.edges.push((previous + from, first + to)) }
    previous = first
  }

  graph
}

fn around_core(node_count: Int, edit rng: random.Rng) -> Graph {
  var graph = core(edit rng)
  last = graph.node_count - 1
  (feeder, reader) = (piece(edit rng), piece(edit rng))
  (outlet, inlet) = (rng.below(feeder.node_count), rng.below(reader.node_count))
  feeder_share = [0.0, 0.5, 0.5, 1.0][rng.below(4)]
  while graph.node_count < node_count {
    if rng.chance(feeder_share) {
      first = append(edit graph, feeder)
      graph.edges.push((first + outlet, 0))
    } else {
      first = append(edit graph, reader)
      graph.edges.push((last, first + inlet))
    }
  }

  graph
}

// Up to 30 steps from the first node to the last. A step may have a loop, or edges to the side.
fn core(edit rng: random.Rng) -> Graph {
  step_count = if rng.chance(0.2) { 0 } else { rng.between(1, 30) }
  (loop_share, side_share) = (some_share(edit rng), some_share(edit rng))
  var edges = List<(Int, Int)>()
  for step in 0..step_count {
    node = 3 * step
    edges.push((node, node + 3))
    if rng.chance(loop_share) { edges.push((node + 3, node + 3 * rng.below(2))) }
    if rng.chance(side_share) { edges += [(node + 1, node), (node, node + 2)] }
  }

  Graph { node_count: 3 * step_count + 1, edges }
}

// Up to 20 nodes, in a chain, a star or a random tree, with a few more edges that go anywhere.
fn piece(edit rng: random.Rng) -> Graph {
  node_count = if rng.chance(0.2) { 1 } else { rng.between(2, 20) }
  (form, backward_share) = (rng.below(3), some_share(edit rng))
  var edges = List<(Int, Int)>()
  for node in 1..node_count {
    parent = [node - 1, 0, rng.below(node)][form]
    edges.push(if rng.chance(backward_share) { (node, parent) } else { (parent, node) })
  }

  for _ in 0..rng.below(4) { edges.push((rng.below(node_count), rng.below(node_count))) }
  Graph { node_count, edges }
}

fn some_share(edit rng: random.Rng) -> F64 { [0.0, 0.5, 1.0][rng.below(3)] }

// Adds a copy of the piece, and returns the number of its first node.
fn append(edit graph: Graph, piece: Graph) -> Int {
  first = graph.node_count
  for (from, to) in piece.edges { graph.edges.push((first + from, first + to)) }
  graph.node_count += piece.node_count
  first
}
