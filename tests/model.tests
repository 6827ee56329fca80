// The plain search that the index is compared with, and the graphs to compare them on. It calls
// nothing of the package's.
import random
import reachability { Index }
import ../bench/workloads { Graph }
import ./costs/graphs { mirrored, stages }

// How many edges it takes to get from start to each node, or none if there's no way.
pub fn distances(node_count: Int, edges: [(Int, Int)], start: Int) -> List<Int?> {
  var found = List<Int?>.filled(node_count, none)
  found[start] = 0
  for steps in 0..node_count {
    if not found.has(steps) { break }
    for (from, to) in edges {
      if found[from] == steps and found[to] is none { found[to] = steps + 1 }
    }
  }

  found
}

// For each node, whether it leads to each node.
pub fn closure(node_count: Int, edges: [(Int, Int)]) -> List<List<Bool>> {
  List.filled_by(node_count, from => distances(node_count, edges, from).map(d => d is not none))
}

// The same table, as the index gives it.
pub fn answers(index: Index) -> List<List<Bool>> {
  n = index.node_count()
  List.filled_by(n, from => List.filled_by(n, to => index.reaches(from, to)))
}

// One of the graphs on a few nodes. Each bit of its number says whether an edge is there. Edges
// from a node to itself are left to the other graphs.
pub fn numbered_graph(node_count: Int, number: Int) -> List<(Int, Int)> {
  var edges = List<(Int, Int)>(), bits = number
  for from in 0..node_count {
    for to in 0..node_count {
      if from == to { continue }
      if bits % 2 == 1 { edges.push((from, to)) }
      bits /= 2
    }
  }

  edges
}

// A random graph of up to 40 nodes. Edges that point anywhere soon make one big loop, in which
// every answer is yes, so most of these have few edges that point back, or none.
pub fn sample(seed: Int) -> Graph {
  var rng = random.new(seed), edges = List<(Int, Int)>()
  node_count = rng.between(1, 40)
  backward_share = [0.0, 0.05, 0.5][rng.below(3)]
  var numbers = List.filled_by(node_count, node => node)
  rng.shuffle(edit numbers)
  for _ in 0..rng.below(3 * node_count) {
    (a, b) = (rng.below(node_count), rng.below(node_count))
    (early, late) = (numbers[min(a, b)], numbers[max(a, b)])
    edges.push(if rng.chance(backward_share) { (late, early) } else { (early, late) })
  }

  Graph { node_count, edges }
}

// Both labels of every node.
pub data AllLabels { outgoing: List<List<u32>>, incoming: List<List<u32>> }

pub fn all_labels(index: Index) -> AllLabels {
  AllLabels {
    outgoing: List.filled_by(index.node_count(), node => copy index.hubs_reached_by(node)),
    incoming: List.filled_by(index.node_count(), node => copy index.hubs_reaching(node)),
  }
}

pub fn AllLabels.counted(self) -> Int { (@outgoing + @incoming).sum(label => label.size) }

pub fn AllLabels.shared_hubs(self, from: Int, to: Int) -> List<u32> {
  @outgoing[from].filter(hub => @incoming[to].has(hub))
}

// Two or three bottlenecks in a row, with a few stray edges that may go around them or back. The
// edges are in order, reversed or shuffled, and adding them makes some nodes heavier.
pub fn bottlenecks(seed: Int, widest: Int) -> Graph {
  var rng = random.new(seed)
  widths = List.filled_by(rng.between(2, 3), _ => rng.between(widest / 2, widest))
  var graph = stages(widths, rng.below(3))
  for _ in 0..rng.below(6) {
    stray = (rng.below(graph.node_count), rng.below(graph.node_count))
    graph.edges.insert(rng.below(graph.edges.size), stray)
  }

  if rng.chance(0.5) { graph = mirrored(graph) }
  match rng.below(3) {
    0 => rng.shuffle(edit graph.edges)
    1 => graph.edges.reverse()
    else => {}
  }

  graph
}
