import ../bench/shapes { Shape }
import ./model { bottlenecks, sample }

test "the package matches its plain version on random graphs" (seed: Int, split: u8) {
  graph = sample(seed)
  compare(graph.node_count, graph.edges, Int(split) % (graph.edges.size + 1), 80)
}

test "the package matches its plain version as bottlenecks are grown" (seed: Int) {
  graph = bottlenecks(seed, 400)
  compare(graph.node_count, graph.edges, 0, 20)
}

test "the package matches its plain version on every shape of graph" {
  var rng = random.new(4), edges = each(Shape.all).edges(600)
  rng.shuffle(edit edges)
  compare(600, edges, edges.size * each(0, 90) / 100, 600)
}

test "the package matches its plain version on long loops" {
  var edges = List.filled_by(1800, node => (node, (node + 1) % 1800))
  edges += List.filled_by(400, at => (1800 + at, 1800 + (at + 1) % 400))
  compare(2200, edges, edges.size, 50)
}

test "the package matches its plain version on a grid that's large enough for a refused batch" {
  edges = Shape.grid.edges(8000)
  compare(8000, edges, edges.size, 50)
}

test "the package matches its plain version when popular nodes with long labels gain edges" {
  // Three nodes feed most of the others, and then gain more edges among those, and to each other.
  var rng = random.new(each(0..4))
  var edges = List.filled_by(4500, _ => (rng.below(3), rng.between(3, 2999)))
  for _ in 0..1500 {
    from = if rng.chance(0.5) { rng.below(3) } else { rng.below(3000) }
    edges.push((from, if rng.chance(0.002) { rng.below(3) } else { rng.below(3000) }))
  }

  if each(false, true) { edges = edges.map(((from, to)) => (to, from)) }
  compare(3000, edges, 4500, 50)
}

test "the package gives its plain version's paths through a node with many edges" {
  var rng = random.new(5), edges = Shape.lineage.edges(60)
  edges += List.filled_by(600, at => (0, 60 + at))
  edges += List.filled_by(30, _ => (60 + rng.below(600), 1 + rng.below(59)))
  if each(false, true) { edges = edges.map(((from, to)) => (to, from)) }

  (fast, slow) = (Index.build(660, edges), plain.Index.build(660, edges))
  for node in 0..70 {
    expect fast.path(0, node) == slow.path(0, node) and fast.path(node, 0) == slow.path(node, 0)
  }
}
