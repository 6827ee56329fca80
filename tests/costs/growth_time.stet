// Checks that adding edges around a bottleneck takes under 30 builds of the result.
import random
import reachability { Index }
import /bench/timing { time_of, time_to_build }
import /bench/workloads { Graph }
import ./graphs { mirrored, stages }
import ./measuring { Times, check, check_time }

type Way = setting_inputs | adding_edges

fn main() {
  for way in Way.all {
    for width in [2000, 5000, 100] { check_stages(width, way) }
    for count in [40_000, 100_000, 10_000, 20_000, 50_000, 75_000] { check_replacement(count, way) }
  }

  for seed in 1..=40 { check_drawn(seed) }
}

fn Way.give_inputs(self, edit index: Index, node: Int, inputs: [Int]) {
  match self {
    :setting_inputs => {
      changes = index.set_inputs(node, inputs)
      check(changes.added == inputs.size and changes.removed == 0, "the changes")
    }
    :adding_edges => for input in inputs { index.add_edge(input, node) }
  }
}

fn check_stages(width: Int, way: Way) {
  var index = Index.build(0, [])
  check_time("stages of {width}, {way.name}", 30, () => Times {
    taken: time_of(() => { index = grown_stages(width, way) }),
    unit: time_to_build(stages(List.filled(100, width), 0)),
  })

  check(index.node_count() == 100 * width + 101 and index.edge_count() == 200 * width, "the size")
  check(index.path(0, 100 * width + 100)?.size == 201, "the path through every stage")
  check(index.reaches(1, width + 2) and not index.reaches(1, 2), "what a task reaches")
}

fn grown_stages(width: Int, way: Way) -> Index {
  var index = Index.build(1, []), step = 0
  for _ in 0..100 {
    var tasks = List<Int>()
    for _ in 0..width {
      task = index.add_node()
      way.give_inputs(edit index, task, [step])
      tasks.push(task)
    }

    step = index.add_node()
    way.give_inputs(edit index, step, tasks)
  }

  index
}

// A job has this many inputs and as many outputs, which its replacement feeds too.
fn check_replacement(count: Int, way: Way) {
  (job, replacement) = (2 * count, 2 * count + 1)
  inputs = List.filled_by(count, input => input)
  edges = inputs.flat_map(at => [(at, job), (job, count + at), (replacement, count + at)])
  after = Graph { node_count: replacement + 1, edges: edges + inputs.map(at => (at, replacement)) }
  check_time("a replacement with {count} inputs, {way.name}", 30, () => {
    var index = Index.build(after.node_count, edges)
    taken = time_of(() => way.give_inputs(edit index, replacement, inputs))
    check(index.edge_count() == 4 * count and index.reaches(0, replacement), "the new edges")
    check(not index.reaches(job, replacement), "the job doesn't reach its replacement")
    check(not index.reaches(replacement, job), "the replacement doesn't reach the job")
    Times { taken, unit: time_to_build(after) }
  })
}

// The first edges are built, and the others are added one at a time.
type Growth { graph: Graph, built_count: Int }

fn check_drawn(seed: Int) {
  var rng = random.new(seed)
  growth = if seed % 2 == 0 { drawn_stages(edit rng) } else { drawn_replacements(edit rng) }
  var graph = if rng.chance(0.5) { mirrored(growth.graph) } else { growth.graph }
  match rng.below(4) {
    0 => rng.shuffle(edit graph.edges[growth.built_count..])
    1 => graph.edges[growth.built_count..].reverse()
    else => {}
  }

  check_time("drawn growth {seed}", 30, () => {
    var index = Index.build(graph.node_count, graph.edges[..growth.built_count])
    taken = time_of(() => {
      for (from, to) in graph.edges[growth.built_count..] { index.add_edge(from, to) }
    })

    Times { taken, unit: time_to_build(graph) }
  })
}

fn drawn_stages(edit rng: random.Rng) -> Growth {
  widest = [100, 1000, 4000][rng.below(3)]
  widths = List.filled_by(100_000 / widest, _ => rng.between(1, widest))
  graph = stages(widths, rng.below(3))
  Growth { graph, built_count: rng.below(graph.edges.size / 2) }
}

// A job gets several replacements, each of which is a few steps long. Its inputs may have inputs of
// their own, which makes them heavier hubs.
fn drawn_replacements(edit rng: random.Rng) -> Growth {
  (input_count, output_count) = (rng.between(2000, 20_000), rng.between(2000, 20_000))
  job = input_count + output_count
  var edges =
    List.filled_by(job, node => if node < input_count { (node, job) } else { (job, node) })
  if rng.chance(0.5) {
    edges += List.filled_by(input_count - 1, at => (rng.below(at + 1), at + 1))
  }

  var later = List<(Int, Int)>(), last = job
  for _ in 0..rng.between(1, 4) {
    first = last + 1
    last = first + rng.below(3)
    for step in first..last { edges.push((step, step + 1)) }
    for output in input_count..job { edges.push((last, output)) }
    for input in 0..input_count { later.push((input, first)) }
  }

  Growth { graph: Graph { node_count: last + 1, edges: edges + later }, built_count: edges.size }
}
