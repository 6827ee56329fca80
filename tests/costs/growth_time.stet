// Checks that adding edges around a bottleneck takes under 30 builds of the result.
import reachability { Index }
import /bench/workloads { Graph }
import ./graphs { stages }
import ./measuring { Times, check, check_time, time_of, time_to_build }

type Way = setting_inputs | adding_edges

fn main() {
  for way in Way.all {
    for width in [2000, 5000, 100] { check_stages(width, way) }
    for count in [40_000, 100_000, 10_000, 20_000, 50_000, 75_000] { check_replacement(count, way) }
  }
}

fn Way.give_inputs(self, edit index: Index, node: Int, inputs: [Int]) {
  match self {
    :setting_inputs => {
      changes = index.set_inputs(node, inputs)
      check(changes.added == inputs.size and changes.removed == 0, "the changes")
    }
    :adding_edges => for input in inputs { index.add_edge(input, node) }
  }
}

fn check_stages(width: Int, way: Way) {
  var index = Index.build(0, [])
  check_time("stages of {width}, {way.name}", 30, () => Times {
    taken: time_of(() => { index = grown_stages(width, way) }),
    unit: time_to_build(stages(List.filled(100, width), 0)),
  })

  check(index.node_count() == 100 * width + 101 and index.edge_count() == 200 * width, "the size")
  check(index.path(0, 100 * width + 100)?.size == 201, "the path through every stage")
  check(index.reaches(1, width + 2) and not index.reaches(1, 2), "what a task reaches")
}

fn grown_stages(width: Int, way: Way) -> Index {
  var index = Index.build(1, []), step = 0
  for _ in 0..100 {
    var tasks = List<Int>()
    for _ in 0..width {
      task = index.add_node()
      way.give_inputs(edit index, task, [step])
      tasks.push(task)
    }

    step = index.add_node()
    way.give_inputs(edit index, step, tasks)
  }

  index
}

// A job has this many inputs and as many outputs, which its replacement feeds too.
fn check_replacement(count: Int, way: Way) {
  (job, replacement) = (2 * count, 2 * count + 1)
  inputs = List.filled_by(count, input => input)
  edges = inputs.flat_map(at => [(at, job), (job, count + at), (replacement, count + at)])
  after = Graph { node_count: replacement + 1, edges: edges + inputs.map(at => (at, replacement)) }
  check_time("a replacement with {count} inputs, {way.name}", 30, () => {
    var index = Index.build(after.node_count, edges)
    taken = time_of(() => way.give_inputs(edit index, replacement, inputs))
    check(index.edge_count() == 4 * count and index.reaches(0, replacement), "the new edges")
    check(not index.reaches(job, replacement), "the job doesn't reach its replacement")
    check(not index.reaches(replacement, job), "the replacement doesn't reach the job")
    Times { taken, unit: time_to_build(after) }
  })
}
