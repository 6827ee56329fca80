// Checks that adding edges around a bottleneck takes under 30 builds of the result.
import reachability { Index }
import ./graphs { stages }
import ./measuring { Times, check, check_time, time_of, time_to_build }

type Way = setting_inputs | adding_edges

fn main() {
  for way in Way.all {
    for width in [2000, 5000, 100] { check_stages(width, way) }
  }
}

fn Way.give_inputs(self, edit index: Index, node: Int, inputs: [Int]) {
  match self {
    :setting_inputs => {
      changes = index.set_inputs(node, inputs)
      check(changes.added == inputs.size and changes.removed == 0, "the changes")
    }
    :adding_edges => for input in inputs { index.add_edge(input, node) }
  }
}

fn check_stages(width: Int, way: Way) {
  var index = Index.build(0, [])
  check_time("stages of {width}, {way.name}", 30, () => Times {
    taken: time_of(() => { index = grown_stages(width, way) }),
    unit: time_to_build(stages(List.filled(100, width), 0)),
  })

  check(index.node_count() == 100 * width + 101 and index.edge_count() == 200 * width, "the size")
  check(index.path(0, 100 * width + 100)?.size == 201, "the path through every stage")
  check(index.reaches(1, width + 2) and not index.reaches(1, 2), "what a task reaches")
}

fn grown_stages(width: Int, way: Way) -> Index {
  var index = Index.build(1, []), step = 0
  for _ in 0..100 {
    var tasks = List<Int>()
    for _ in 0..width {
      task = index.add_node()
      way.give_inputs(edit index, task, [step])
      tasks.push(task)
    }

    step = index.add_node()
    way.give_inputs(edit index, step, tasks)
  }

  index
}
