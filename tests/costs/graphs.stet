// Graphs that are awkward for the index, though their labels are short.
import /bench/workloads { Graph }

pub fn chain(node_count: Int) -> Graph {
  Graph { node_count, edges: List.filled_by(node_count - 1, node => (node, node + 1)) }
}

pub fn unused(node_count: Int) -> Graph { Graph { node_count, edges: [] } }

// Each job reads two nodes of its own and feeds the store, which feeds the readers. The node before
// the store is a cleanup job, which feeds it too.
pub fn store(job_count: Int, reader_count: Int) -> Graph {
  middle = 3 * job_count + 1
  var edges: List<(Int, Int)> = [(middle - 1, middle)]
  for job in 0..job_count {
    raw = job_count + 2 * job
    edges += [(raw, job), (raw + 1, job), (job, middle)]
  }

  for reader in 1..=reader_count { edges.push((middle, middle + reader)) }
  Graph { node_count: middle + 1 + reader_count, edges }
}

// The parts are numbered one after another, and no edge joins them.
pub fn side_by_side(parts: [Graph]) -> Graph {
  var whole = unused(0)
  for part in parts {
    first = whole.node_count
    for (from, to) in part.edges { whole.edges.push((first + from, first + to)) }
    whole.node_count += part.node_count
  }

  whole
}

// Each node reads all of them, itself included.
pub fn clique(node_count: Int) -> Graph {
  edges = List.filled_by(node_count * node_count, at => (at % node_count, at / node_count))
  Graph { node_count, edges }
}

// Each day reads those of the window before it, or as many as there are.
pub fn rolling_days(day_count: Int, window: Int) -> Graph {
  var edges = List<(Int, Int)>()
  for day in 0..day_count {
    for earlier in max(day - window, 0)..day { edges.push((earlier, day)) }
  }

  Graph { node_count: day_count, edges }
}

// Each node reads the whole layer before its own.
pub fn full_layers(layer_count: Int, width: Int) -> Graph {
  var edges = List<(Int, Int)>()
  for node in width..layer_count * width {
    for place in 0..width { edges.push(((node / width - 1) * width + place, node)) }
  }

  Graph { node_count: layer_count * width, edges }
}

pub fn mirrored(take graph: Graph) -> Graph {
  for edit edge in graph.edges { edge = (edge.1, edge.0) }
  graph
}

// Adds a start node that feeds every node with no inputs, and then an end node that reads every
// node with no readers.
pub fn with_ends(take graph: Graph) -> Graph {
  (start, end) = (graph.node_count, graph.node_count + 1)
  var has_input = List.filled(start, false), has_reader = List.filled(start, false)
  for (from, to) in graph.edges { (has_reader[from], has_input[to]) = (true, true) }
  for node in 0..start {
    if not has_input[node] { graph.edges.push((start, node)) }
    if not has_reader[node] { graph.edges.push((node, end)) }
  }

  graph.node_count += 2
  graph
}

// Adds a node that reads this many of the last ones.
pub fn with_monitor(take graph: Graph, input_count: Int) -> Graph {
  monitor = graph.node_count
  for node in monitor - input_count..monitor { graph.edges.push((node, monitor)) }
  graph.node_count += 1
  graph
}

// Each stage has this many tasks, which read the last step, and then a step that reads them, which
// `relay_count` more steps follow. The edges are in the order that they'd be deployed in.
pub fn stages(widths: [Int], relay_count: Int) -> Graph {
  var edges = List<(Int, Int)>(), step = 0
  for width in widths {
    for task in step + 1..=step + width { edges.push((step, task)) }
    for task in step + 1..=step + width { edges.push((task, step + width + 1)) }
    step += width + 1
    for _ in 0..relay_count {
      edges.push((step, step + 1))
      step += 1
    }
  }

  Graph { node_count: step + 1, edges }
}
