// Graphs that are awkward for the index, though their labels are short.
import /bench/workloads { Graph }

pub fn chain(node_count: Int) -> Graph {
  Graph { node_count, edges: List.filled_by(node_count - 1, node => (node, node + 1)) }
}

pub fn unused(node_count: Int) -> Graph { Graph { node_count, edges: [] } }

// Each job reads two nodes of its own and feeds the store, which feeds the readers. The node before
// the store is a cleanup job, which feeds it too.
pub fn store(job_count: Int, reader_count: Int) -> Graph {
  middle = 3 * job_count + 1
  var edges: List<(Int, Int)> = [(middle - 1, middle)]
  for job in 0..job_count {
    raw = job_count + 2 * job
    edges += [(raw, job), (raw + 1, job), (job, middle)]
  }

  for reader in 1..=reader_count { edges.push((middle, middle + reader)) }
  Graph { node_count: middle + 1 + reader_count, edges }
}

// The parts are numbered one after another, and no edge joins them.
pub fn side_by_side(parts: [Graph]) -> Graph {
  var whole = unused(0)
  for part in parts {
    first = whole.node_count
    for (from, to) in part.edges { whole.edges.push((first + from, first + to)) }
    whole.node_count += part.node_count
  }

  whole
}
