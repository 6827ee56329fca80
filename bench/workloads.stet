// Three large graphs like those that catalogs and lineage tools have: the datasets of a warehouse,
// a catalog of packages and the daily runs of a pipeline. The index is tuned for these.
import random

pub data Graph { node_count: Int, edges: List<(Int, Int)> }

pub type Workload = warehouse | catalog | pipeline

// The graph at `percent` of its full size. The same arguments always give the same edges.
pub fn Workload.graph(self, percent: F64) -> Graph {
  match self {
    :warehouse => warehouse(scaled(500, percent))
    :catalog => catalog(scaled(300_000, percent))
    :pipeline => pipeline(scaled(100, percent))
  }
}

fn scaled(count: Int, percent: F64) -> Int {
  (F64(count) * percent / 100.0).ceil().to_int() else panic("the size is a finite number")
}

const layer_count = 8
const team_size = 2000
const popular_count = 20  // In each layer.

// Datasets are numbered layer by layer, and a team has an equal share of each layer.
fn warehouse(team_count: Int) -> Graph {
  var rng = random.new(1), edges = List<(Int, Int)>()
  share = team_size / layer_count
  layer_size = team_count * share
  node_count = layer_count * layer_size
  popular =
    List.filled_by(layer_count, _ => List.filled_by(popular_count, _ => { rng.below(layer_size) }))

  for node in layer_size..node_count {
    (layer, team) = (node / layer_size, node % layer_size / share)
    for _ in 0..rng.between(1, 4) {
      earlier = if rng.chance(0.8) { layer - 1 } else { rng.below(layer) }
      place = match rng.below(100) {
        0..=84 => team * share + rng.below(share)
        85..=94 => popular[earlier][rng.below(popular_count)]
        else => rng.below(layer_size)
      }

      edges.push((earlier * layer_size + place, node))
    }
  }

  for (from, to) in rng.sample(edges, 2 * team_count) { edges.push((to, from)) }
  Graph { node_count, edges }
}

fn catalog(node_count: Int) -> Graph {
  var rng = random.new(1), edges = List<(Int, Int)>()

  // Each package is listed once, and once more for each package that it feeds.
  var tickets: List<Int> = [0]
  for node in 1..node_count {
    older = tickets.size
    for _ in 0..rng.between(1, 8) {
      source = tickets[rng.below(older)]
      edges.push((source, node))
      tickets.push(source)
    }

    tickets.push(node)
  }

  Graph { node_count, edges }
}

const job_count = 1000

fn pipeline(day_count: Int) -> Graph {
  var rng = random.new(1), edges = List<(Int, Int)>()
  for job in 0..job_count {
    read_count = if job < 50 { 0 } else { rng.between(1, 3) }
    sources = List.filled_by(read_count, _ => rng.between(max(job - 200, 0), job - 1))
    reads_yesterday = rng.chance(0.2)
    for day in 0..day_count {
      run = day * job_count + job
      for source in sources { edges.push((day * job_count + source, run)) }
      if reads_yesterday and day > 0 { edges.push((run - job_count, run)) }
    }
  }

  Graph { node_count: day_count * job_count, edges }
}
