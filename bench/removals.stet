// Times removals on each of the three workloads, and fails if any call takes three builds, or if
// the warehouse's single removals take ten builds or have a median of a millisecond. With `shapes`,
// it times the other shapes of graph instead.
//
// Usage: removals [shapes]
import random
import reachability { Index }
import ./shapes { Shape }
import ./timing { median, summary, time_of, total }
import ./workloads { Graph, Workload }

const queries_per_removal = 10

fn main() -> u8 {
  if Env.args().any(word => word == "shapes") {
    for shape in Shape.all {
      _ = measure(shape.name, Graph { node_count: 200_000, edges: shape.edges(200_000) }, 100)
    }

    return 0
  }

  var failures = 0
  for workload in Workload.all {
    times = measure(workload.name, workload.graph(100.0), 1000)
    failures += Int(not times.are_allowed(workload))
  }

  u8(failures)
}

// Each list has the times of single calls.
type RemovalTimes {
  build: Duration,
  edges: List<Duration>,
  nodes: List<Duration>,
  lists: List<Duration>,
}

fn RemovalTimes.are_allowed(self, workload: Workload) -> Bool {
  (@edges + @nodes + @lists).all(time => time < @build * 3)
    and (workload != :warehouse or (median(@edges) < 1ms and total(@edges) < @build * 10))
}

fn measure(name: Str, graph: Graph, removal_count: Int) -> RemovalTimes {
  var rng = random.new(2), edges = copy graph.edges
  rng.shuffle(edit edges)
  var index = Index.build(0, [])
  build = time_of(() => { index = Index.build(graph.node_count, graph.edges) })
  Console.print("{name}: a build takes {build.ms()} ms")

  RemovalTimes {
    build,
    edges: time_edges(index, edges[..removal_count], edit rng),
    nodes: time_nodes(index, removal_count / 10, edit rng),
    lists: [
      time_list(index, "random edges", edges[..100]),
      time_list(index, "random edges", edges[..1000]),
      time_list(index, "random edges", edges[..10_000]),
      time_list(index, "random edges", edges[..50_000]),
      time_list(index, "random edges", edges[..edges.size / 2]),
      time_list(index, "shortcuts", edges.filter(((from, to)) => is_shortcut(index, from, to))),
    ],
  }
}

fn time_edges(take index: Index, edges: [(Int, Int)], edit rng: random.Rng) -> List<Duration> {
  var times = List<Duration>(), cut_count = 0, yes_count = 0
  for (from, to) in edges {
    times.push(time_of(() => { cut_count += Int(index.remove_edge(from, to) == :cut) }))
    for _ in 0..queries_per_removal {
      yes_count += Int(index.reaches(rng.below(index.node_count()), rng.below(index.node_count())))
    }
  }

  Console.print("  {edges.size} edges: {summary(times)}; {cut_count} cuts, {yes_count} yes")
  times
}

// Disconnects some random nodes, and then the one with the most successors.
fn time_nodes(take index: Index, count: Int, edit rng: random.Rng) -> List<Duration> {
  all = List.filled_by(index.node_count(), node => node)
  busiest = all.max_by(node => index.successors(node).size) else panic("the graph has nodes")
  nodes = rng.sample(all, count - 1) + [busiest]
  times = nodes.map(node => time_of(() => { index.disconnect(node) }))
  Console.print("  {count} nodes: {summary(times)}")
  times
}

fn time_list(take index: Index, what: Str, edges: [(Int, Int)]) -> Duration {
  time = time_of(() => { index.remove_edges(edges) })
  Console.print("  a list of {edges.size} {what}: {time.ms()} ms")
  time
}

// All such edges can go together without a loss, so that the labels have to stay as they were.
fn is_shortcut(index: Index, from: Int, to: Int) -> Bool {
  index.predecessors(to).any(other => {
    index.reaches(from, other) and not index.reaches(other, from) and not index.reaches(to, other)
  })
}
