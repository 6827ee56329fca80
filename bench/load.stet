// Times a whole session on each of the three workloads: a build, queries, paths and additions.
// The answers go to standard output, so that two builds can be compared, and the times to the log.
//
// Usage: load [warehouse | catalog | pipeline] [shuffled] [upstream]
import random
import reachability { Index }
import ./workloads { Graph, Workload }

const query_count = 10_000_000
const path_count = 10_000
const new_node_count = 1000
const queries_per_addition = 10

type Pair = (u32, u32)

fn main() {
  words = Env.args()
  named = Workload.all.filter(workload => words.any(word => word == workload.name))
  for workload in Workload.all {
    if not named.is_empty() and not named.has(workload) { continue }
    var graph = workload.graph(100.0)
    if words.any(word => word == "shuffled") { renumber(edit graph) }
    measure(workload.name, graph, words.any(word => word == "upstream"))
  }
}

// Numbers the nodes at random, so that the numbers say nothing about the graph.
fn renumber(edit graph: Graph) {
  var rng = random.new(3), numbers = List.filled_by(graph.node_count, node => node)
  rng.shuffle(edit numbers)
  for edit edge in graph.edges { edge = (numbers[edge.0], numbers[edge.1]) }
}

fn measure(name: Str, take graph: Graph, walks_upstream: Bool) {
  var rng = random.new(2), later = List<(Int, Int)>()
  graph.edges.retain(edge => {
    is_later = rng.chance(0.02)
    if is_later { later.push(edge) }
    not is_later
  })

  rng.shuffle(edit later)
  var near = near_pairs(graph, query_count / 2, walks_upstream, edit rng)
  var pairs = List.filled_by(query_count, at => {
    if at % 2 == 0 { return near[at / 2] }
    (u32(rng.below(graph.node_count)), u32(rng.below(graph.node_count)))
  })

  rng.shuffle(edit pairs)
  near = copy near[..path_count]

  started = Clock.monotonic()
  var index = Index.build(graph.node_count, graph.edges)
  built = Clock.monotonic()
  built_entries = index.entry_count()
  yes_count = pairs.count(((from, to)) => index.reaches(from, to))
  queried = Clock.monotonic()
  steps = near.sum(((from, to)) => {
    (index.path(from, to) else panic("near pairs are connected")).size - 1
  })

  traced = Clock.monotonic()
  (new_count, later_yes_count) = grow(edit index, later, pairs, edit rng)
  ended = Clock.monotonic()

  Console.print(
    "{name}: {yes_count} yes, {steps} steps, {new_count} new edges, then {later_yes_count} yes"
  )

  Log.line(
    "  {(ended - started).ms()} ms: build {(built - started).ms()}, queries {(queried - built).ms()}, paths {(traced - queried).ms()}, additions {(ended - traced).ms()}; {built_entries} entries, then {index.entry_count()}"
  )
}

// Pairs that are joined by a random walk of one to ten steps, which ends early at a dead end. Walks
// that go upstream are longer, and mostly end at popular nodes.
fn near_pairs(graph: Graph, count: Int, is_upstream: Bool, edit rng: random.Rng) -> List<Pair> {
  var steps = List.filled(graph.node_count, List<u32>())
  for (from, to) in graph.edges {
    if is_upstream { steps[to].push(u32(from)) } else { steps[from].push(u32(to)) }
  }

  var pairs = List<Pair>()
  while pairs.size < count {
    start = u32(rng.below(graph.node_count))
    var end = start
    for _ in 0..rng.between(1, 10) { end = rng.choice(steps[end]) else break }
    if end != start {
      pairs.push(if is_upstream { (end, start) } else { (start, end) })
    }
  }

  pairs
}

// Adds the edges one at a time, with queries after each. The new nodes are spread evenly among
// them, and each is fed by an older one. Returns how many edges were new, and queries said yes.
fn grow(edit index: Index, edges: [(Int, Int)], pairs: [Pair], edit rng: random.Rng) -> (Int, Int) {
  var new_count = 0, yes_count = 0, node_count = 0
  for at, (from, to) in edges {
    new_count += Int(index.add_edge(from, to))
    while node_count * edges.size < (at + 1) * new_node_count {
      node = index.add_node()
      index.add_edge(rng.below(node), node)
      node_count += 1
    }

    yes_count += pairs.chunk(at, queries_per_addition).count(((a, b)) => index.reaches(a, b))
  }

  (new_count, yes_count)
}
