// Times the index on each shape of graph. Its one argument is the number of nodes.
import random
import reachability { Index }
import ./shapes { Shape }

const query_count = 2_000_000
const path_count = 20

fn main() -> u8 {
  node_count = (Env.args().first() else "1000000").to_int() else 0
  if node_count < 1 {
    Log.line("the number of nodes has to be a positive integer")
    return 2
  }

  for shape in Shape.all { measure(shape, node_count) }
  0
}

fn measure(shape: Shape, node_count: Int) {
  var rng = random.new(2)
  edges = shape.edges(node_count)
  pairs = List.filled_by(query_count, _ => (rng.below(node_count), rng.below(node_count)))
  Console.print("{shape.name}: {node_count} nodes, {edges.size} edges")

  var start = Clock.monotonic()
  index = Index.build(node_count, edges)
  Console.print("  build    {since(start).ms()} ms, {entries_per_node(index)}")

  start = Clock.monotonic()
  connected = pairs.filter(((from, to)) => index.reaches(from, to))
  Console.print("  query    {since(start).micros() * 1000 / query_count} ns, {connected.size} yes")

  start = Clock.monotonic()
  asked = connected.first_items(path_count)
  steps = asked.sum(((from, to)) => (index.path(from, to) else panic("it's connected")).size - 1)
  Console.print("  paths    {since(start).ms()} ms for {asked.size}, with {steps} edges")

  start = Clock.monotonic()
  var grown = Index.build(node_count, [])
  for (from, to) in edges { grown.add_edge(from, to) }
  Console.print("  add all  {since(start).ms()} ms, {entries_per_node(grown)}")
}

fn since(start: MonotonicTime) -> Duration { Clock.monotonic() - start }

fn entries_per_node(index: Index) -> Text {
  "{(F64(index.entry_count()) / F64(index.node_count())).to_fixed(1)} entries a node"
}
