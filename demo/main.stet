// A program that uses the package. It tracks which datasets in a warehouse are made from which. The
// index knows only numbers, so this keeps the names.
import reachability { Index }

type Lineage { names: List<Text>, numbers: Map<Text, Int>, index: Index }

fn Lineage.of(feeds: [(Str, Str)]) -> Lineage {
  var numbers = Map<Text, Int>(), edges = List<(Int, Int)>()
  for (source, target) in feeds {
    from = numbers.get_or_insert(source, numbers.size)
    to = numbers.get_or_insert(target, numbers.size)
    edges.push((from, to))
  }

  Lineage { names: numbers.keys(), index: Index.build(numbers.size, edges), numbers }
}

// Returns a dataset's node, and adds one if the name is new.
fn Lineage.node(edit self, name: Str) -> Int {
  if @numbers.get(name) is some(node) { return node }
  node = @index.add_node()
  @numbers[name] = node
  @names.push(name)
  node
}

fn Lineage.add_feed(edit self, source: Str, target: Str) {
  (from, to) = (@node(source), @node(target))
  note = if @index.add_edge(from, to) { "which is new" } else { "which was already implied" }
  Console.print("Added {source} -> {target}, {note}")
}

data UnknownDataset { name: Text }

fn Lineage.explain(self, source: Str, target: Str) {
  from = @numbers.get(source) else fail UnknownDataset { name: source }
  to = @numbers.get(target) else fail UnknownDataset { name: target }
  if @index.path(from, to) is some(path) {
    Console.print("{source} affects {target}: {path.map(node => @names[node]).join(" -> ")}")
  } else {
    Console.print("{source} doesn't affect {target}")
  }
}

fn main() {
  var lineage = Lineage.of([
    ("orders", "sales"),
    ("customers", "sales"),
    ("sales", "revenue"),
    ("revenue", "dashboard"),
    ("clicks", "sessions"),
  ])

  lineage.explain("orders", "dashboard")
  lineage.explain("clicks", "dashboard")
  lineage.add_feed("sessions", "funnel")
  lineage.add_feed("funnel", "dashboard")
  lineage.add_feed("orders", "revenue")
  lineage.explain("clicks", "dashboard")

  index = lineage.index
  Console.print(
    "{index.node_count()} datasets, {index.edge_count()} feeds, {index.entry_count()} label entries"
  )
}
