# reachability
A Stet package that answers whether one node of a directed graph leads to another, without searching the graph. It gives each node two short lists of hubs, those that it reaches and those that reach it, and a query looks for a shared hub (pruned landmark labeling). The graph may have loops, and can grow afterward.

Add it to your project with `stet add PATH/TO/THIS/FOLDER local/reachability`, and then:

```stet
import local/reachability { Index }

fn main() {
  // The nodes are 0, 1, 2 and 3, and each edge is (from, to).
  var index = Index.build(4, [(0, 1), (1, 2)])
  Console.print("{index.reaches(0, 2)} {index.reaches(0, 3)}")  // true false

  index.add_edge(2, 3)
  if index.path(0, 3) is some(path) { Console.print("{path}") }  // [0, 1, 2, 3]
  Console.print("{index.entry_count()} label entries")
}
```

demo/main.stet is a longer example, which gives its nodes names.

| Call | What it does |
|-|-|
| `Index.build(node_count, edges)` | Indexes a graph. A repeated edge counts once, and the order of the edges doesn't matter. |
| `reaches(from, to)` | Says whether one node leads to the other. Every node reaches itself. |
| `path(from, to)` | Returns a path with the fewest edges, or none. This does search, but only among the nodes that lie between the two. |
| `add_edge(from, to)` | Adds an edge, and returns whether it created any new reachability. |
| `add_node()` | Adds a node, and returns its number. |
| `rebuild()` | Chooses the hubs afresh, and drops entries that additions have made redundant. |
| `node_count()`, `edge_count()`, `entry_count()` | Report the size. An entry is one hub in one label, and takes 4 bytes. Each node takes about 150 more, and each edge 8. |
| `hubs_reached_by(node)`, `hubs_reaching(node)` | Return a node's two labels. |

A number that isn't a node fails with `UnknownNode`. A negative count of nodes, or one over 2^32, fails with `InvalidNodeCount`. Edges and nodes can't be removed.

## Speed
A build uses all cores, and everything else uses the caller's. The labels are the same on any number of cores. These times are from a machine with four.

bench/load.stet builds each graph from 98% of its edges, asks about 10 million pairs (half random, half up to ten steps apart) and for 10,000 paths, and then adds the other edges and 1,000 nodes, with queries in between. To run it, use `stet build bench/load.stet -o tmp/load && tmp/load`.

| Graph | Nodes | Entries a node | Build | Queries | Paths | Additions | In all | Peak memory |
|-|-:|-:|-:|-:|-:|-:|-:|-:|
| Warehouse | 1,000,000 | 12 | 0.69 s | 0.39 s | 14 ms | 0.40 s | 1.5 s | 380 MB |
| Package catalog | 300,000 | 27 | 0.57 s | 0.35 s | 4 ms | 0.35 s | 1.3 s | 180 MB |
| Pipeline runs | 100,000 | 82 | 0.35 s | 0.57 s | 20 ms | 0.38 s | 1.3 s | 120 MB |

The peak includes the list of edges, but not the benchmark's pairs. On one core, the builds take 1.3 to 2 s.

bench/main.stet has other shapes, with a million nodes and one to three million edges. To run it, use `stet build bench/main.stet -o tmp/bench && tmp/bench 1000000`, which takes about two minutes and 1.7 GB.

| Graph | Entries a node | Build | A random query | Adding each edge instead, on average |
|-|-:|-:|-:|-:|
| Random, with loops | 2 | 0.8 s | 37 ns | 3 µs |
| Random, without loops | 7 | 0.5 s | 33 ns | 2 µs |
| Tree | 6 | 0.3 s | 34 ns | 3 µs |
| Hourglass | 19 | 0.3 s | 39 ns | 2 µs |
| Chain | 32 | 0.7 s | 57 ns | 8 µs |
| Lineage | 36 | 1.2 s | 95 ns | 6 µs |
| Grid | 93 | 7.2 s | 120 ns | 29 µs |

So pass the edges that you already have to `build`. An `add_edge` that would take the labels past twice their size when last built rebuilds them, and that call takes about as long as a build. The build is made for large graphs, and takes about 5 µs for one of four nodes, and 0.4 ms for 400.

Most queries are settled by a 64-byte sketch of each label, and the rest read the labels. Sketches can name about a million hubs, so in a larger graph more of the queries whose answer is yes take the slower way.

The hubs are chosen by an estimate, so nothing guarantees that labels are short. A well-connected graph with no loops or bottlenecks can need hundreds of entries a node, or more.

## What's proved
These hold for every call that returns.
- `build`, `reaches`, `path`, `add_edge` and `add_node` fail exactly when a node or a count is out of range, and a failure changes nothing.
- `node_count` is the count given to `build`. `add_node` raises it by one, and `add_edge` leaves it alone.
- An `add_edge` that returns false leaves the labels as they were, and `rebuild` leaves the edges as they were.

The compiler also checks that building or changing an index uses no clock, randomness or other outside input, so the same input in the same order gives the same labels.

## What's only tested
**That the answers are right is only tested.** It's proved of a slower, plain version in tests/plain, but the package isn't proved to match that.

The tests compare the index with a plain search, on every graph of four nodes and on random larger ones. They also check that it gives the very same labels, answers and paths as the plain version, after a build, additions and a rebuild. test/compare.sh does that on all the graphs above at a smaller size, and slow/compare.sh on the first three at full size and on others of up to two million nodes.
- The index has exactly the edges that it was given, and `reaches` says yes exactly when following them leads from one node to the other.
- `path` gives a path exactly when there is one. It starts and ends where you asked, each step is an edge, and no path has fewer.
- `add_edge` returns false for just the edges that create no new reachability.
- Freshly built labels have no entry that the others imply, and an addition brings no such entry. It may make older ones redundant.
- Labels are short on the graphs of bench/main.stet, whether they're built at once or grown.
- `entry_count`, `edge_count`, the two calls that return labels, and that the order of the edges given to `build` doesn't matter.
- Calls finish without a panic. Many indexes and sums are checked at run time, and so is that the search in `path` finds the path that the labels promise.

## The code
reachability.stet has the calls and their claims, and proved.stet has laws about several calls, which are only tested for now. The rest is in src/.

| Files | What they do |
|-|-|
| digraph, links | Store the edges. |
| ranking | Weighs the hubs. |
| labels, label_table, header, intersection | Store the labels and their sketches, and answer queries. |
| building, searching, shards, sketching | Build the labels in batches of hubs, and draw the sketches. |
| crossing | Spreads hubs across an added edge. |
| paths | Finds paths. |
| walks | Defines reachability, for claims and the plain version's proofs. |
