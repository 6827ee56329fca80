# reachability
A Stet package that answers whether one node of a directed graph leads to another, without searching the graph. It gives each node two short lists of hubs, those that it reaches and those that reach it, and a query looks for a shared hub (pruned landmark labeling). The graph may have loops, and can grow afterward.

Add it to your project with `stet add PATH/TO/THIS/FOLDER local/reachability`, and then:

```stet
import local/reachability { Index }

fn main() {
  // The nodes are 0, 1, 2 and 3, and each edge is (from, to).
  var index = Index.build(4, [(0, 1), (1, 2)])
  Console.print("{index.reaches(0, 2)} {index.reaches(0, 3)}")  // true false

  index.add_edge(2, 3)
  if index.path(0, 3) is some(path) { Console.print("{path}") }  // [0, 1, 2, 3]
  Console.print("{index.entry_count()} label entries")
}
```

demo/main.stet is a longer example, which gives its nodes names.

| Call | What it does |
|-|-|
| `Index.build(node_count, edges)` | Indexes a graph. A repeated edge counts once, and the order of the edges doesn't matter. |
| `reaches(from, to)` | Says whether one node leads to the other. Every node reaches itself. |
| `path(from, to)` | Returns a path with the fewest edges, or none. This does search, but only among the nodes that lie between the two. |
| `add_edge(from, to)` | Adds an edge, and returns whether it created any new reachability. |
| `add_node()` | Adds a node, and returns its number. |
| `rebuild()` | Chooses the hubs afresh, and drops entries that additions have made redundant. |
| `node_count()`, `edge_count()`, `entry_count()` | Report the size. An entry is one hub in one label, and takes 4 bytes. |
| `hubs_reached_by(node)`, `hubs_reaching(node)` | Return a node's two labels. |

A number that isn't a node fails with `UnknownNode`. A negative count of nodes, or one over 2^32, fails with `InvalidNodeCount`. Edges and nodes can't be removed.

## Speed
These are from bench/main.stet, on one core, with a million nodes and one to three million edges. To run it, use `stet build bench/main.stet -o tmp/bench && tmp/bench 1000000`, which takes about six minutes and 1.6 GB.

| Graph | Entries a node | Build | A random query | Adding each edge instead, on average |
|-|-:|-:|-:|-:|
| Random, with loops | 2 | 2.6 s | 50 ns | 4 µs |
| Random, without loops | 7 | 3.6 s | 340 ns | 3 µs |
| Tree | 6 | 2.9 s | 320 ns | 6 µs |
| Hourglass | 19 | 2.2 s | 330 ns | 24 µs |
| Chain | 32 | 2.6 s | 350 ns | 25 µs |
| Lineage | 36 | 9.2 s | 460 ns | 24 µs |
| Grid | 93 | 22 s | 620 ns | 103 µs |

So pass the edges that you already have to `build`. An `add_edge` that would take the labels past twice their size when last built rebuilds them, and that call takes about as long as a build.

The hubs are chosen by an estimate, so nothing guarantees that labels are short. A well-connected graph with no loops or bottlenecks can need hundreds of entries a node, or more.

## What's proved
These hold for every graph, with or without loops, and after any additions and rebuilds.
- The index has exactly the edges that it was given, and `reaches` says yes exactly when following them leads from one node to the other.
- `path` gives a path exactly when there is one. It starts and ends where you asked, and each step is an edge.
- An edge that creates no new reachability leaves the labels as they were, and `add_edge` returns false for just those edges.
- `entry_count` is the number of entries in the labels.
- `build`, `reaches`, `path`, `add_edge` and `add_node` fail exactly when a node or a count is out of range, and a failure changes nothing.

The compiler also checks that building or changing an index uses no clock, randomness or other outside input, so the same input in the same order gives the same labels.

## What's only tested
The tests compare the index with a plain search, on every graph of four nodes and on random larger ones.
- Calls finish without a panic. The proofs are about calls that return. Some indexes and sums are checked at run time, and so is that the search in `path` finds the path that the labels promise.
- A path has the fewest edges.
- Freshly built labels have no entry that the others imply, and an addition brings no such entry. It may make older ones redundant.
- Labels are short on the graphs above, whether they're built at once or grown.
- `edge_count`, the two calls that return labels, and that the order of the edges given to `build` doesn't matter.

## The code
reachability.stet has the calls and their claims. In src/, digraph.stet stores the edges, ranking.stet weighs the hubs, labels.stet and spreading.stet make the labels, and paths.stet finds paths. walks.stet and coverage.stet there, and proved.stet, are only for the proofs.
