# reachability
This Stet package answers whether one node of a directed graph leads to another, without searching the graph. It's for programs that ask that question millions of times, such as a catalog or a lineage tool that has to know what sits downstream of what. The graph may have loops, and its edges can be added and removed afterward.

It works by choosing some nodes as *hubs*, and giving every node two short lists of them, called *labels*. One lists hubs that the node reaches, and the other lists hubs that reach it. One node leads to another exactly when their labels share a hub. Each hub in a label is an *entry*.

## Using it
Add the package to your project with `stet add PATH/TO/THIS/FOLDER local/reachability`. Then build an index from the edges that you have, and ask it questions.

```stet
import local/reachability { Index }

fn main() {
  // The nodes are 0, 1, 2 and 3, and each edge is (from, to).
  var index = Index.build(4, [(0, 1), (1, 2)])
  Console.print("{index.reaches(0, 2)} {index.reaches(0, 3)}")  // true false

  index.add_edge(2, 3)
  if index.path(0, 3) is some(path) { Console.print("{path}") }  // [0, 1, 2, 3]

  index.remove_edge(1, 2)
  Console.print("{index.reaches(0, 3)}")  // false
}
```

The index knows nodes only by number. demo/main.stet is a longer example, which gives them names.

| Call | What it does |
|-|-|
| `Index.build(node_count, edges)` | Indexes a graph. A repeated edge counts once, and the order of the edges doesn't matter. |
| `reaches(from, to)` | Says whether one node leads to the other. Every node reaches itself. |
| `path(from, to)` | Returns a path with the fewest edges, or none. This does search, but only among the nodes that lie between the two. |
| `add_node()` | Adds a node, and returns its number. |
| `add_edge(from, to)` | Adds an edge, and returns whether any node now reaches one that it didn't. |
| `remove_edge(from, to)` | Removes an edge, however often it was supplied. It returns a `Removal`, which is `:absent` if there was no such edge, `:still_connected` if every node reaches what it did, or else `:cut`. |
| `remove_edges(edges)` | Removes a list of edges, and returns how many went. Absent ones are skipped, and a repeated one counts once. |
| `disconnect(node)` | Removes every edge into or out of a node, and returns how many went. |
| `set_inputs(node, inputs)` | Makes the listed nodes the only ones that have an edge to this one, and returns an `EdgeChanges`, which says how many were `added` and `removed`. The list may be empty, in any order or have repeats, and may name any node. |
| `successors(node)`, `predecessors(node)` | List the nodes that it has an edge to, or that have an edge to it, in increasing order. |
| `rebuild()` | Builds the labels afresh. Until then, they may keep entries that changes have made redundant. |
| `node_count()`, `edge_count()`, `entry_count()` | Report the size of the index. |
| `hubs_reached_by(node)`, `hubs_reaching(node)` | Return a node's two labels. |

A number that isn't a node fails with `UnknownNode`, and nothing changes. If there are several, the failure names the first, going through the arguments and any list in order.

## Speed
A build uses all cores, and everything else uses the caller's. All the times in this file were measured in one sitting, on a machine with four cores. These come from bench/load.stet and bench/removals.stet.

| | A data warehouse | A package catalog | A pipeline's daily runs |
|-|-:|-:|-:|
| Nodes | 1,000,000 | 300,000 | 100,000 |
| Edges | 2,200,000 | 1,400,000 | 200,000 |
| Entries for each node | 13 | 28 | 73 |
| Building from 98% of the edges | 0.7 s | 0.5 s | 0.3 s |
| Adding the other 2% one at a time | 0.3 s | 0.3 s | 0.3 s |
| One query, on average | 50 ns | 30 ns | 40 ns |
| One short path, on average | 1.5 µs | 0.3 µs | 1.4 µs |
| Removing one edge, at the median | 0.1 ms | 0.2 ms | 10 ms |
| Disconnecting one node, at the median | 0.5 ms | 1 ms | 23 ms |

## Limits
**Size**
- A graph can have 0 to 2^32 nodes, and any other count fails with `InvalidNodeCount`. A count that doesn't fit in memory isn't refused, and stops the program.
- Nodes can be disconnected, but not removed.
- An entry takes 4 bytes, an edge 8 and a node about 150. At its peak, a build takes up to about twice the memory of its list of edges and the finished index.
- Nothing guarantees that labels are short, since the hubs are chosen by an estimate. A grid of a million nodes takes 84 entries a node, and a well-connected graph with no loops or bottlenecks can take hundreds or more. The estimate can also miss a bottleneck of many steps that each have side edges.
- The index isn't meant for hostile graphs. Someone who can choose how nodes are numbered or joined can make a chain of 20,000 take 5,000 entries a node.

**Builds and queries**
- The build is made for large graphs, so a tiny one costs more for each node. Unrelated graphs take up to about twice as long to build together as apart.
- One node's label can be long even when the average is short, and a query between two such nodes may be slower than a plain search. From a node that feeds a million others to one that reads a million, it takes 7 ms.
- Most queries are settled by a small summary of each label, which can name about a million different hubs. In a graph with more, a query whose answer is yes more often has to read the labels, which is slower.

**Changes**
- Even a small change may take as long as a build or two. It rebuilds the labels if it would take them past twice their size when last built, and a removal also does once mending them has cost nearly as much. Mending uses one core, so with many more than four, the longest call is a larger multiple of a build. A call that changes no answer always keeps the labels.
- Adding edges one at a time is slower than passing them to `build`. Growing a workflow of wide stages takes about 10 builds of the result. It can take 30 to 50 if the graph is dense throughout, or if the stages are joined by a few steps in a row and all the edges are shuffled.
- Giving one node a million edges takes 0.3 s if they go to higher and higher numbers, but up to 8 s in other orders. That time grows with the square of their number.
- A removal takes longer the more nodes lose something. So cutting one node off from a loop that has most of the graph costs a build, and so may disconnecting a node of a dense graph, even one that feeds nothing.
- Removing an edge reads the other edges of its two ends, at about 3 ms for a million. So remove many edges of one node in a single call.
- A node that reads or feeds much of the graph slows most removals. A thousand from the warehouse take about 3 builds if one node reads all the others, and about 7 if it has a start node and an end node.
- `set_inputs` costs what its additions and removals do, and also reads both lists. A million new inputs take 2 to 4 s.

**Proofs**
- A program that imports the package doesn't repeat its proofs, unless one of its own claims relies on them. Then its first proof takes a few minutes.

## What's proved
These are proved of the very code that you call, for any graph and after any mix of changes. They say what's true once a call returns, and nothing about time or memory.
- The index has exactly the edges that it was given and that haven't been removed, and **`reaches` says yes exactly when following them leads from one node to the other.**
- `path` gives a path exactly when there is one. It starts and ends where you asked, each step is an edge, and no path has fewer.
- Each change adds or removes just the edges that it names, and what it returns is exact. After `set_inputs`, the node's inputs are exactly those listed.
- **If adding edges, removing them or setting inputs changes no answer, it leaves every label as it was.**
- `rebuild` changes no edge and no answer. After it or `build`, no entry is implied by the others.
- `successors`, `predecessors` and the three counts are exact. A label lists, in increasing order, only hubs that its node reaches or that reach it.
- A call fails exactly when a node or a count is out of range, and a failure changes nothing.
- `reaches`, `hubs_reached_by` and `hubs_reaching` always finish, and never panic.

The compiler also checks that building or changing an index uses no clock, randomness or other outside input, so the same calls in the same order give the same labels. The proofs take as given the claims of Stet's own libraries, and that a parallel loop has the result of a plain one.

## What's only tested
- **It's only tested that the other calls finish without a panic.** Many of their list indexes and sums are checked as they run, so a slip there would panic, and not give a wrong answer.
- The labels are the same on 1, 2, 3 and 8 cores. The order of the edges given to `build` doesn't change them, and after `rebuild` they're those of a fresh build.
- An addition brings no entry that the others imply, and rebuilds the labels only if they would more than double. A removal that would more than double them rebuilds them.
- If `set_inputs` takes no reachability away, the labels are those that its additions alone would give.
- Which number a failure names is only tested.
- Labels stay short, and time and memory stay in bounds, on the benchmarks' graphs and on many awkward ones. A build takes at most three times the memory of its edges and its index, and at most three times as long as its unrelated parts do. Growing wide stages, or removing a thousand edges beside a busy node, takes under 30 builds.

The tests also compare the index with a plain search, on every graph of four nodes and on random larger ones, and with a slower, plain version of the package on graphs of up to two million nodes.

## Working on the package
AGENTS.md says how the code and the tests are laid out, and NOTES.md has the rules that every change has to keep.
