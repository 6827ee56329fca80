# reachability
A Stet package that answers whether one node of a directed graph leads to another, without searching the graph. It gives each node two short lists of hubs, those that it reaches and those that reach it, and a query looks for a shared hub (pruned landmark labeling). The graph may have loops, and its edges can be added and removed afterward.

Add it to your project with `stet add PATH/TO/THIS/FOLDER local/reachability`, and then:

```stet
import local/reachability { Index }

fn main() {
  // The nodes are 0, 1, 2 and 3, and each edge is (from, to).
  var index = Index.build(4, [(0, 1), (1, 2)])
  Console.print("{index.reaches(0, 2)} {index.reaches(0, 3)}")  // true false

  index.add_edge(2, 3)
  if index.path(0, 3) is some(path) { Console.print("{path}") }  // [0, 1, 2, 3]
  Console.print("{index.entry_count()} label entries")

  if index.remove_edge(1, 2) == :cut { Console.print("{index.reaches(0, 3)}") }  // false
}
```

demo/main.stet is a longer example, which gives its nodes names.

| Call | What it does |
|-|-|
| `Index.build(node_count, edges)` | Indexes a graph. A repeated edge counts once, and the order of the edges doesn't matter. |
| `reaches(from, to)` | Says whether one node leads to the other. Every node reaches itself. |
| `path(from, to)` | Returns a path with the fewest edges, or none. This does search, but only among the nodes that lie between the two. |
| `add_edge(from, to)` | Adds an edge, and returns whether it created any new reachability. |
| `add_node()` | Adds a node, and returns its number. |
| `remove_edge(from, to)` | Removes an edge, however often it was supplied. It returns a `Removal`: `:absent` if there was no such edge, `:still_connected` if every node reaches what it did, or else `:cut`. |
| `remove_edges(edges)` | Removes a list of edges, and returns how many went. Absent ones are skipped, and a repeated one counts once. |
| `disconnect(node)` | Removes every edge into or out of a node, and returns how many went. The node stays, and keeps its number. |
| `set_inputs(node, inputs)` | Makes the listed nodes the only ones that have an edge to this one, and returns an `EdgeChanges`, which says how many edges were `added` and how many `removed`. An input that stays counts in neither. The list may be empty or in any order, a repeat counts once, and it may name the node itself or one that's downstream. |
| `successors(node)`, `predecessors(node)` | List the nodes that it has an edge to, or that have an edge to it, in increasing order. |
| `rebuild()` | Gives the labels of a fresh build, which drops entries that additions or removals have made redundant. |
| `node_count()`, `edge_count()`, `entry_count()` | Report the size. An entry is one hub in one label, and takes 4 bytes. Each node takes about 150 more, and each edge 8. |
| `hubs_reached_by(node)`, `hubs_reaching(node)` | Return a node's two labels. |

A number that isn't a node fails with `UnknownNode`, and if it's anywhere in a list, nothing changes. A negative count of nodes, or one over 2^32, fails with `InvalidNodeCount`. A count that doesn't fit in memory isn't refused, and stops the program. Nodes can't be removed.

## Speed
A build or a rebuild uses all cores, even within an addition or a removal, and everything else uses the caller's. The labels are the same on any number of cores. These times are from a machine with four.

bench/load.stet builds each graph from 98% of its edges, asks about 10 million pairs (half random, half up to ten steps apart) and for 10,000 paths, and then adds the other edges and 1,000 nodes, with queries in between. To run it, use `stet build bench/load.stet -o tmp/load && tmp/load`.

| Graph | Nodes | Entries a node | Build | Queries | Paths | Additions | In all | Peak memory |
|-|-:|-:|-:|-:|-:|-:|-:|-:|
| Warehouse | 1,000,000 | 13 | 0.80 s | 0.41 s | 13 ms | 0.25 s | 1.5 s | 380 MB |
| Package catalog | 300,000 | 28 | 0.75 s | 0.39 s | 4 ms | 0.40 s | 1.5 s | 190 MB |
| Pipeline runs | 100,000 | 73 | 0.45 s | 0.57 s | 16 ms | 0.38 s | 1.4 s | 100 MB |

The peak includes the list of edges, but not the benchmark's pairs. On one core, the builds take 1.9 to 2.7 s.

bench/main.stet has other shapes, with a million nodes and one to three million edges. To run it, use `stet build bench/main.stet -o tmp/bench && tmp/bench 1000000`, which takes about two minutes and 1.7 GB.

| Graph | Entries a node | Build | A random query | Adding each edge instead, on average |
|-|-:|-:|-:|-:|
| Random, with loops | 2 | 0.9 s | 53 ns | 4 µs |
| Random, without loops | 7 | 0.7 s | 48 ns | 3 µs |
| Tree | 5 | 0.6 s | 53 ns | 3 µs |
| Hourglass | 19 | 0.7 s | 60 ns | 4 µs |
| Chain | 26 | 1.3 s | 67 ns | 8 µs |
| Lineage | 34 | 3.4 s | 115 ns | 10 µs |
| Grid | 84 | 9.6 s | 128 ns | 28 µs |

So pass the edges that you already have to `build`. An `add_edge` that would take the labels past twice their size when last built rebuilds them, and that call takes about as long as a build. The build is made for large graphs, and takes about 5 µs for one of four nodes, and 0.4 ms for 400.

At its peak, a build takes up to about twice the memory of its list of edges and the finished index. Unrelated graphs take up to about twice as long to build together as apart.

One node's label can be long even when the average is short. A node that feeds a million others lists about half of them. Adding its edges one at a time takes 1 s if they go to higher and higher numbers, but up to 16 s in other orders, because the label is kept sorted. That time grows with the square of their number.

A query between two very long labels may be slower than a plain search. From a node that feeds 100,000 others to one that reads 100,000 different ones, it takes 0.9 ms, and with a million of each, 15 ms.

Most queries are settled by a 64-byte sketch of each label, and the rest read the labels. Sketches can name about a million hubs, so in a larger graph more of the queries whose answer is yes take the slower way.

The hubs are chosen by an estimate, so nothing guarantees that labels are short. A well-connected graph with no loops or bottlenecks can need hundreds of entries a node, or more. The estimate can also miss a bottleneck of many steps that each have side edges, if what feeds it comes in pieces of thousands of nodes. One such graph of 200,000 nodes takes 78 entries a node. And ties are broken by a fixed shuffle, so someone who can choose how nodes are numbered or joined can make a chain of 20,000 take 5,000 entries a node.

### Additions
When additions turn a node into a bottleneck, the index makes it a heavier hub, without a rebuild. So growing a workflow of 100 stages takes about 10 builds of the result, whether a stage has 100 tasks or 5,000. Giving a job's replacement its 100,000 inputs takes about two.

That goes by an estimate too, and doesn't help a graph that's dense throughout. Rolling windows of 365 days take about 40 builds to add. Wide stages that are joined by a few steps in a row take about 30 if all their edges are shuffled.

### Removals
A removal first searches for a way around each edge. If there always is one, the labels stay as they were. Otherwise it mends the labels of the nodes that relied on a hub which may no longer get across. Once its work nears that of a build, it builds instead, and it also rebuilds if the labels would pass twice their size when last built. Even then, a call that loses no reachability keeps the old labels.

bench/removals.stet removes 1,000 random edges one at a time, with queries in between. Then it starts again to disconnect 100 nodes, including the one with the most successors, and again for each of several lists. slow/removals.sh runs it. That fails if any call takes three builds, or if the warehouse's 1,000 removals take ten builds or have a median of a millisecond.

| Graph | Build | One edge, median | All 1,000 | One node, median | A list of 100 | A list of half the edges | The longest call |
|-|-:|-:|-:|-:|-:|-:|-:|
| Warehouse | 0.98 s | 0.1 ms | 1.6 s | 1.2 ms | 20 ms | 0.85 s | 1.4 s |
| Package catalog | 0.82 s | 0.4 ms | 0.8 s | 2.5 ms | 39 ms | 0.39 s | 1.0 s |
| Pipeline runs | 0.66 s | 8 ms | 13 s | 34 ms | 1.0 s | 0.09 s | 1.0 s |

These were measured later than the tables above, when the machine was slower. Mending uses one core, so with many more than four, the longest call is a larger multiple of a build.

A cut takes longer the more nodes lose something, even if each loses little. So cutting one node off from a loop that has most of the graph costs a build, and so may retiring a node from a dense graph, even one that feeds nothing. Removing an edge also reads the other edges of its two ends, at about 6 ms for a million, so remove many edges of one node in a single call.

A node that reads or feeds much of the graph has a long label, which most cuts have to rewrite. The warehouse's 1,000 removals take about 3 builds with a monitor that reads every node, and about 6 with a start node and an end node.

### Setting inputs
`set_inputs` adds the new edges one at a time, from the lowest number up, and then removes the old ones as a list. So it costs what those calls do, and may rebuild the labels as they may. It also reads both lists, which takes 0.14 s for a million inputs that all stay.

bench/inputs.stet changes an input or two of 1,000 nodes in the warehouse. slow/inputs.sh runs it, and fails if `set_inputs` takes half as long again as the separate calls do in their quicker order.

| Way | Median | All 1,000 |
|-|-:|-:|
| `set_inputs` | 0.14 ms | 0.42 s |
| Separate calls, adding first | 0.14 ms | 0.42 s |
| Separate calls, removing first | 0.19 ms | 0.75 s |

It then makes all million nodes the inputs of one. That takes 2 s for a new node, 3 s for one in the first layer, and 4 s for one in the middle.

## What's proved
These are proved of the very code that you call. They hold for any graph, with or without loops, after any mix of additions, removals, new inputs and rebuilds. They say what's true once a call returns. Except for the three calls in the last rule, it's only tested that a call does return.
- The index has exactly the edges that it was given and that haven't been removed, and **`reaches` says yes exactly when following them leads from one node to the other.**
- `path` gives a path exactly when there is one. It starts and ends where you asked, each step is an edge, and no path has fewer.
- `add_edge` adds just that edge, so whatever reached its start now reaches whatever its end did, and no other answer changes. It returns false exactly when the edge creates no new reachability, and then the labels stay as they were.
- Each of the three removals takes away just the edges that it names. `remove_edges` and `disconnect` return how many went, and a disconnected node reaches and is reached by only itself.
- `remove_edge` says `:absent` exactly when there was no such edge, and then changes nothing. It says `:cut` exactly when some node no longer reaches what it did.
- **A removal that loses no reachability leaves every label as it was.**
- **After `set_inputs`, the node's inputs are exactly those listed, and no other edge has come or gone.** Its two numbers are exactly how many edges came and went. If every node reaches just what it did, the labels stay as they were.
- `successors` and `predecessors` list exactly a node's direct edges, in increasing order without repeats.
- `rebuild` changes no edge and no answer.
- After `build` or `rebuild`, no entry is implied by the others: a query between a node and one of its hubs finds no shared hub but that one.
- `node_count`, `edge_count` and `entry_count` are exact.
- `hubs_reached_by` and `hubs_reaching` list, in increasing order, only hubs that the node reaches or that reach it.
- A call fails exactly when a node or a count is out of range, and a failure changes nothing. Which number the failure names is only tested.
- `reaches`, `hubs_reached_by` and `hubs_reaching` always finish, and never panic.

The compiler also checks that building or changing an index uses no clock, randomness or other outside input, so the same calls in the same order give the same labels.

The proofs take as given the claims of Stet's own libraries, and that a parallel loop has the result of a plain one. They say nothing about time or memory. A program that imports the package doesn't repeat these proofs, unless one of its own claims relies on them. Then its first proof takes a few minutes, as slow/importer_claim.sh does.

## What's only tested
- **That `build`, `rebuild`, `add_edge`, `add_node`, `set_inputs`, `path`, `successors`, `predecessors` and the removals finish without a panic.** The two places where the code panics on purpose are proved never to be reached. But many list indexes and sums are only checked at run time, so a slip there would panic, and not give a wrong answer. That goes for the sum in `entry_count` too.
- The labels are the same on 1, 2, 3 and 8 cores, after a build, additions, removals and new inputs (test/cores.sh). The order of the edges given to `build` doesn't change them, and after `rebuild` they're those of a fresh build.
- A removal that would more than double the labels rebuilds them.
- If `set_inputs` gains reachability and loses none, the labels are those that its additions alone would give. If several of its numbers are unknown, it names the node, or else the first in the list. How long it takes is only measured.
- An addition brings no entry that the others imply, though it may make older ones redundant. It rebuilds the labels only if they would more than double.
- Time and memory stay in bounds on the awkward graphs in tests/costs, at fixed sizes and at random ones. On other graphs, they're only measured.
  - A build takes at most three times the memory of its edges and its index (test/build_memory.sh). Putting a busy node on a loop at most doubles the memory, and triples the time (test/looped_store.sh).
  - Unrelated graphs take at most three times as long to build together as apart (test/build_time.sh).
  - A thousand removals beside a monitor, or a start and an end, take under 30 builds (test/removal_time.sh), and so does adding wide stages or a job's replacement (test/growth_time.sh).
- Labels are short on the graphs of bench/main.stet, whether they're built at once or grown. They're also short on 400 random graphs that a few nodes cut apart, and additions to some of those don't slow down as they grow (test/scaling.sh). Nothing is proved about how well the hubs are chosen, or how many queries the sketches settle.

The tests also compare the index with a plain search, on every graph of four nodes and on random larger ones, and test/many_hubs.sh does so on a graph that has more hubs than the sketches have tags. They check that it gives the very same labels, answers and paths as a slower, plain version in tests/plain, after a build, additions and a rebuild. After removals or new inputs, the answers and paths have to be the same, and the labels once they're rebuilt. test/compare.sh does that on all the graphs above at a smaller size, and slow/compare.sh on the first three at full size and on others of up to two million nodes.

## The code
reachability.stet names what you can import, src/index.stet has the calls and their claims, and proved.stet has laws about several calls. The rest is in src/ too. A function there that has a `proved require` has to be `internal`, or every program that imports the package would prove all of it again, which test/importer.sh would notice.

Each packed structure keeps what it stands for as plain lists, in a proof-only field that takes no memory, and its type's claims tie the two together. To read a file without its proofs, run `stet doc FILE --code`.

| Files | What they do |
|-|-|
| digraph, links | Store the edges. |
| ranking, components | Weigh the hubs, taking each loop as one node. |
| labels, label_table, layout, header, intersection | Store the labels and their sketches, and answer queries. |
| building, drafts, shards, deliveries, sketching | Build the labels in batches of hubs, and draw the sketches. |
| searching, finds, marks, visit_set | Search from the hubs of a batch. |
| crossing, members | Spread hubs across an added edge. |
| reweighing, raising | Notice a node that additions have made a bottleneck, and make it a heavier hub. |
| affected, routes, mending, holders, node_set | Find the labels that a cut affects, and mend them. |
| budget | Decides when a removal should turn to a build. |
| paths, path_search | Find paths, and ways around removed edges. |
| buckets, impossible | A counting sort, and a panic that its callers have to rule out. |

These are only for proofs.

| File | What it says |
|-|-|
| walks | What it means for one node to lead to another. |
| coverage | Why two connected nodes share a hub. |
| ranked | Which hubs a label needs. |
| batches | Why a batch adds just those. |
| growth | Why the labels keep up with a new node or edge. |
| loss | Which pairs of nodes a removal leaves alone. |
