# Reviews

## 2027-01-07, at 3b5bb88
I found no wrong answer and no panic. I found two inputs on which adding edges takes minutes, where building the same graph takes under a second. Times are from `stet build`, on four cores that run the benchmarks about half as fast as README.md says. The runs of over five minutes had one core each, and ran side by side.

### Bugs
**1. Growing a workflow a stage at a time takes minutes.** Each stage fans out to many tasks, and one step then collects them, as in a map and reduce or a daily partitioned job.

```stet
var index = Index.build(1, []), step = 0
for _ in 0..100 {
  var tasks = List<Int>()
  for _ in 0..width {
    task = index.add_node()
    index.set_inputs(task, [step])
    tasks.push(task)
  }

  step = index.add_node()
  index.set_inputs(step, tasks)
}
```

| `width` | Edges | Growing it | For each edge | `build` of the same edges |
|-:|-:|-:|-:|-:|
| 250 | 50,000 | 1.4 s | 28 µs | 0.03 s |
| 1,000 | 200,000 | 13 s | 65 µs | 0.10 s |
| 2,000 | 400,000 | 44 s | 109 µs | 0.24 s |
| 5,000 | 1,000,000 | **336 s** | 336 µs | 0.68 s |

It should take seconds. README.md gives 3 to 28 µs an edge for graphs of a million edges or more, and most other shapes that I grew took under 20 builds. No limit in NOTES.md covers it: no node has over 10,000 edges, they come in increasing order, and the labels were never over 21 entries a node at the end of a stage. Instead the time for each edge grows with the width, and one stage took 14 s. `add_edge` in place of `set_inputs` takes as long at a width of 1,000.

**2. Giving a second job the inputs of a first takes minutes, if both feed the same nodes.** That's what happens when a job's replacement is deployed beside it.

```stet
k = 100_000
(job, replacement) = (2 * k, 2 * k + 1)
var edges = List<(Int, Int)>()
for i in 0..k { edges.extend([(i, job), (job, k + i), (replacement, k + i)]) }
var index = Index.build(2 * k + 2, edges)
index.set_inputs(replacement, List.filled_by(k, i => i))
```

It should take about a second. The call adds one entry for each input, and a fresh build of the result takes 0.2 s. NOTES.md allows a million inputs to be slow, which README.md puts at 2 to 12 s, but this is a tenth as many, in increasing order. Instead the one call took **507 s**, and a loop of `add_edge` took 509 s. On an idle machine I stopped it after 250 s. The time is erratic in `k`: 0.9 s at 10,000, 0.5 s at 20,000, 15 s at 40,000 and 2.3 s at 50,000, where each build takes under 0.1 s.

### Named gaps, for the owner to decide
- **Is it acceptable that a long list of inputs costs many builds?** A million new inputs took 4 to 23 s on the warehouse, against 2 s for a build. README.md gives such times, but bug 2 shows that they aren't the worst.
- **Should the speed of additions be tested on more shapes?** README.md says that time isn't proved, and is tested only on some graphs. Both bugs are in that gap.

Two other named limits behave as described, and the owner has settled them. A node's million edges, shuffled, took 28 s to add. Forty removals from a loop of a million nodes took 1.8 s. I didn't try a count of nodes that doesn't fit in memory, or a hostile numbering.

### What I tried
- About 7,800 random sessions of 150 to 5,000 steps, in eight styles of graph and from 0 to about 6,000 nodes, against a plain search. They mixed `add_node`, `add_edge`, `set_inputs` and all three removals, with loops, repeats and edges to self. I checked results, answers, shortest paths and sizes, and that a rebuild matches a fresh build. On the small ones I also checked that labels stay when no reachability changes, and that an addition brings no implied entry. Six large ones gave the same labels on 1, 3 and 8 cores.
- Nineteen shapes of 100,000 nodes, such as barriers, rings, ladders, rolling windows, commit histories and the three workloads. Each was built, grown in four ways, cut, halved, asked for paths and given lists of 25,000 inputs.
- The empty graph, numbers from the least Int to the greatest, a copy of an index that's then changed, and 200,000 cuts and repairs of one chain, which didn't slow down or grow its labels.
- The demo, slow/inputs.sh and slow/removals.sh, whose times are within their limits.

## 2027-01-07, second review, at 1ed6106
The first review's bugs were in additions, so I looked at builds, removals, queries and memory. I found no wrong answer and no panic. I found a build that takes over 16 GB where half of one would do, and two more inputs that take minutes where seconds would do. Times are from `stet build`, on four cores, with one run at a time. The code hasn't changed since the first review, so its two bugs are still open.

### Bugs
**1. One edge that makes a loop of two nodes takes a build from 0.5 GB to over 16 GB.** Two thousand jobs write to a store that has many readers, and a cleanup job both reads and writes it. The same catalog has a long chain, such as a history of versions, and some unused nodes. Neither is joined to the store.

```stet
(steps, readers) = (1_000_000, 500_000)
var edges = List.filled_by(steps - 1, i => (i, i + 1))
first = steps + 5000  // The 5,000 nodes before this have no edges.
(cleanup, store) = (first + 6000, first + 6001)
for i in 0..2000 {
  (job, raw) = (first + i, first + 2000 + 2 * i)
  edges.extend([(raw, job), (raw + 1, job), (job, store)])
}

for i in 1..=readers { edges.push((store, store + i)) }
edges.extend([(cleanup, store), (store, cleanup)])  // The second makes the loop.
index = Index.build(store + readers + 1, edges)
```

| `steps` | `readers` | Edges | Without the last edge | With it |
|-:|-:|-:|-:|-:|
| 1 | 500,000 | 506,002 | | 0.2 s, 0.14 GB |
| 50,000 | 500,000 | 556,001 | 0.25 s, 0.16 GB | **23 s, 13.7 GB** |
| 1,000,000 | 100,000 | 1,106,001 | | 7.7 s, 2.9 GB |
| 1,000,000 | 500,000 | 1,506,001 | 1.6 s, 0.55 GB | **I stopped it at 16 GB**, after 30 s |

It should take about what it does without that edge. The limits on long labels and on a count of nodes that doesn't fit don't cover it: in the second row the finished index has under 5 entries a node, and one entry fewer than without the loop. On a machine with less memory, the caller's program would be stopped.

An index that's in use can hit it too. In the last row, adding the loop by `add_edge` takes 8 ms. After that, I stopped `rebuild` at 16 GB, and in another run `remove_edges` of the last 100,000 readers' edges took 31 s and 15 GB.

It's erratic in the sizes and the numbering. Without the unused nodes, the last row takes 3.2 GB, and with a tree of 5,000 nodes in their place it again passes 16 GB. I didn't see it with the three workloads or the lineage shape in place of the chain.

**2. One node that reads every dataset makes removals elsewhere in the warehouse 300 times slower.** An audit, a backup or a monitor is such a node.

```stet
graph = Workload.warehouse.graph(100.0)  // From bench/workloads.stet.
monitor = graph.node_count
edges = graph.edges + List.filled_by(monitor, node => (node, monitor))
var index = Index.build(monitor + 2, edges), rng = random.new(1)
for _ in 0..1000 {
  (from, to) = graph.edges[rng.below(graph.edges.size)]
  index.remove_edge(from, to)
}
```

| | Build | All 1,000 | Median | Calls of over half a build |
|-|-:|-:|-:|-:|
| Without the monitor's edges | 1.2 s | 1.1 s | 0.13 ms | 0 |
| With them | 1.4 s | **388 s** | 5.3 ms | 265 |

It should take seconds. README.md says that a cut takes longer the more nodes lose something, or if its own ends have many edges. But no removed edge touches the monitor, every node still reaches it, and the same 969 cuts lose the very same pairs in both runs. No one call took two builds, but together they took about 270, where slow/removals.sh allows the plain warehouse ten.

Milder graphs do it too. The first 50 of those removals take 0.04 s on the plain warehouse. They take 12 s if the monitor reads only the last layer. They take 37 s, with a median of a whole build, if a start node feeds every node that has no inputs and an end node reads every node that has no readers, as in many workflows.

**3. Two graphs that each build in about a second take minutes when they're in one index, with no edge between them.** One is a long chain, and the other is dense.

```stet
(steps, size) = (1_000_000, 4000)
var edges = List.filled_by(steps - 1, i => (i, i + 1))
for to in 0..size {
  for from in 0..size { edges.push((steps + from, steps + to)) }
}

index = Index.build(steps + size, edges)
```

The chain alone takes 1.4 s.

| The dense part | Its edges | Alone | Beside the chain |
|-|-:|-:|-:|
| Five tables of 3,650 days, where each day reads the 365 before it | 6 million | 0.9 s | 21 s |
| 5,000 days, where each reads all those before it | 12 million | 1.8 s | 36 s |
| 3,000 nodes that all read each other | 9 million | 0.4 s | 58 s |
| 4,000 nodes that all read each other, as above | 16 million | 0.7 s | **140 s** |

It should take about the sum of the two, since the labels are no longer: in the last row, the dense part has 2 entries a node either way. The first two rows are the likelier graphs, and take only tens of seconds, so I put this last. It's milder beside the lineage shape, at up to 12 s, and I didn't see it beside the warehouse.

### Named gaps, for the owner to decide
- **May a query take longer than a plain search?** README.md says that one node's label can be long, and what that costs additions, but not what it costs queries. Let node 0 feed nodes 2, 4, 6 and so on, and let 3, 5, 7 and so on feed node 1. With 100,000 of each, `reaches(0, 1)` takes 0.8 ms, and a plain search takes 0.6 ms. With a million it takes 12 ms. The benchmarks' queries take about 0.1 µs.
- **Should a build's peak memory have a limit, and a test?** README.md says that the proofs don't cover memory, and gives peaks only for the benchmarks. Bug 1 is in that gap.
- **May retiring a node that feeds nothing cost a build?** README.md warns of that for a large loop, but it happens without loops too. In 50 layers of 100 nodes, where each reads the whole layer before, adding a node with one input and disconnecting it takes 0.18 s on average, against 0.2 s for a build.

### What I tried
- About 130 builds, for time and peak memory. Most put two or three unrelated graphs in one index: the benchmarks' graphs, rolling windows, all-to-all layers, cliques, and a busy node on a loop.
- Paths, single removals, and adding and retiring a leaf, on 22 graphs. They included dense ones, and the workloads with a node that feeds or reads all the others. No path took over 25 ms.
- A tree of 20 million nodes, and a path of 5 million. An index grown from empty to 2.5 million nodes, which is more than the sketches have tags for, and then 10,000 of them disconnected. On the tree and the grown index, answers from sampled nodes matched a plain search.
- 400,000 calls of `set_inputs` on a small warehouse. Its labels, memory and speed stayed level, and sampled answers matched a plain search.
- Thirty-two indexes built, changed and rebuilt at once inside `parallel.map`. They matched a plain search, and had the same sizes as when run one at a time.
- All of it from a separate project that got the package by `stet add`, where I also printed both failures and the results of `remove_edge` and `set_inputs`. I didn't try a build for the browser, and didn't check README.md's list of what's proved again.
