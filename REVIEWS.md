# Reviews

## 2027-01-07, at 3b5bb88
I found no wrong answer and no panic. I found two inputs on which adding edges takes minutes, where building the same graph takes under a second. Times are from `stet build`, on four cores that run the benchmarks about half as fast as README.md says. The runs of over five minutes had one core each, and ran side by side.

### Bugs
**1. Growing a workflow a stage at a time takes minutes.** Each stage fans out to many tasks, and one step then collects them, as in a map and reduce or a daily partitioned job.

```stet
var index = Index.build(1, []), step = 0
for _ in 0..100 {
  var tasks = List<Int>()
  for _ in 0..width {
    task = index.add_node()
    index.set_inputs(task, [step])
    tasks.push(task)
  }

  step = index.add_node()
  index.set_inputs(step, tasks)
}
```

| `width` | Edges | Growing it | For each edge | `build` of the same edges |
|-:|-:|-:|-:|-:|
| 250 | 50,000 | 1.4 s | 28 µs | 0.03 s |
| 1,000 | 200,000 | 13 s | 65 µs | 0.10 s |
| 2,000 | 400,000 | 44 s | 109 µs | 0.24 s |
| 5,000 | 1,000,000 | **336 s** | 336 µs | 0.68 s |

It should take seconds. README.md gives 3 to 28 µs an edge for graphs of a million edges or more, and most other shapes that I grew took under 20 builds. No limit in NOTES.md covers it: no node has over 10,000 edges, they come in increasing order, and the labels were never over 21 entries a node at the end of a stage. Instead the time for each edge grows with the width, and one stage took 14 s. `add_edge` in place of `set_inputs` takes as long at a width of 1,000.

**2. Giving a second job the inputs of a first takes minutes, if both feed the same nodes.** That's what happens when a job's replacement is deployed beside it.

```stet
k = 100_000
(job, replacement) = (2 * k, 2 * k + 1)
var edges = List<(Int, Int)>()
for i in 0..k { edges.extend([(i, job), (job, k + i), (replacement, k + i)]) }
var index = Index.build(2 * k + 2, edges)
index.set_inputs(replacement, List.filled_by(k, i => i))
```

It should take about a second. The call adds one entry for each input, and a fresh build of the result takes 0.2 s. NOTES.md allows a million inputs to be slow, which README.md puts at 2 to 12 s, but this is a tenth as many, in increasing order. Instead the one call took **507 s**, and a loop of `add_edge` took 509 s. On an idle machine I stopped it after 250 s. The time is erratic in `k`: 0.9 s at 10,000, 0.5 s at 20,000, 15 s at 40,000 and 2.3 s at 50,000, where each build takes under 0.1 s.

### Named gaps, for the owner to decide
- **Is it acceptable that a long list of inputs costs many builds?** A million new inputs took 4 to 23 s on the warehouse, against 2 s for a build. README.md gives such times, but bug 2 shows that they aren't the worst.
- **Should the speed of additions be tested on more shapes?** README.md says that time isn't proved, and is tested only on some graphs. Both bugs are in that gap.

Two other named limits behave as described, and the owner has settled them. A node's million edges, shuffled, took 28 s to add. Forty removals from a loop of a million nodes took 1.8 s. I didn't try a count of nodes that doesn't fit in memory, or a hostile numbering.

### What I tried
- About 7,800 random sessions of 150 to 5,000 steps, in eight styles of graph and from 0 to about 6,000 nodes, against a plain search. They mixed `add_node`, `add_edge`, `set_inputs` and all three removals, with loops, repeats and edges to self. I checked results, answers, shortest paths and sizes, and that a rebuild matches a fresh build. On the small ones I also checked that labels stay when no reachability changes, and that an addition brings no implied entry. Six large ones gave the same labels on 1, 3 and 8 cores.
- Nineteen shapes of 100,000 nodes, such as barriers, rings, ladders, rolling windows, commit histories and the three workloads. Each was built, grown in four ways, cut, halved, asked for paths and given lists of 25,000 inputs.
- The empty graph, numbers from the least Int to the greatest, a copy of an index that's then changed, and 200,000 cuts and repairs of one chain, which didn't slow down or grow its labels.
- The demo, slow/inputs.sh and slow/removals.sh, whose times are within their limits.
