# Notes

## Open questions about the spec
- Does a node reach itself when it isn't on a loop? The spec doesn't say. Here it does, as it would in a plain search that starts there.
- Do additions have to remove older entries that they make redundant? Here they don't. Those stay until the labels are next rebuilt.
- How short do labels have to be, and can the graph come from someone hostile? The spec gives no bound. Here the hubs are chosen by an estimate and a fixed shuffle, which a graph that's made for the purpose can defeat, until it runs out of memory. The alternatives are a seed that the caller keeps secret, or a limit on entries at which a build fails.
- Does adding millions of edges to one node, in any order, have to be quick? Here each one moves part of that node's sorted label. Avoiding that would mean that `hubs_reached_by` and `hubs_reaching` return a copy.

## What must always hold
1. I'm told that one node leads to another exactly when a plain search of my edges finds a way, with or without loops, and after any additions.
2. A path that I'm given starts and ends where I asked, uses only edges that I supplied, and is as short as any. I get one whenever there is one.
3. An edge that creates no new reachability adds no label entries.
4. The same input in the same order always gives me the same labels, on any number of cores.
5. Freshly built labels have no entry that the others already imply.
6. The size that the index reports is the size that it has.
7. A node that doesn't exist is refused, and the index stays as it was.

## Other rules
- An addition rebuilds the labels if it would take them past twice their size when last built, where each node added since counts as two entries. An edge that creates no new reachability never does.
