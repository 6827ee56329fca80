# Notes

## Open questions about the spec
None.

## What must always hold
1. I'm told that one node leads to another exactly when a plain search of my remaining edges finds a way, with or without loops, and after any mix of additions and removals.
2. A path that I'm given starts and ends where I asked, uses only edges that I supplied and haven't removed, and is as short as any. I get one whenever there is one.
3. An edge that creates no new reachability adds no label entries.
4. A call that removes edges but loses no reachability leaves every label as it was.
5. The same calls in the same order always give me the same labels, on any number of cores.
6. Freshly built labels have no entry that the others already imply. After a rebuild, they're those of a fresh build from the same nodes and the remaining edges.
7. No label lists a hub that isn't connected to its node in that direction.
8. The size that the index reports is the size that it has.
9. A node that doesn't exist is refused, even in a list of edges, and the index stays as it was.

## Other rules
- Every node reaches itself, whether or not it's on a loop.
- Entries that additions or removals have made redundant may stay until the labels are next rebuilt.
- An addition or a removal rebuilds the labels if it would take them past twice their size when last built, where each node added since counts as two entries. A removal may also rebuild them where that's quicker. A call that changes no reachability never does.
- Graphs aren't hostile, and labels have no promised size.
- Giving one node a million edges out of order may be slow.
- A count of nodes that doesn't fit in memory may stop the program.
