# Notes

## Open questions about the spec
None.

## What must always hold
1. I'm told that one node leads to another exactly when a plain search of my remaining edges finds a way, with or without loops, and after any mix of additions and removals.
2. A path that I'm given starts and ends where I asked, uses only edges that I supplied and haven't removed, and is as short as any. I get one whenever there is one.
3. An edge that creates no new reachability adds no label entries.
4. A call that removes edges but loses no reachability leaves every label as it was. If it also adds edges that create reachability, the labels change only as those additions alone would change them.
5. The same calls in the same order always give me the same labels, on any number of cores and however busy the machine is.
6. Freshly built labels have no entry that the others already imply. After a rebuild, they're those of a fresh build from the same nodes and the remaining edges.
7. No label lists a hub that isn't connected to its node in that direction.
8. The size that the index reports is the size that it has.
9. A node that doesn't exist is refused, even in a list of edges or of inputs, and the index stays as it was.
10. After I set a node's inputs, they're exactly those that I listed, and no other edge has come or gone. Rules 1 and 2 hold as soon as the call returns.

## Other rules
- Every node reaches itself, whether or not it's on a loop.
- Entries that additions or removals have made redundant may stay until the labels are next rebuilt.
- An addition that creates reachability may make one of its ends a heavier hub, which takes some entries out of that node's labels and lists it in others.
- An addition or a removal rebuilds the labels if it would take them past twice their size when last built, where each node added since counts as two entries. A removal may also rebuild them where that's quicker. A call that changes no reachability never does.
- If several numbers are unknown when I set a node's inputs, the refusal names the node itself, or else the first of them in the list.
- Graphs aren't hostile, and labels have no promised size.
- Giving one node a million edges out of order, or a million inputs in one call, may be slow.
- A count of nodes that doesn't fit in memory may stop the program.
