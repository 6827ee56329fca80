# Notes

## What must always hold
1. I'm told that one node leads to another exactly when a plain search of my remaining edges finds a way, with or without loops, and after any mix of changes.
2. A path that I'm given starts and ends where I asked, uses only edges that I supplied and haven't removed, and is as short as any. I get one whenever there is one.
3. A call that adds or removes edges but changes no reachability leaves every label as it was. If it creates some reachability and loses none, the labels change only as its additions alone would change them.
4. The same calls in the same order always give me the same labels, on any number of cores and however busy the machine is.
5. Freshly built labels have no entry that the others already imply. After a rebuild, they're those of a fresh build from the same nodes and the remaining edges.
6. No label lists a hub that isn't connected to its node in that direction.
7. The size that the index reports is the size that it has.
8. A node that doesn't exist is refused, even in a list of edges or of inputs, and the index stays as it was.
9. After I set a node's inputs, they're exactly those that I listed, and no other edge has come or gone.

## Other rules
- An addition that creates reachability may make one of its ends a heavier hub, which takes some entries out of that node's labels and lists it in others.
- Each node added since the last build counts as two entries of that build, so it raises by four the size at which the labels are rebuilt.
