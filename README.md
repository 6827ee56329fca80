# reachability

A Stet package that answers whether one node of a directed graph leads to another, from short per-node labels.
