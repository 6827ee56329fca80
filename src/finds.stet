// The nodes that some hubs got to, in one direction.
import ./buckets { Buckets, Tally, lays_out }
import ./links { Node }
import ./walks { is_distinct }

// A search gets to a node. Its hub is given by its place in the group.
pub data Visit { node: Node, member: u32 }

pub spec fn are_distinct(visits: [Visit]) -> Bool {
  every j in 0..visits.size {
    every i in 0..j { visits[i] != visits[j] }
  }
}

// The nodes of the hub at `at` are `nodes[bounds[at]..bounds[at + 1]]`, nearest first, so they
// begin with the hub itself.
pub type Finds {
  pub readonly bounds: List<Size>,
  pub readonly nodes: List<Node>,
  // For each of those, 128 at the hub itself, and half as much for each link from it, down to 1.
  pub readonly nearness: List<u8>,
  pub readonly lists: ProofOnly<List<List<Node>>>,
}
  claim lays_out(@bounds, @nodes, @lists) and @bounds[@lists.size] == @nodes.size
  claim every list in @lists { is_distinct(list) }

pub fn Finds.new() -> Finds {
  claim result.lists.size == 0

  Finds { bounds: [0], nodes: [], nearness: [], lists: proof_only([]) }
}

pub inline fn Finds.count(self, at: Size) -> Int { @bounds[at + 1] - @bounds[at] }

pub inline fn Finds.nodes_of(self, at: Size) -> [Node] {
  claim at < @lists.size and result == @lists[at]

  @nodes[@bounds[at]..@bounds[at + 1]]
}

// Adds a group's visits, sorted by hub. Each has a nearness.
internal fn Finds.add(edit self, visits: [Visit], nearness: [u8], hub_count: Size) {
  spec first = old @lists.size

  proved require are_distinct(visits)
  claim @lists.size == first + hub_count and (old @lists).is_prefix_of(@lists)
  claim every visit: Visit {
    if visit.member < hub_count {
      @lists[first + visit.member].has(visit.node) == visits.has(visit)
    }
  }

  var tally = Tally.new(hub_count)
  for at, visit in visits {
    invariant tally.keys == visits[..at].map(done => Int(done.member))

    tally.count(visit.member)
  }

  var by_hub = Buckets<Node>.of(tally, 0), nearness_by_hub = Buckets<u8>.of(tally, 0)
  for at, visit in visits {
    invariant nearness_by_hub.keys == by_hub.keys and nearness_by_hub.counted == by_hub.counted
    invariant by_hub.lists.size == hub_count and every list in by_hub.lists { is_distinct(list) }
    invariant every other: Visit {
      if other.member < hub_count {
        by_hub.lists[other.member].has(other.node) == visits[..at].has(other)
      }
    }

    by_hub.put(visit.member, visit.node)
    nearness_by_hub.put(visit.member, nearness[at])
  }

  lists = by_hub.lists
  (starts, nodes) = by_hub.finish()
  @nearness.extend(nearness_by_hub.finish().1)
  @append(starts, nodes, lists)
}

fn Finds.append(edit self, starts: [Size], nodes: [Node], lists: ProofOnly<List<List<Node>>>) {
  proved require lays_out(starts, nodes, lists) and every list in lists { is_distinct(list) }
  claim @lists == old @lists + lists

  offset = @nodes.size
  for start in starts[1..] { @bounds.push(offset + start) }
  @nodes.extend(nodes[..starts[starts.size - 1]])
  @lists = proof_only(@lists + lists)
}
