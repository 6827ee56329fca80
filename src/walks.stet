// What it means for one node to lead to another, with the facts about that which the proofs use.
// Nothing here is compiled.

// For each node, the nodes that are one step away in some direction.
pub type Rows = [List<u32>]

pub spec fn is_link(links: Rows, from: Int, to: Int) -> Bool {
  0 <= from < links.size and any next in links[from] { next == to }
}

pub spec fn stays_inside(links: Rows) -> Bool {
  every targets in links {
    every next in targets { next < links.size }
  }
}

// No node has the same link twice.
pub spec fn has_no_repeats(links: Rows) -> Bool {
  every targets in links { is_distinct(targets) }
}

pub spec fn is_distinct(nodes: [u32]) -> Bool {
  every j in 0..nodes.size {
    every i in 0..j { nodes[i] != nodes[j] }
  }
}

pub spec fn is_increasing(nodes: [u32]) -> Bool {
  every j in 0..nodes.size {
    every i in 0..j { nodes[i] < nodes[j] }
  }
}

pub spec fn holds_exactly(links: Rows, edges: [(Int, Int)]) -> Bool {
  stays_inside(links) and every a in 0..links.size {
    every b in 0..links.size { is_link(links, a, b) == edges.has((a, b)) }
  }
}

// They're the same edges, followed in opposite directions.
pub spec fn are_opposite(links: Rows, back_links: Rows) -> Bool {
  links.size == back_links.size
    and stays_inside(links)
    and stays_inside(back_links)
    and every a in 0..links.size {
      every b in 0..links.size { is_link(links, a, b) == is_link(back_links, b, a) }
    }
}

// The later links are the earlier ones, and one more.
pub spec fn adds_link(before: Rows, after: Rows, from: Int, to: Int) -> Bool {
  after.size == before.size and every a in 0..after.size {
    every b in 0..after.size {
      is_link(after, a, b) == (is_link(before, a, b) or (a == from and b == to))
    }
  }
}

// The later links are the earlier ones, without these.
pub spec fn removes_links(before: Rows, after: Rows, gone: [(u32, u32)]) -> Bool {
  after.size == before.size and every a: u32 {
    every b: u32 {
      is_link(after, a, b) == (is_link(before, a, b) and not gone.has((a, b)))
    }
  }
}

// With no repeats, the sizes of the rows add up to the number of pairs that are linked.
pub proof fn counts_pairs(links: Rows) {
  require stays_inside(links), has_no_repeats(links)
  claim links.sum(targets => targets.size) == range_list(0, links.size)
    .sum(from => range_list(0, links.size).count(to => is_link(links, from, to)))

  prove every from in 0..links.size {
    links[from].size == range_list(0, links.size).count(to => is_link(links, from, to))
  } by {
    counts_members(links[from], links.size)
  }
}

pub spec fn lists_node(nodes: [u32], node: Int) -> Bool {
  any other in nodes { other == node }
}

pub proof fn counts_members(nodes: [u32], node_count: Int) {
  require is_distinct(nodes), every node in nodes { node < node_count }
  claim nodes.size == range_list(0, node_count).count(node => lists_node(nodes, node))
  decreases nodes.size

  if nodes.size == 0 { return }
  earlier = nodes[..nodes.size - 1]
  counts_members(earlier, node_count)
  count_differs_at(
    range_list(0, node_count),
    nodes[nodes.size - 1],
    node => lists_node(nodes, node),
    node => lists_node(earlier, node),
  )
}

pub spec data Steps { count: Int }

// Whether a plain search that starts at one node would find the other.
pub spec fn leads(links: Rows, from: Int, to: Int) -> Bool {
  opaque
  any steps: Steps { leads_within(links, from, to, steps.count) }
}

pub spec fn leads_within(links: Rows, from: Int, to: Int, steps: Int) -> Bool {
  decreases steps

  if from == to { return true }
  if steps <= 0 { return false }
  any before in 0..links.size {
    is_link(links, before, to) and leads_within(links, from, before, steps - 1)
  }
}

// It runs from one node to the other, and each of its steps is a link.
pub spec fn is_path(links: Rows, path: [Int], from: Int, to: Int) -> Bool {
  path.size > 0
    and path[0] == from
    and path[path.size - 1] == to
    and every at in 1..path.size { is_link(links, path[at - 1], path[at]) }
}

// Every link of the first is a link of the second.
pub spec fn is_part_of(links: Rows, more: Rows) -> Bool {
  links.size <= more.size and every a, targets in links {
    every b in targets { is_link(more, a, b) }
  }
}

pub proof fn leads_in_steps(links: Rows, from: Int, to: Int, steps: Steps) {
  require leads_within(links, from, to, steps.count)
  claim leads(links, from, to)
}

pub proof fn leads_to_itself(links: Rows, node: Int) { claim leads(links, node, node) }

pub proof fn leads_one_further(links: Rows, from: Int, before: Int, to: Int) {
  require leads(links, from, before), is_link(links, before, to)
  claim leads(links, from, to)

  prove every steps: Steps {
    if leads_within(links, from, before, steps.count) { leads(links, from, to) }
  } by {
    leads_in_steps(links, from, to, Steps { count: max(steps.count, 0) + 1 })
  }
}

pub proof fn leads_through(links: Rows, from: Int, middle: Int, to: Int) {
  require leads(links, from, middle), leads(links, middle, to)
  claim leads(links, from, to)

  prove every steps: Steps {
    if leads_within(links, middle, to, steps.count) { leads(links, from, to) }
  } by {
    leads_through_within(links, from, middle, to, steps.count)
  }
}

proof fn leads_through_within(links: Rows, from: Int, middle: Int, to: Int, steps: Int) {
  require leads(links, from, middle), leads_within(links, middle, to, steps)
  claim leads(links, from, to)
  decreases steps

  if middle == to { return }
  prove every before in 0..links.size {
    if is_link(links, before, to) and leads_within(links, middle, before, steps - 1) {
      leads(links, from, to)
    }
  } by {
    leads_through_within(links, from, middle, before, steps - 1)
    leads_one_further(links, from, before, to)
  }
}

// A node with no links leads only to itself.
pub proof fn leads_nowhere(links: Rows, from: Int, to: Int) {
  require stays_inside(links), every next in 0..links.size { not is_link(links, from, next) }
  claim leads(links, from, to) == (to == from)

  prove every steps: Steps {
    if leads_within(links, from, to, steps.count) { to == from }
  } by {
    leads_nowhere_within(links, from, to, steps.count)
  }
}

proof fn leads_nowhere_within(links: Rows, from: Int, to: Int, steps: Int) {
  require stays_inside(links), every next in 0..links.size { not is_link(links, from, next) }
  require leads_within(links, from, to, steps)
  claim to == from
  decreases steps

  if steps <= 0 { return }
  prove every before in 0..links.size {
    if leads_within(links, from, before, steps - 1) { before == from }
  } by {
    leads_nowhere_within(links, from, before, steps - 1)
  }
}

// Adding nodes and edges takes no reachability away.
pub proof fn still_leads(links: Rows, more: Rows, from: Int, to: Int) {
  require is_part_of(links, more), leads(links, from, to)
  claim leads(more, from, to)

  prove every steps: Steps {
    if leads_within(links, from, to, steps.count) { leads(more, from, to) }
  } by {
    still_leads_within(links, more, from, to, steps.count)
  }
}

proof fn still_leads_within(links: Rows, more: Rows, from: Int, to: Int, steps: Int) {
  require is_part_of(links, more), leads_within(links, from, to, steps)
  claim leads(more, from, to)
  decreases steps

  if from == to { return }
  prove every before in 0..links.size {
    if is_link(links, before, to) and leads_within(links, from, before, steps - 1) {
      leads(more, from, to)
    }
  } by {
    still_leads_within(links, more, from, before, steps - 1)
    leads_one_further(more, from, before, to)
  }
}

pub proof fn leads_back(links: Rows, back_links: Rows, from: Int, to: Int) {
  require are_opposite(links, back_links), leads(links, from, to)
  claim leads(back_links, to, from)

  prove every steps: Steps {
    if leads_within(links, from, to, steps.count) { leads(back_links, to, from) }
  } by {
    leads_back_within(links, back_links, from, to, steps.count)
  }
}

pub proof fn leads_both_ways(links: Rows, back_links: Rows, from: Int, to: Int) {
  require are_opposite(links, back_links)
  claim leads(links, from, to) == leads(back_links, to, from)

  if leads(links, from, to) { leads_back(links, back_links, from, to) }

  // And the other way.
  if leads(back_links, to, from) { leads_back(back_links, links, to, from) }
}

proof fn leads_back_within(links: Rows, back_links: Rows, from: Int, to: Int, steps: Int) {
  require are_opposite(links, back_links), leads_within(links, from, to, steps)
  claim leads(back_links, to, from)
  decreases steps

  if from == to { return }
  prove every before in 0..links.size {
    if is_link(links, before, to) and leads_within(links, from, before, steps - 1) {
      leads(back_links, to, from)
    }
  } by {
    leads_back_within(links, back_links, from, before, steps - 1)
    leads_one_further(back_links, to, to, before)
    leads_through(back_links, to, before, from)
  }
}

// A new link connects what's behind it to what's ahead of it, and nothing else.
pub proof fn connects_exactly(links: Rows, more: Rows, from: Int, to: Int, a: Int, b: Int) {
  require adds_link(links, more, from, to), stays_inside(links), stays_inside(more)
  require 0 <= from < links.size, 0 <= to < links.size
  claim leads(more, a, b) == leads_with_link(links, from, to, a, b)

  prove every steps: Steps {
    if leads_within(more, a, b, steps.count) { leads_with_link(links, from, to, a, b) }
  } by {
    connects_only_within(links, more, from, to, a, b, steps.count)
  }

  if leads(links, a, b) { still_leads(links, more, a, b) }

  // The way to the new link, across it, and on from it.
  if leads(links, a, from) and leads(links, to, b) {
    still_leads(links, more, a, from)
    still_leads(links, more, to, b)
    leads_one_further(more, a, from, to)
    leads_through(more, a, to, b)
  }
}

pub spec fn leads_with_link(links: Rows, from: Int, to: Int, a: Int, b: Int) -> Bool {
  leads(links, a, b) or (leads(links, a, from) and leads(links, to, b))
}

proof fn connects_only_within(
  links: Rows,
  more: Rows,
  from: Int,
  to: Int,
  a: Int,
  b: Int,
  steps: Int,
) {
  require adds_link(links, more, from, to), stays_inside(more), leads_within(more, a, b, steps)
  claim leads_with_link(links, from, to, a, b)
  decreases steps

  if a == b { return }
  prove every before in 0..more.size {
    if is_link(more, before, b) and leads_within(more, a, before, steps - 1) {
      leads_with_link(links, from, to, a, b)
    }
  } by {
    connects_only_within(links, more, from, to, a, before, steps - 1)

    // The last link is the new one, or it goes on from a way that did or didn't take that.
    leads_to_itself(links, to)
    if is_link(links, before, b) and leads(links, a, before) {
      leads_one_further(links, a, before, b)
    }

    if is_link(links, before, b) and leads(links, to, before) {
      leads_one_further(links, to, before, b)  // This way did take it.
    }
  }
}

// A path is a way there, with one step fewer than it has nodes.
pub proof fn path_leads(links: Rows, path: [Int], from: Int, to: Int) {
  require is_path(links, path, from, to)
  claim leads_within(links, from, to, path.size - 1)
  decreases path.size

  if path.size > 1 {
    path_leads(links, path[..path.size - 1], from, path[path.size - 2])
  }
}

pub proof fn leads_within_more(links: Rows, from: Int, to: Int, steps: Int, more: Int) {
  require leads_within(links, from, to, steps), steps <= more
  claim leads_within(links, from, to, more)
  decreases steps

  if from == to { return }
  prove every before in 0..links.size {
    if is_link(links, before, to) and leads_within(links, from, before, steps - 1) {
      leads_within(links, from, to, more)
    }
  } by {
    leads_within_more(links, from, before, steps - 1, more - 1)
  }
}

// No path between the two has fewer nodes than this.
pub spec fn none_is_shorter(links: Rows, from: Int, to: Int, size: Int) -> Bool {
  every path: List<Int> {
    if is_path(links, path, from, to) { path.size >= size }
  }
}
