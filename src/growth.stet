// Why the labels of one direction still describe the graph once they've caught up with a new node
// or edge. Nothing here is compiled.
import ./coverage {
  Label, accounts_for, crossing_completes, extends, hub_is_shared, is_accounted_for, is_complete,
  lacks_only_new_link, shortcut_needs_nothing, stays_outweighed,
}
import ./header { Header }
import ./hub_table { HubTable }
import ./label_table { LabelTable }
import ./links { Node }
import ./ranked { Ranked }
import ./walks {
  Rows, adds_link, is_increasing, is_link, is_part_of, leads, leads_one_further, leads_to_itself,
  still_leads,
}

proof fn all_still_lead(links: Rows, more: Rows) {
  require is_part_of(links, more)
  claim every from in 0..links.size {
    every to in 0..links.size {
      if leads(links, from, to) { leads(more, from, to) }
    }
  } by {
    still_leads(links, more, from, to)
  }
}

spec fn adds_node(was: Ranked, now: Ranked) -> Bool {
  was.is_valid()
    and now.is_valid()
    and now.links == was.links + [List<Node>()]
    and was.weights.is_prefix_of(now.weights)
}

// A new node's empty label is true, and so are all the others still.
pub proof fn makes_room(
  before: LabelTable,
  after: LabelTable,
  was: Ranked,
  now: Ranked,
  old_hub_table: HubTable,
  hub_table: HubTable,
) {
  require adds_node(was, now), hub_table.extends(old_hub_table)
  require before.is_true(was, old_hub_table.codes, old_hub_table.tags)
  require after.labels == before.labels + [Label()], after.headers == before.headers + [Header {}]
  claim after.is_true(now, hub_table.codes, hub_table.tags)

  all_still_lead(was.links, now.links)
}

// A new node needs only itself.
pub proof fn lists_new_node(
  labels: [Label],
  blank: LabelTable,
  after: LabelTable,
  was: Ranked,
  now: Ranked,
  hub_table: HubTable,
) {
  require adds_node(was, now), is_complete(labels, was.links, was.weights), hub_table.is_valid()
  require blank.labels == labels + [Label()], blank.is_true(now, hub_table.codes, hub_table.tags)

  node = Node(labels.size)

  require after.has_gained(blank, node, [node], hub_table.codes)

  claim after.describes(now, hub_table.codes, hub_table.tags)

  leads_to_itself(now.links, node)
  after.stays_true(blank, node, [node], now, hub_table.codes, hub_table.tags)
  stays_outweighed(was.links, was.weights, now.links, now.weights)
}

spec fn adds_edge(was: Ranked, now: Ranked, from: Node, to: Node) -> Bool {
  was.is_valid()
    and now.is_valid()
    and now.weights == was.weights
    and from < was.links.size
    and to < was.links.size
    and adds_link(was.links, now.links, from, to)
}

proof fn stays_true(
  table: LabelTable,
  was: Ranked,
  now: Ranked,
  hub_table: HubTable,
  from: Node,
  to: Node,
) {
  require adds_edge(was, now, from, to), table.is_true(was, hub_table.codes, hub_table.tags)
  claim table.is_true(now, hub_table.codes, hub_table.tags)

  all_still_lead(was.links, now.links)
}

pub proof fn takes_shortcut(
  table: LabelTable,
  was: Ranked,
  now: Ranked,
  hub_table: HubTable,
  from: Node,
  to: Node,
) {
  require adds_edge(was, now, from, to),
    table.describes(was, hub_table.codes, hub_table.tags),
    leads(was.links, from, to)
  claim table.describes(now, hub_table.codes, hub_table.tags)

  stays_true(table, was, now, hub_table, from, to)
  shortcut_needs_nothing(table.labels, was.links, now.links, was.weights, from, to)
}

// They're some hubs of the near end's label. Each of the others is no heavier than the far end, or
// led there already.
pub spec fn are_crossing(hubs: [Node], labels: [Label], was: Ranked, from: Node, to: Node) -> Bool {
  from < labels.size
    and to < was.weights.size
    and is_increasing(hubs)
    and (every hub in hubs { labels[from].has(hub) })
    and every hub in labels[from] {
      hub < was.weights.size
        and (hubs.has(hub) or was.weights[hub] <= was.weights[to] or leads(was.links, hub, to))
    }
}

// What a spread needs to begin.
pub proof fn starts_crossing(
  table: LabelTable,
  opposite: LabelTable,
  hubs: [Node],
  was: Ranked,
  now: Ranked,
  hub_table: HubTable,
  from: Node,
  to: Node,
) {
  require adds_edge(was, now, from, to), are_crossing(hubs, table.labels, was, from, to)
  require table.describes(was, hub_table.codes, hub_table.tags),
    opposite.describes(was.flipped(), hub_table.codes, hub_table.tags)
  claim table.is_true(now, hub_table.codes, hub_table.tags) and is_link(now.links, from, to)
  claim every hub in hubs { hub < now.links.size and leads(now.links, hub, to) } by {
    leads_one_further(now.links, hub, from, to)
  }

  claim now.links_ahead(table.labels, opposite.labels[to], to)

  stays_true(table, was, now, hub_table, from, to)
  prove every node, label in table.labels {
    if leads(now.links, to, node) {
      any hub in opposite.labels[to] { label.has(hub) }
    }
  } by {
    walks.connects_exactly(was.links, now.links, from, to, to, node)
    hub_is_shared(
      opposite.labels,
      table.labels,
      was.links,
      was.back_links,
      was.weights,
      to,
      Node(node),
    )
  }
}

// The hubs that weren't spread are accounted for at the far end as they are.
pub proof fn ends_crossing(
  before: [Label],
  after: [Label],
  hubs: [Node],
  was: Ranked,
  now: Ranked,
  from: Node,
  to: Node,
) {
  require adds_edge(was, now, from, to), are_crossing(hubs, before, was, from, to)
  require was.allows_all(before), is_complete(before, was.links, was.weights)
  require extends(before, after, now.links, now.weights)
  require every hub in hubs { accounts_for(after, now.links, now.weights, hub, to) }
  claim is_complete(after, now.links, now.weights)

  lacks_only_new_link(before, was.links, now.links, was.weights, from, to)
  stays_outweighed(was.links, was.weights, now.links, now.weights)
  prove every hub in before[from] { accounts_for(after, now.links, now.weights, hub, to) } by {
    if leads(was.links, hub, to) {
      is_accounted_for(before, was.links, was.weights, hub, to)
    } else {
      leads_to_itself(was.links, to)
      still_leads(was.links, now.links, hub, from)
      leads_one_further(now.links, hub, from, to)
      now.needed_or_outweighed(hub, to)  // The far end outweighs a lighter hub.
    }
  }

  crossing_completes(before, after, now.links, now.weights, from, to)
}
