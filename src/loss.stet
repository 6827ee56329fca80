// Which pairs of nodes a removal leaves alone. Nothing here is compiled.
import ./coverage { Label, accounts_for, is_accounted_for, is_complete, is_outweighed }
import ./header { Code, Tags }
import ./label_table { LabelTable }
import ./links { Link, Node }
import ./ranked { Ranked }
import ./walks {
  Rows, Steps, is_link, is_part_of, leads, leads_back, leads_one_further, leads_through,
  leads_to_itself, leads_within, still_leads,
}

// A graph in one direction, before and after some of its links were removed.
pub spec data Loss { was: Ranked, now: Ranked, cuts: List<Link> }

// There's a way around every removed link but the cuts.
pub spec fn Loss.is_valid(self) -> Bool {
  @was.is_valid()
    and @now.is_valid()
    and @now.weights == @was.weights
    and is_part_of(@now.links, @was.links)
    and (every cut in @cuts { is_link(@was.links, cut.0, cut.1) })
    and every a: Node {
      every b: Node {
        if is_link(@was.links, a, b) { @cuts.has((a, b)) or leads(@now.links, a, b) }
      }
    }
}

// They're the same loss, in opposite directions.
pub spec fn Loss.mirrors(self, other: Loss) -> Bool {
  @is_valid() and other.is_valid() and other.was == @was.flipped() and other.now == @now.flipped()
}

pub spec fn Loss.flipped(self, back_cuts: [Link]) -> Loss {
  Loss { was: @was.flipped(), now: @now.flipped(), cuts: back_cuts }
}

pub proof fn Loss.mirrors_flipped(self, back_cuts: [Link]) {
  require @is_valid(), every cut: Link { back_cuts.has(cut) == @cuts.has((cut.1, cut.0)) }
  claim @mirrors(@flipped(back_cuts))

  prove every a, targets in @now.back_links {
    every b in targets { is_link(@was.back_links, a, b) }
  }

  prove every a: Node {
    every b: Node {
      if is_link(@was.back_links, a, b) and not back_cuts.has((a, b)) {
        leads(@now.back_links, a, b)
      }
    }
  } by {
    leads_back(@now.links, @now.back_links, b, a)
  }
}

spec fn Loss.is_kept_or_cut(self, from: Int, to: Int) -> Bool {
  leads(@now.links, from, to) or any cut in @cuts {
    leads(@was.links, from, cut.0) and leads(@now.links, cut.1, to)
  }
}

// A way that's lost had a last cut.
pub proof fn Loss.keeps_or_cuts(self, from: Int, to: Int) {
  require @is_valid(), leads(@was.links, from, to)
  claim @is_kept_or_cut(from, to)

  prove every steps: Steps {
    if leads_within(@was.links, from, to, steps.count) { @is_kept_or_cut(from, to) }
  } by {
    @keeps_or_cuts_within(from, to, steps.count)
  }
}

proof fn Loss.keeps_or_cuts_within(self, from: Int, to: Int, steps: Int) {
  require @is_valid(), leads_within(@was.links, from, to, steps)
  claim @is_kept_or_cut(from, to)
  decreases steps

  leads_to_itself(@now.links, to)
  if from == to { return }
  prove every before in 0..@was.links.size {
    if is_link(@was.links, before, to) and leads_within(@was.links, from, before, steps - 1) {
      @is_kept_or_cut(from, to)
    }
  } by {
    @keeps_or_cuts_within(from, before, steps - 1)
    if not @cuts.has((Node(before), Node(to))) {
      if leads(@now.links, from, before) { leads_through(@now.links, from, before, to) }
    }
  }
}

// Without a cut, every node leads where it did, so labels need no change.
pub proof fn Loss.changes_nothing(self, table: LabelTable, codes: [Code], tags: Tags) {
  require @is_valid(), @cuts.size == 0, table.describes(@was, codes, tags)
  claim every a: Int {
    every b: Int { leads(@now.links, a, b) == leads(@was.links, a, b) }
  }

  claim table.describes(@now, codes, tags)

  prove every a: Int {
    every b: Int { leads(@now.links, a, b) == leads(@was.links, a, b) }
  } by {
    if leads(@was.links, a, b) { @keeps_or_cuts(a, b) }
    if leads(@now.links, a, b) { still_leads(@now.links, @was.links, a, b) }
  }

  prove every node, label in table.labels {
    every hub in label {
      every next in @now.links[node] {
        accounts_for(table.labels, @now.links, @now.weights, hub, next)
      }
    }
  } by {
    prove accounts_for(table.labels, @was.links, @was.weights, hub, next)
  }
}

// The hub led to a node that still links to this one, and that wasn't on a loop with it.
pub spec fn Loss.has_other_source(self, hub: Node, node: Node) -> Bool {
  any source: Node {
    is_link(@now.links, source, node)
      and leads(@was.links, hub, source)
      and not leads(@was.links, node, source)
  }
}

// They have every hub that crossed this cut, and has no other source beyond it.
pub spec fn Loss.are_stranded_at(self, hubs: [Node], cut: Link) -> Bool {
  every hub: Node {
    if hub != cut.1 and @was.needs(hub, cut.0) and @was.needs(hub, cut.1) {
      hubs.has(hub) or @has_other_source(hub, cut.1)
    }
  }
}

pub spec fn Loss.are_stranded(self, hubs: [Node]) -> Bool {
  every cut in @cuts { @are_stranded_at(hubs, cut) }
}

// How many of the nodes below `end` lead to this one.
spec fn count_behind(links: Rows, node: Int, end: Int) -> Int {
  claim result >= 0
  decreases end

  if end <= 0 {
    0
  } else {
    count_behind(links, node, end - 1) + Int(leads(links, end - 1, node))
  }
}

proof fn fewer_are_behind(links: Rows, source: Node, node: Node, end: Int) {
  require leads(links, source, node), not leads(links, node, source)
  claim count_behind(links, source, end) + Int(node < end) <= count_behind(links, node, end)
  decreases end

  if end <= 0 { return }
  fewer_are_behind(links, source, node, end - 1)
  if leads(links, end - 1, source) { leads_through(links, end - 1, source, node) }
}

// A hub that isn't stranded still gets to every node that needed it. Its way to another source may
// have been cut too, but that source is further upstream, so this can't go on forever.
proof fn Loss.still_arrives(self, stranded: [Node], hub: Node, node: Node) {
  require @is_valid(), @are_stranded(stranded), not stranded.has(hub), @was.needs(hub, node)
  claim leads(@now.links, hub, node)
  decreases count_behind(@was.links, node, @was.links.size)

  @keeps_or_cuts(hub, node)
  prove every cut in @cuts {
    if leads(@was.links, hub, cut.0) and leads(@now.links, cut.1, node) {
      leads(@now.links, hub, node)
    }
  } by {
    @needed_at_link(hub, cut, node)
    prove every source: Node {
      if is_link(@now.links, source, cut.1)
          and leads(@was.links, hub, source)
          and not leads(@was.links, cut.1, source) {
        leads(@now.links, hub, node)
      }
    } by {
      @needed_at_link(hub, (source, cut.1), node)
      if leads(@was.links, node, source) { leads_through(@was.links, cut.1, node, source) }
      fewer_are_behind(@was.links, source, node, @was.links.size)
      @still_arrives(stranded, hub, source)
      leads_one_further(@now.links, hub, source, cut.1)
      leads_through(@now.links, hub, cut.1, node)  // And on from beyond the cut.
    }
  }
}

// Both ends of a link on the way to a node needed the hub too.
proof fn Loss.needed_at_link(self, hub: Node, link: Link, node: Node) {
  require @is_valid(), @was.needs(hub, node), is_link(@was.links, link.0, link.1)
  require leads(@was.links, hub, link.0), leads(@now.links, link.1, node)
  claim @was.needs(hub, link.0) and leads(@was.links, link.0, node)
  claim @was.needs(hub, link.1) and leads(@was.links, link.1, node)

  still_leads(@now.links, @was.links, link.1, node)
  leads_one_further(@was.links, hub, link.0, link.1)
  @was.needed_between(hub, link.1, node)
  leads_through(@was.links, link.0, link.1, node)
}

// The nodes have the far end of each cut and the hubs that are stranded in the other direction, and
// have followed on every hub that's stranded in either.
pub spec fn Loss.are_ahead(self, nodes: [Node], hubs_behind: [Node], hubs_ahead: [Node]) -> Bool {
  @are_stranded(hubs_behind)
    and (every cut in @cuts { nodes.has(cut.1) })
    and (every hub in hubs_behind { @was.has_followed(@now.links, nodes, hub) })
    and every hub in hubs_ahead { nodes.has(hub) and @was.has_followed(@now.links, nodes, hub) }
}

// A node is ahead if it needed a hub that no longer gets to it, or that's stranded ahead.
proof fn Loss.is_ahead(
  self,
  ahead: [Node],
  hubs_behind: [Node],
  hubs_ahead: [Node],
  hub: Node,
  node: Node,
) {
  require @is_valid(), @are_ahead(ahead, hubs_behind, hubs_ahead), @was.needs(hub, node)
  claim leads(@now.links, hub, node) or (hubs_behind.has(hub) and ahead.has(node))
  claim if hubs_ahead.has(hub) { ahead.has(node) }

  if leads(@now.links, hub, node) {
    if hubs_ahead.has(hub) { @was.follows_to(@now.links, ahead, hub, hub, node) }
    return
  }

  if not hubs_behind.has(hub) { @still_arrives(hubs_behind, hub, node) }
  @keeps_or_cuts(hub, node)
  prove every cut in @cuts {
    if leads(@was.links, hub, cut.0) and leads(@now.links, cut.1, node) { ahead.has(node) }
  } by {
    leads_one_further(@was.links, hub, cut.0, cut.1)
    @was.follows_to(@now.links, ahead, hub, cut.1, node)
  }
}

// If the one led to the other, it still does, and if something heavier lay between, it still does.
pub spec fn Loss.spares(self, from: Node, to: Node) -> Bool {
  (if leads(@was.links, from, to) { leads(@now.links, from, to) })
    and if is_outweighed(@was.links, @was.weights, from, to) {
      is_outweighed(@now.links, @now.weights, from, to)
    }
}

pub spec fn Loss.affects_only(self, behind: [Node], ahead: [Node]) -> Bool {
  every from: Node {
    every to: Node {
      if from < @was.links.size and to < @was.links.size {
        (behind.has(from) and ahead.has(to)) or @spares(from, to)
      }
    }
  }
}

// Every other pair still has the same heaviest hub between them.
pub proof fn Loss.spares_the_rest(
  self,
  up: Loss,
  behind: [Node],
  ahead: [Node],
  hubs_behind: [Node],
  hubs_ahead: [Node],
) {
  require @mirrors(up),
    @are_ahead(ahead, hubs_behind, hubs_ahead),
    up.are_ahead(behind, hubs_ahead, hubs_behind)
  claim @affects_only(behind, ahead)

  prove every from: Node {
    every to: Node {
      if from < @was.links.size
          and to < @was.links.size
          and not (behind.has(from) and ahead.has(to)) {
        @spares(from, to)
      }
    }
  } by {
    prove every hub: Node {
      if @was.needs(hub, to) and @was.flipped().needs(hub, from) {
        leads(@now.links, from, hub) and leads(@now.links, hub, to)
      }
    } by {
      @is_ahead(ahead, hubs_behind, hubs_ahead, hub, to)
      up.is_ahead(behind, hubs_ahead, hubs_behind, hub, from)
      leads_back(@now.back_links, @now.links, hub, from)
    }

    @spares_by_hubs(from, to)
  }
}

proof fn Loss.spares_by_hubs(self, from: Node, to: Node) {
  require @was.is_valid(),
    @now.weights == @was.weights,
    from < @was.links.size,
    to < @was.links.size
  require every hub: Node {
    if @was.needs(hub, to) and @was.flipped().needs(hub, from) {
      leads(@now.links, from, hub) and leads(@now.links, hub, to)
    }
  }

  claim @spares(from, to)

  // The heaviest node between the two is such a hub.
  if is_outweighed(@was.links, @was.weights, from, to) { @was.outweighed_by_needed(from, to) }
  if leads(@was.links, from, to) {
    @was.heaviest_is_needed(from, from, to)
    prove every hub in 0..@was.links.size {
      if @was.needs(hub, to) and @was.flipped().needs(hub, from) { leads(@now.links, from, to) }
    } by {
      leads_through(@now.links, from, Node(hub), to)
    }
  }
}

// If a pair is spared, the labels had any entry that it now needs.
pub proof fn Loss.had_needed(self, labels: [Label], hub: Node, node: Node) {
  require @is_valid(), is_complete(labels, @was.links, @was.weights)
  require @spares(hub, node), @now.needs(hub, node)
  claim labels[node].has(hub)

  still_leads(@now.links, @was.links, hub, node)
  is_accounted_for(labels, @was.links, @was.weights, hub, node)
}
