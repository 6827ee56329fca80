// How much more work a removal may do before a rebuild would be quicker. It's counted, and not
// timed, so that the labels don't depend on the machine. A step is about what it takes to read one
// entry of a label.
pub data Budget { steps: Int }

// Going to another node usually means a wait for memory.
const steps_per_visit = 24

// Somewhat less work than it takes to build an index of this size.
pub fn Budget.for_index(node_count: Size, edge_count: Size, entry_count: Size) -> Budget {
  Budget { steps: 5 * entry_count + steps_per_visit * ((node_count + edge_count) / 2 + 512) }
}

pub fn Budget.for_visits(count: Size) -> Budget { Budget { steps: steps_per_visit * count } }

pub inline fn Budget.spend(edit self, visits: Size, entries: Size = 0) {
  @steps -= steps_per_visit * visits + entries
}

pub inline fn Budget.is_spent(self) -> Bool { @steps < 0 }

// Sets aside enough for this many visits, or all that's left, for work that may be given up.
pub fn Budget.lend(edit self, visits: Size) -> Budget {
  lent = min(steps_per_visit * visits, @steps)
  @steps -= lent
  Budget { steps: lent }
}

pub fn Budget.take_back(edit self, rest: Budget) { @steps += rest.steps }
