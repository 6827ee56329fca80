// How much more work a removal may do before a rebuild would be quicker. It's counted, and not
// timed, so that the labels don't depend on the machine. A step is about what it takes to read one
// entry of a label.
pub data Budget { steps: Int }

// Going to another node usually means a wait for memory.
const steps_per_visit = 24

// What a build is taken to cost for each entry that it makes, and however small its graph is. Both
// values were just measured.
const build_steps_per_entry = 5
const build_setup_visits = 512

// Somewhat less work than it takes to build an index of this size.
pub fn Budget.for_index(node_count: Size, edge_count: Size, entry_count: Size) -> Budget {
  visits = (node_count + edge_count) / 2 + build_setup_visits
  Budget { steps: build_steps_per_entry * entry_count + steps_per_visit * visits }
}

pub inline fn steps_for(visits: Size, entries: Size = 0) -> Int {
  steps_per_visit * visits + entries
}

pub inline fn Budget.spend(edit self, visits: Size, entries: Size = 0) {
  @steps -= steps_for(visits, entries)
}

pub inline fn Budget.spend_steps(edit self, steps: Int) { @steps -= steps }

pub inline fn Budget.is_spent(self) -> Bool { @steps < 0 }

// Sets some steps aside for a trial, which is work that's given up once it has spent them.
pub fn Budget.lend(edit self, steps: Int) -> Budget {
  @steps -= steps
  Budget { steps }
}

// Takes back what a trial has left, or pays for what it overspent.
pub fn Budget.take_back(edit self, trial: Budget) { @steps += trial.steps }
