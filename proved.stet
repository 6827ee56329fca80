// Laws about several calls, in terms of what a user sees. They don't mention how reachability is
// defined, so they'd catch a slip in that definition. Users can't import this file.
import ./reachability { EdgeChanges, Index }

// Something that was downstream is never reported as unaffected after an addition.
pub fn reaches_after_adding(take index: Index, a: Int, b: Int, from: Int, to: Int) -> Bool {
  claim if succeeds and (old index).reaches(a, b) { result }

  index.add_edge(from, to)
  index.reaches(a, b)
}

// An edge that has been added is always followed.
pub fn reaches_along_added(take index: Index, from: Int, to: Int) -> Bool {
  claim if succeeds { result }

  index.add_edge(from, to)
  index.reaches(from, to)
}

// Returns how many entries an edge adds, which is none if it changes no answer.
pub fn entries_added(take index: Index, from: Int, to: Int) -> Int {
  claim if succeeds and (old index).reaches(from, to) { result == 0 }

  before = index.entry_count()
  index.add_edge(from, to)
  index.entry_count() - before
}

// An addition only connects what's behind the edge to what's ahead of it.
pub fn is_newly_reached(take index: Index, a: Int, b: Int, from: Int, to: Int) -> Bool {
  claim if succeeds and result { (old index).reaches(a, from) and (old index).reaches(to, b) }

  was_reached = index.reaches(a, b)
  index.add_edge(from, to)
  index.reaches(a, b) and not was_reached
}

// A rebuild changes no answer.
pub fn reaches_after_rebuild(take index: Index, a: Int, b: Int) -> Bool {
  claim if succeeds { result == (old index).reaches(a, b) }

  index.rebuild()
  index.reaches(a, b)
}

// A removal never makes something downstream that wasn't.
pub fn reaches_after_removing(take index: Index, a: Int, b: Int, edges: [(Int, Int)]) -> Bool {
  claim if succeeds and result { (old index).reaches(a, b) }

  index.remove_edges(edges)
  index.reaches(a, b)
}

// If any answer changes, the caller is told of a cut.
pub fn changes_unannounced(take index: Index, a: Int, b: Int, from: Int, to: Int) -> Bool {
  claim if succeeds { not result }

  was_reached = index.reaches(a, b)
  index.remove_edge(from, to) != :cut and index.reaches(a, b) != was_reached
}

// A retired node is never reported upstream or downstream of another.
pub fn is_tied_after_disconnecting(take index: Index, node: Int, other: Int) -> Bool {
  claim if succeeds { result == (other == node) }

  index.disconnect(node)
  index.reaches(node, other) or index.reaches(other, node)
}

// A deployed job reads just what's listed for it.
pub fn is_input_after_setting(take index: Index, node: Int, inputs: [Int], other: Int) -> Bool {
  claim if succeeds { result == inputs.has(other) }

  index.set_inputs(node, inputs)
  index.predecessors(node).has(other)
}

// Whatever a deployed job reads is reported upstream of it.
pub fn reaches_after_setting(take index: Index, node: Int, inputs: [Int], other: Int) -> Bool {
  claim if succeeds and inputs.has(other) { result }

  index.set_inputs(node, inputs)
  index.reaches(other, node)
}

// A deployment never changes what another job reads.
pub fn disturbs_another(take index: Index, node: Int, inputs: [Int], from: Int, to: Int) -> Bool {
  claim if succeeds and result { to == node }

  was_input = index.predecessors(to).has(from)
  index.set_inputs(node, inputs)
  index.predecessors(to).has(from) != was_input
}

// A deployment that's sent twice reports no changes the second time.
pub fn changes_on_repeating(take index: Index, node: Int, inputs: [Int]) -> EdgeChanges {
  claim if succeeds { result.added == 0 and result.removed == 0 }

  index.set_inputs(node, inputs)
  index.set_inputs(node, inputs)
}
