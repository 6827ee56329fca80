// Makes each change to both an index and a plain list of its edges, and checks all that should
// follow from it.
import reachability { EdgeChanges, Index }
import ./model { AllLabels, all_labels, answers, closure, distances }

pub data Session { index: Index, edges: List<(Int, Int)> }

// What a change is judged against.
type Before { closure: List<List<Bool>>, labels: AllLabels }

pub fn Session.new(node_count: Int, edges: [(Int, Int)]) -> Session {
  Session { index: Index.build(node_count, edges), edges: Set.of(edges).keys() }
}

fn Session.closure(self) -> List<List<Bool>> { closure(@index.node_count(), @edges) }

fn Session.before(self) -> Before { Before { closure: @closure(), labels: all_labels(@index) } }

// Takes edges off the list. Returns how many it had, and how things stood.
fn Session.strike(edit self, is_gone: fn((Int, Int)) -> Bool) -> (Int, Before) {
  before = @before()
  count = @edges.count(is_gone)
  @edges.retain(edge => not is_gone(edge))
  (count, before)
}

pub fn Session.remove_edge(edit self, from: Int, to: Int) {
  (count, before) = @strike(edge => edge == (from, to))
  expect @index.remove_edge(from, to)
    == if count == 0 {
      :absent
    } else if @closure() == before.closure {
      :still_connected
    } else {
      :cut
    }

  @check_change(before)
}

pub fn Session.remove_edges(edit self, edges: [(Int, Int)]) {
  (count, before) = @strike(edge => edges.has(edge))
  expect @index.remove_edges(edges) == count
  @check_change(before)
}

pub fn Session.disconnect(edit self, node: Int) {
  (count, before) = @strike(((from, to)) => from == node or to == node)
  expect @index.disconnect(node) == count
  @check_change(before)
}

pub fn Session.add_node(edit self) {
  node_count = @index.node_count()
  expect @index.add_node() == node_count
}

pub fn Session.add_edge(edit self, from: Int, to: Int) {
  before = @before()
  @edges.push_unique((from, to))
  expect @index.add_edge(from, to) == (@closure() != before.closure)
  @check_change(before)
  expect_no_new_implied_entry(before.labels, all_labels(@index))
}

pub fn Session.set_inputs(edit self, node: Int, inputs: [Int]) {
  before = @before()
  missing = Set.of(inputs).keys().sorted().filter(from => not @edges.has((from, node)))
  var only_added = copy @index
  for from in missing { only_added.add_edge(from, node) }

  removed = @edges.count(((from, to)) => to == node and not inputs.has(from))
  @edges.retain(((_, to)) => to != node)
  for from in inputs { @edges.push_unique((from, node)) }
  expect @index.set_inputs(node, inputs) == EdgeChanges { added: missing.size, removed }
  @check_change(before)
  @check_ways_from(node)

  // If nothing is lost, only the additions show in the labels.
  if answers(only_added) == @closure() { expect all_labels(@index) == all_labels(only_added) }
}

// Whatever edges came or went, this has to hold.
fn Session.check_change(self, before: Before) {
  (leads, labels) = (@closure(), all_labels(@index))
  expect answers(@index) == leads
  if leads == before.closure { expect labels == before.labels }
  expect @index.edge_count() == @edges.size and @index.entry_count() == labels.counted()
  for node in 0..@index.node_count() {
    expect labels.outgoing[node].all(hub => leads[node][hub])
    expect labels.incoming[node].all(hub => leads[hub][node])
  }
}

// Checks the node's direct edges, and that its paths are real and shortest.
pub fn Session.check_ways_from(self, start: Int) {
  nodes = List.filled_by(@index.node_count(), node => node)
  expect @index.successors(start) == nodes.filter(to => @edges.has((start, to)))
  expect @index.predecessors(start) == nodes.filter(from => @edges.has((from, start)))
  for end, distance in distances(nodes.size, @edges, start) {
    path = @index.path(start, end)
    expect path.map(way => way.size - 1) == distance
    way = path else continue
    expect way.first() == start and way.last() == end
    for at in 1..way.size { expect @edges.has((way[at - 1], way[at])) }
  }
}

pub fn Session.check_all_ways(self) {
  for node in 0..@index.node_count() { @check_ways_from(node) }
}

pub fn expect_no_new_implied_entry(labels_before: AllLabels, labels: AllLabels) {
  for node in 0..labels.outgoing.size {
    for hub in labels.outgoing[node] {
      expect labels_before.outgoing[node].has(hub) or labels.shared_hubs(node, hub) == [hub]
    }

    for hub in labels.incoming[node] {
      expect labels_before.incoming[node].has(hub) or labels.shared_hubs(hub, node) == [hub]
    }
  }
}
