// Mixes removals with additions, and checks all that should follow from each against a plain list
// of the edges.
import random
import reachability { EdgeChanges, Index }
import ./model {
  AllLabels, all_labels, answers, bottlenecks, closure, distances, numbered_graph, sample,
}

type Session { index: Index, edges: List<(Int, Int)> }

// What a removal is judged against.
type Before { closure: List<List<Bool>>, labels: AllLabels }

fn Session.new(node_count: Int, edges: [(Int, Int)]) -> Session {
  Session { index: Index.build(node_count, edges), edges: Set.of(edges).keys() }
}

fn Session.closure(self) -> List<List<Bool>> { closure(@index.node_count(), @edges) }

// Takes edges off the list. Returns how many it had, and how things stood.
fn Session.strike(edit self, is_gone: fn((Int, Int)) -> Bool) -> (Int, Before) {
  before = Before { closure: @closure(), labels: all_labels(@index) }
  count = @edges.count(is_gone)
  @edges.retain(edge => not is_gone(edge))
  (count, before)
}

fn Session.remove_edge(edit self, from: Int, to: Int) {
  (count, before) = @strike(edge => edge == (from, to))
  expect @index.remove_edge(from, to)
    == if count == 0 {
      :absent
    } else if @closure() == before.closure {
      :still_connected
    } else {
      :cut
    }

  @check_removal(before)
}

fn Session.remove_edges(edit self, edges: [(Int, Int)]) {
  (count, before) = @strike(edge => edges.has(edge))
  expect @index.remove_edges(edges) == count
  @check_removal(before)
}

fn Session.disconnect(edit self, node: Int) {
  (count, before) = @strike(((from, to)) => from == node or to == node)
  expect @index.disconnect(node) == count
  @check_removal(before)
}

fn Session.add_edge(edit self, from: Int, to: Int) {
  expect @index.add_edge(from, to) == not @closure()[from][to]
  @edges.push_unique((from, to))
  expect answers(@index) == @closure()
}

fn Session.set_inputs(edit self, node: Int, inputs: [Int]) {
  before = Before { closure: @closure(), labels: all_labels(@index) }
  missing = Set.of(inputs).keys().sorted().filter(from => not @edges.has((from, node)))
  var only_added = copy @index
  for from in missing { only_added.add_edge(from, node) }

  removed = @edges.count(((from, to)) => to == node and not inputs.has(from))
  @edges.retain(((_, to)) => to != node)
  for from in inputs { @edges.push_unique((from, node)) }
  expect @index.set_inputs(node, inputs) == EdgeChanges { added: missing.size, removed }
  @check_removal(before)
  @check_ways_from(node)

  // If nothing is lost, only the additions show in the labels.
  if answers(only_added) == @closure() { expect all_labels(@index) == all_labels(only_added) }
}

fn Session.check_removal(self, before: Before) {
  (leads, labels) = (@closure(), all_labels(@index))
  expect answers(@index) == leads
  if leads == before.closure { expect labels == before.labels }
  expect @index.edge_count() == @edges.size and @index.entry_count() == labels.counted()
  for node in 0..@index.node_count() {
    expect labels.outgoing[node].all(hub => leads[node][hub])
    expect labels.incoming[node].all(hub => leads[hub][node])
  }
}

fn Session.check_ways_from(self, start: Int) {
  nodes = List.filled_by(@index.node_count(), node => node)
  expect @index.successors(start) == nodes.filter(to => @edges.has((start, to)))
  expect @index.predecessors(start) == nodes.filter(from => @edges.has((from, start)))
  for end, distance in distances(nodes.size, @edges, start) {
    path = @index.path(start, end)
    expect path.map(way => way.size - 1) == distance
    way = path else continue
    expect way.first() == start and way.last() == end
    for at in 1..way.size { expect @edges.has((way[at - 1], way[at])) }
  }
}

test "any edge can be removed from any graph of four nodes" {
  (from, to) = (each(0..4), each(0..4))
  for number in 0..1 << 12 {
    var session = Session(4, numbered_graph(4, number))
    session.remove_edge(from, to)
  }
}

test "any node of any graph of four nodes can be disconnected" {
  node = each(0..4)
  for number in 0..1 << 12 {
    var session = Session(4, numbered_graph(4, number))
    session.disconnect(node)
  }
}

test "any list of edges can be removed from any graph of three nodes" {
  for number in 0..1 << 12 {
    var session = Session(3, numbered_graph(3, number / 64))
    session.remove_edges(numbered_graph(3, number % 64))
  }
}

test "any node of any graph of four nodes can be given any inputs" {
  (target, bits) = (each(0..4), each(0..1 << 4))
  inputs = [3, 2, 1, 0].filter(node => (bits >> node) & 1 == 1)
  for number in 0..1 << 12 {
    var session = Session(4, numbered_graph(4, number))
    session.set_inputs(target, inputs)
  }
}

// Usually one that's there.
fn Session.some_edge(self, edit rng: random.Rng) -> (Int, Int) {
  if rng.chance(0.9) and rng.choice(@edges) is some(edge) { return edge }
  (rng.below(@index.node_count()), rng.below(@index.node_count()))
}

test "removals and additions can be mixed, and a rebuild forgets them" (seed: Int) {
  graph = sample(seed)
  var session = Session(graph.node_count, graph.edges), rng = random.new(seed)
  for _ in 0..30 {
    node_count = session.index.node_count()
    (from, to) = session.some_edge(edit rng)
    match rng.below(12) {
      0..=3 => session.remove_edge(from, to)
      4 => session.remove_edges(List.filled_by(rng.below(6), _ => session.some_edge(edit rng)))
      5 => session.disconnect(from)
      6 => expect session.index.add_node() == node_count
      else => session.add_edge(rng.below(node_count), rng.below(node_count))
    }

    session.check_ways_from(from)
  }

  session.index.rebuild()
  expect all_labels(session.index)
    == all_labels(Index.build(session.index.node_count(), session.edges))
}

// Most of those that the node has, and a few others, in any order and perhaps with repeats.
fn Session.some_inputs(self, node: Int, edit rng: random.Rng) -> List<Int> {
  var inputs = @index.predecessors(node).filter(_ => rng.chance(0.6))
  for _ in 0..rng.below(4) { inputs.push(rng.below(@index.node_count())) }
  rng.shuffle(edit inputs)
  inputs
}

test "inputs can be set among other changes, and a rebuild forgets them" (seed: Int) {
  graph = sample(seed)
  var session = Session(graph.node_count, graph.edges), rng = random.new(seed)
  for _ in 0..20 {
    node_count = session.index.node_count()
    (from, to) = session.some_edge(edit rng)
    match rng.below(8) {
      0 => session.remove_edge(from, to)
      1 => session.add_edge(rng.below(node_count), rng.below(node_count))
      2 => expect session.index.add_node() == node_count
      else => session.set_inputs(to, session.some_inputs(to, edit rng))
    }

    session.check_ways_from(from)
  }

  session.index.rebuild()
  expect all_labels(session.index)
    == all_labels(Index.build(session.index.node_count(), session.edges))
}

// Mending treats a node with many edges differently, and the other graphs here seldom have one.
test "edges can be removed beside nodes that read or feed most of the others" (seed: Int) {
  graph = sample(seed)
  var rng = random.new(seed), edges = copy graph.edges
  (reader, feeder) = (60, 61)
  for node in 0..60 {
    if rng.chance(0.7) { edges.push((node, reader)) }
    if rng.chance(0.7) { edges.push((feeder, node)) }
  }

  // More steps make each a heavier hub.
  for step in 0..rng.below(4) {
    edges += [
      (reader + 2 * step, reader + 2 * step + 2),
      (feeder + 2 * step + 2, feeder + 2 * step),
    ]
  }

  var session = Session(68, edges)
  for _ in 0..10 {
    session.remove_edges(List.filled_by(rng.between(1, 3), _ => session.some_edge(edit rng)))
  }
}

test "edges can be removed once additions have made some nodes heavier" (seed: Int) {
  graph = bottlenecks(seed, 25)
  var session = Session(graph.node_count, []), rng = random.new(seed)
  session.edges = Set.of(graph.edges).keys()
  for (from, to) in graph.edges { session.index.add_edge(from, to) }
  for _ in 0..5 {
    (from, to) = session.some_edge(edit rng)
    session.remove_edge(from, to)
    session.check_ways_from(from)
  }
}
