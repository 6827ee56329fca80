// Mixes removals, additions and new inputs, each of which is checked by a Session.
import random
import reachability { Index }
import ./model { all_labels, bottlenecks, numbered_graph, sample }
import ./session { Session }

test "any edge can be removed from any graph of four nodes" {
  (from, to) = (each(0..4), each(0..4))
  for number in 0..1 << 12 {
    var session = Session(4, numbered_graph(4, number))
    session.remove_edge(from, to)
  }
}

test "any node of any graph of four nodes can be disconnected" {
  node = each(0..4)
  for number in 0..1 << 12 {
    var session = Session(4, numbered_graph(4, number))
    session.disconnect(node)
  }
}

test "any list of edges can be removed from any graph of three nodes" {
  for number in 0..1 << 12 {
    var session = Session(3, numbered_graph(3, number / 64))
    session.remove_edges(numbered_graph(3, number % 64))
  }
}

test "any node of any graph of four nodes can be given any inputs" {
  (target, bits) = (each(0..4), each(0..1 << 4))
  inputs = [3, 2, 1, 0].filter(node => (bits >> node) & 1 == 1)
  for number in 0..1 << 12 {
    var session = Session(4, numbered_graph(4, number))
    session.set_inputs(target, inputs)
  }
}

// Usually one that's there.
fn Session.some_edge(self, edit rng: random.Rng) -> (Int, Int) {
  if rng.chance(0.9) and rng.choice(@edges) is some(edge) { return edge }
  (rng.below(@index.node_count()), rng.below(@index.node_count()))
}

// Most of those that the node has, and a few others, in any order and perhaps with repeats.
fn Session.some_inputs(self, node: Int, edit rng: random.Rng) -> List<Int> {
  var inputs = @index.predecessors(node).filter(_ => rng.chance(0.6))
  for _ in 0..rng.below(4) { inputs.push(rng.below(@index.node_count())) }
  rng.shuffle(edit inputs)
  inputs
}

type Change = remove_edge | remove_edges | disconnect | add_node | add_edge | set_inputs

// Makes some changes to a random graph, each drawn as often as the mix says, and then rebuilds.
fn check_mix(seed: Int, change_count: Int, mix: [(Change, Int)]) {
  graph = sample(seed)
  changes = mix.flat_map(((change, share)) => List.filled(share, change))
  var session = Session(graph.node_count, graph.edges), rng = random.new(seed)
  for _ in 0..change_count {
    node_count = session.index.node_count()
    (from, to) = session.some_edge(edit rng)
    match changes[rng.below(changes.size)] {
      :remove_edge => session.remove_edge(from, to)
      :remove_edges => {
        session.remove_edges(List.filled_by(rng.below(6), _ => session.some_edge(edit rng)))
      }
      :disconnect => session.disconnect(from)
      :add_node => session.add_node()
      :add_edge => session.add_edge(rng.below(node_count), rng.below(node_count))
      :set_inputs => session.set_inputs(to, session.some_inputs(to, edit rng))
    }

    session.check_ways_from(from)
  }

  session.index.rebuild()
  expect all_labels(session.index)
    == all_labels(Index.build(session.index.node_count(), session.edges))
}

test "removals and additions can be mixed, and a rebuild forgets them" (seed: Int) {
  check_mix(seed, 30, [
    (:remove_edge, 4),
    (:remove_edges, 1),
    (:disconnect, 1),
    (:add_node, 1),
    (:add_edge, 5),
  ])
}

test "inputs can be set among other changes, and a rebuild forgets them" (seed: Int) {
  check_mix(seed, 20, [(:remove_edge, 1), (:add_edge, 1), (:add_node, 1), (:set_inputs, 5)])
}

// Mending treats a node with many edges differently, and the other graphs here seldom have one.
test "edges can be removed beside nodes that read or feed most of the others" (seed: Int) {
  graph = sample(seed)
  var rng = random.new(seed), edges = copy graph.edges
  (reader, feeder) = (60, 61)
  for node in 0..60 {
    if rng.chance(0.7) { edges.push((node, reader)) }
    if rng.chance(0.7) { edges.push((feeder, node)) }
  }

  // More steps make each a heavier hub.
  for step in 0..rng.below(4) {
    edges += [
      (reader + 2 * step, reader + 2 * step + 2),
      (feeder + 2 * step + 2, feeder + 2 * step),
    ]
  }

  var session = Session(68, edges)
  for _ in 0..10 {
    session.remove_edges(List.filled_by(rng.between(1, 3), _ => session.some_edge(edit rng)))
  }
}

test "edges can be removed once additions have made some nodes heavier" (seed: Int) {
  graph = bottlenecks(seed, 25)
  var session = Session(graph.node_count, []), rng = random.new(seed)
  session.edges = Set.of(graph.edges).keys()
  for (from, to) in graph.edges { session.index.add_edge(from, to) }
  for _ in 0..5 {
    (from, to) = session.some_edge(edit rng)
    session.remove_edge(from, to)
    session.check_ways_from(from)
  }
}
