// A test doesn't keep proof-only values, so any will do.
fn any_batch() -> ProofOnly<Batch> {
  proof_only(
    Batch { graph: Ranked { links: [], back_links: [], weights: [] }, ranks: [], start: 0, end: 0 }
  )
}

test "a batch is refused, and adds nothing, if its hubs would each go around one loop" {
  graph = Digraph.of(100, List.filled_by(100, node => (node, (node + 1) % 100)))
  hubs = List.filled_by(100, node => Node(node))
  var draft = Draft { outgoing: [Shard.empty()], incoming: [Shard.empty()] }
  batch = any_batch()
  expect draft.add(hubs, graph, hubs, batch) is none and draft.entry_count() == 0
  expect draft.add(hubs[..1], graph, hubs, batch) is not none and draft.entry_count() == 2 * 99
}

test "a batch is refused if its jobs each find few enough nodes, but too many together" {
  // Each of the first six nodes is a job of its own, and is joined to a loop of all the others.
  var edges = List.filled_by(5994, at => (6 + at, 6 + (at + 1) % 5994))
  for hub in 0..6 { edges += [(hub, 6), (6, hub)] }
  graph = Digraph.of(6000, edges)
  hubs = List.filled_by(6000, node => Node(node))
  empty = List.filled(shard_count(6000), Shard.empty())
  var draft = Draft { outgoing: empty, incoming: empty }
  expect draft.add(hubs[..6], graph, hubs, any_batch()) is none and draft.entry_count() == 0
  expect draft.add(hubs[..4], graph, hubs, any_batch()) is not none
}

test "a batch is refused if it finds few nodes, but follows their links over and over" {
  // The first 40 nodes all read each other, so between them they find only 820.
  graph = Digraph.of(1000, List.filled_by(1600, at => (at / 40, at % 40)))
  hubs = List.filled_by(1000, node => Node(node))
  var draft = Draft { outgoing: [Shard.empty()], incoming: [Shard.empty()] }
  expect draft.add(hubs[..40], graph, hubs, any_batch()) is none and draft.link_count == 0
  expect draft.add(hubs[..1], graph, hubs, any_batch()) is not none and draft.link_count == 2 * 1600
}
