import ./tests/model { sample }

test "the laws hold on random graphs" (seed: Int, ends: (u8, u8, u8, u8)) {
  graph = sample(seed)
  index = Index.build(graph.node_count, graph.edges)
  (a, b) = (Int(ends.0) % graph.node_count, Int(ends.1) % graph.node_count)
  (from, to) = (Int(ends.2) % graph.node_count, Int(ends.3) % graph.node_count)
  expect reaches_after_adding(index, a, b, from, to) or not index.reaches(a, b)
  expect reaches_along_added(index, from, to)
  expect entries_added(index, from, to) == 0 or not index.reaches(from, to)
  expect not is_newly_reached(index, a, b, from, to) or index.reaches(a, from)
  expect reaches_after_rebuild(index, a, b) == index.reaches(a, b)
  expect not reaches_after_removing(index, a, b, graph.edges.first_items(5)) or index.reaches(a, b)
  expect is_tied_after_disconnecting(index, a, b) == (a == b)
  expect is_input_after_setting(index, a, [from, to], b) == (b == from or b == to)
  expect reaches_after_setting(index, a, [from, to], from)
  expect not disturbs_another(index, a, [b], from, to) or to == a
  expect changes_on_repeating(index, a, [from, to]) == EdgeChanges { added: 0, removed: 0 }
  for (start, end) in graph.edges { expect not changes_unannounced(index, a, b, start, end) }
}
