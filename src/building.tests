test "after a refusal, a batch has hubs of only one worth" {
  // The 20 nodes that have an edge are worth more than the others.
  weights = Weights.of(Digraph.of(100, List.filled_by(19, node => (node, node + 1))))
  hubs = List.filled_by(100, node => Node(node)).sorted_by(hub => -weights.at(hub))
  var schedule = Schedule { batch_size: 90 }
  expect schedule.next_batch(hubs, weights).size == 90

  schedule.refuse(90)
  while schedule.done < 100 {
    batch = schedule.next_batch(hubs, weights)
    expect Set.of(batch.map(hub => weights.worth_class(hub))).size == 1
    schedule.accept(batch.size)
  }
}
