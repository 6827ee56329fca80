import reachability { Index }
import ../bench/shapes { Shape }

// A poor choice of hubs gives the chain and the hourglass hundreds of entries for each node.
table most_entries_per_node(shape: Shape) -> Int {
  :chain          => 25
  :hourglass      => 15
  :tree           => 6
  :grid           => 40
  :lineage        => 30
  :random_acyclic => 8
  :random_loops   => 3
}

test "labels are short on every shape of graph" {
  shape = each(Shape.all)
  index = Index.build(4000, shape.edges(4000))
  expect index.entry_count() <= 4000 * most_entries_per_node(shape)
}
