// Takes the package and its plain version through the same session, and finds where they differ.
import random
import reachability { EdgeChanges, Index }
import ./plain/index as plain

pub data Difference { what: Text }

type Twins { fast: Index, slow: plain.Index, edges: List<(Int, Int)>, rng: random.Rng }

// Builds both from the first `built_count` edges, adds the rest and some nodes, and rebuilds them.
// After each stage, it compares every label and `pair_count` pairs of each kind. Then it goes on to
// removals, and to setting inputs.
pub fn compare(node_count: Int, edges: [(Int, Int)], built_count: Int, pair_count: Int) {
  var twins = Twins {
    fast: Index.build(node_count, edges[..built_count]),
    slow: plain.Index.build(node_count, edges[..built_count]),
    edges: edges[..built_count],
    rng: random.new(edges.size),
  }

  twins.compare_all(pair_count)
  for at, (from, to) in edges[built_count..] {
    twins.add_edge(from, to)
    if at % 16 == 0 { twins.add_node() }
  }

  twins.compare_all(pair_count)
  twins.fast.rebuild()
  twins.slow.rebuild()
  twins.compare_all(pair_count)
  twins.compare_removals(pair_count)
  twins.compare_inputs(pair_count)
}

// Removes edges in each of the three ways, adds some of them back, and rebuilds. Until then, the
// labels may differ.
fn Twins.compare_removals(edit self, pair_count: Int) {
  singles = @rng.sample(@edges, min(@edges.size / 4, 100))
  listed = @rng.sample(@edges, min(@edges.size / 8, 20))
  node = @rng.below(@slow.node_count())
  gone = Set.of(singles + listed + @edges.filter(((from, to)) => from == node or to == node))
  @edges.retain(edge => not gone.has(edge))

  var count = @fast.disconnect(node)
  count += @fast.remove_edges(listed)
  for (from, to) in singles { count += Int(@fast.remove_edge(from, to) != :absent) }
  if count != @slow.remove_edges(gone.keys()) or @fast.edge_count() != @slow.edge_count() {
    fail Difference { what: "how many edges went" }
  }

  @compare_answers(pair_count)
  for (from, to) in singles[..singles.size / 2] {
    @edges.push((from, to))
    if @fast.add_edge(from, to) != @slow.add_edge(from, to) {
      fail Difference { what: "adding {from} -> {to} back" }
    }
  }

  @compare_answers(pair_count)
  @fast.rebuild()
  @slow.rebuild()
  @compare_labels()
}

// Has a few nodes keep about half of their inputs and gain some others, and rebuilds.
fn Twins.compare_inputs(edit self, pair_count: Int) {
  for _ in 0..3 {
    node = @rng.below(@slow.node_count())
    var inputs = @edges.filter(((_, to)) => to == node and @rng.chance(0.5)).map(edge => edge.0)
    for _ in 0..@rng.below(4) { inputs.push(@rng.below(@slow.node_count())) }
    @edges.retain(((_, to)) => to != node)
    @edges += inputs.map(from => (from, node))

    (added, removed) = @slow.set_inputs(node, inputs)
    if @fast.set_inputs(node, inputs) != (EdgeChanges { added, removed }) {
      fail Difference { what: "setting the inputs of {node}" }
    }

    @compare_paths(@rng.choice(inputs) else node, node)
  }

  @compare_answers(pair_count)
  @fast.rebuild()
  @slow.rebuild()
  @compare_labels()
}

fn Twins.add_edge(edit self, from: Int, to: Int) {
  @edges.push((from, to))
  is_new = @fast.add_edge(from, to)
  if is_new != @slow.add_edge(from, to) or @fast.entry_count() != @slow.entry_count() {
    fail Difference { what: "adding {from} -> {to}" }
  }
}

// Adds a node with an edge in, an edge out, or both.
fn Twins.add_node(edit self) {
  node = @fast.add_node()
  if node != @slow.add_node() { fail Difference { what: "adding node {node}" } }
  kind = @rng.below(3)
  if kind != 0 { @add_edge(@rng.below(node), node) }
  if kind != 1 { @add_edge(node, @rng.below(node)) }
}

fn Twins.compare_all(edit self, pair_count: Int) {
  @compare_labels()
  @compare_answers(pair_count)
}

fn Twins.compare_labels(self) {
  node_count = @slow.node_count()
  if (@fast.node_count(), @fast.edge_count(), @fast.entry_count())
      != (node_count, @slow.edge_count(), @slow.entry_count()) {
    fail Difference { what: "the sizes" }
  }

  for node in 0..node_count {
    if @fast.hubs_reached_by(node) != @slow.hubs_reached_by(node)
        or @fast.hubs_reaching(node) != @slow.hubs_reaching(node) {
      fail Difference { what: "the labels of {node}" }
    }
  }
}

fn Twins.compare_answers(edit self, pair_count: Int) {
  node_count = @slow.node_count()
  var successors = List.filled(node_count, List<Int>()), predecessors = copy successors
  for (from, to) in @edges {
    successors[from].push(to)
    predecessors[to].push(from)
  }

  for at in 0..pair_count {
    from = @rng.below(node_count)
    var near = from
    for _ in 0..@rng.between(1, 10) { near = @rng.choice(successors[near]) else break }
    for (a, b) in [(from, near), (near, from), (from, @rng.below(node_count))] {
      if @fast.reaches(a, b) != @slow.reaches(a, b) {
        fail Difference { what: "whether {a} reaches {b}" }
      }
    }

    if at % 8 == 0 { @compare_paths(from, near) }

    // A walk upstream tends to end at a popular node, which takes the plain version much longer.
    if at % 8 == 0 and at < 2000 {
      var source = from
      for _ in 0..@rng.between(1, 10) { source = @rng.choice(predecessors[source]) else break }
      @compare_paths(source, from)
    }
  }
}

fn Twins.compare_paths(self, from: Int, to: Int) {
  if @fast.path(from, to) != @slow.path(from, to) {
    fail Difference { what: "the path from {from} to {to}" }
  }
}
