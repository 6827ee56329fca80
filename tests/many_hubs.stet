// Compares an index that has more hubs than the sketches have tags with a plain search. Its graph
// is made of small islands, so the search is quick. It's too large for a test, and has to be built.
import random
import reachability { Index }
import ../src/header { slot_count }

const island_size = 8
const island_count = 330_000
const tag_count = slot_count * Int(u16.max_value())

data WrongAnswer { from: Int, to: Int }
data TagsAreLeft { hub_count: Int }

fn main() {
  var rng = random.new(6), edges = List<(Int, Int)>()
  for island in 0..island_count {
    for _ in 0..9 { edges.push(edge_on(island, edit rng)) }
  }

  var index = Index.build(island_count * island_size, edges)
  hub_count = shared_hub_count(index)
  if hub_count <= tag_count { fail TagsAreLeft { hub_count } }
  compare(index, edges)

  // The nodes of these new islands get no tags either.
  for _ in 0..1000 * island_size { _ = index.add_node() }
  for at in 0..100_000 {
    island = if at % 10 == 0 { island_count + rng.below(1000) } else { rng.below(island_count) }
    (from, to) = edge_on(island, edit rng)
    index.add_edge(from, to)
    edges.push((from, to))
  }

  compare(index, edges)

  gone = Set.of(rng.sample(edges, 20_000))
  for (from, to) in gone { index.remove_edge(from, to) }
  compare(index, edges.filter(edge => not gone.has(edge)))
  Console.print("The answers are right, with {hub_count} hubs for {tag_count} tags.")
}

// Few edges point back, since a loop has only one hub.
fn edge_on(island: Int, edit rng: random.Rng) -> (Int, Int) {
  first = island * island_size
  (a, b) = (first + rng.below(island_size), first + rng.below(island_size))
  if rng.chance(0.05) { (a, b) } else { (min(a, b), max(a, b)) }
}

// How many hubs are in another node's label. Each of those wants a tag.
fn shared_hub_count(index: Index) -> Int {
  var is_shared = List.filled(index.node_count(), false)
  for node in 0..index.node_count() {
    for hub in index.hubs_reached_by(node) + index.hubs_reaching(node) {
      if hub != node { is_shared[hub] = true }
    }
  }

  is_shared.count(flag => flag)
}

// Asks about each node with every node of its own island and of the next.
fn compare(index: Index, edges: [(Int, Int)]) {
  var successors = List.filled(index.node_count(), List<Int>())
  for (from, to) in edges { successors[from].push(to) }

  for from in 0..index.node_count() {
    var found: List<Int> = [from], done = 0
    while done < found.size {
      for next in successors[found[done]] { found.push_unique(next) }
      done += 1
    }

    first = from - from % island_size
    for to in first..min(first + 2 * island_size, index.node_count()) {
      if index.reaches(from, to) != found.has(to) { fail WrongAnswer { from, to } }
    }
  }
}
