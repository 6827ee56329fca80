// Families of graphs, for the benchmark and for tests of how long the labels get.
import random

pub type Shape = chain | hourglass | tree | grid | lineage | random_acyclic | random_loops

// The same arguments always give the same edges.
pub fn Shape.edges(self, node_count: Int) -> List<(Int, Int)> {
  var rng = random.new(1), edges = List<(Int, Int)>()
  half = node_count / 2
  width = node_count.isqrt()
  for node in 1..node_count {
    match self {
      :chain => edges.push((node - 1, node))
      // A binary tree that narrows to node 0, and another that widens from there.
      :hourglass => edges.push(
        if node < half {
          (node, (node - 1) / 2)
        } else if node == half {
          (0, half)
        } else {
          (half + (node - half - 1) / 2, node)
        }
      )
      :tree => edges.push((rng.below(node), node))
      :grid => {
        if node % width > 0 { edges.push((node - 1, node)) }
        if node >= width { edges.push((node - width, node)) }
      }
      // Each node is made from one to three of the fifty before it.
      :lineage => for _ in 0..rng.between(1, 3) {
        edges.push((rng.between(max(node - 50, 0), node - 1), node))
      }
      :random_acyclic => for _ in 0..2 {
        (a, b) = (rng.below(node_count), rng.below(node_count))
        edges.push((min(a, b), max(a, b)))
      }
      :random_loops => for _ in 0..3 { edges.push((rng.below(node_count), rng.below(node_count))) }
    }
  }

  edges
}
