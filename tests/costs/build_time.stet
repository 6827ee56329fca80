// Checks that unrelated graphs take about as long to build together as they do apart.
import reachability { Index }
import /bench/timing { time_to_build }
import /bench/workloads { Graph }
import ./graphs { chain, clique, rolling_days, side_by_side }
import ./measuring { Times, check, check_time }
import ./mixtures

fn main() {
  check_chain_and_clique()
  check_chain_and_tables()
  for seed in 1..=12 { check_parts("mixture {seed}", mixtures.parts(seed)) }
}

fn check_chain_and_clique() {
  parts = [chain(1_000_000), clique(3000)]
  check_parts("a chain and a clique", parts)

  index = index_of(parts)
  check(index.edge_count() == 9_999_999, "the number of edges")
  check(index.reaches(1_002_999, 1_000_000), "the clique is joined")
  check(index.reaches(0, 999_999) and not index.reaches(0, 1_000_000), "the chain is apart")
}

fn check_chain_and_tables() {
  parts = [chain(1_000_000), side_by_side(List.filled(5, rolling_days(3650, 365)))]
  check_parts("a chain and rolling windows", parts)

  index = index_of(parts)
  check(index.edge_count() == 7_327_274, "the number of edges")
  check(index.path(1_000_000, 1_003_649)?.size == 11, "the path through a table")
  check(not index.reaches(1_003_649, 1_003_650), "the tables are apart")
}

fn index_of(parts: [Graph]) -> Index {
  whole = side_by_side(parts)
  Index.build(whole.node_count, whole.edges)
}

fn check_parts(what: Str, parts: [Graph]) {
  whole = side_by_side(parts)
  check_time(what, 3, () => {
    var apart = 0s
    for part in parts { apart += time_to_build(part) }
    Times { taken: time_to_build(whole), unit: apart }
  })
}
