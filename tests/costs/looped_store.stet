// Checks that a build costs about the same if a store with many readers is on a loop of two nodes.
//
// Usage: looped_store STEPS READERS
import reachability { Index }
import /bench/timing { time_of, time_to_build }
import /bench/workloads { Graph }
import ./graphs { chain, side_by_side, store, unused }
import ./measuring { Times, check, check_memory, check_time, peak_memory }

fn main() -> u8 {
  [step_count, reader_count] = Env.args().filter_map(word => word.to_int()) else return 2
  plain = side_by_side([chain(step_count), unused(5000), store(2000, reader_count)])
  looped = Graph { ..plain, edges: plain.edges + [(step_count + 11_001, step_count + 11_000)] }

  check_cost("a build", plain, looped, graph => time_to_build(graph))
  check_cost("a rebuild", plain, looped, graph => {
    var index = Index.build(graph.node_count, graph.edges)
    time_of(() => index.rebuild())
  })

  check_cost("a removal that rebuilds", plain, looped, graph => {
    var index = Index.build(graph.node_count, graph.edges)
    time_of(() => { index.remove_edges(plain.edges.last_items(reader_count / 2)) })
  })

  check_answers(plain, looped, step_count)
  0
}

fn check_cost<E>(what: Str, plain: Graph, looped: Graph, time: fn(Graph) -> Duration fails E) {
  _ = time(plain)
  most_memory = 2 * peak_memory()
  check_time(what, 3, () => {
    taken = time(looped)
    check_memory(what, most_memory)
    Times { taken, unit: time(plain) }
  })
}

fn check_answers(plain: Graph, looped: Graph, step_count: Int) {
  (job, raw, last) = (step_count + 5000, step_count + 7000, plain.node_count - 1)
  (cleanup, middle) = (step_count + 11_000, step_count + 11_001)
  fresh = Index.build(looped.node_count, looped.edges)
  check(fresh.edge_count() == last - 5000, "the number of edges")
  check(fresh.path(raw, last) == [raw, job, middle, last], "the path through the store")
  check(fresh.reaches(middle, cleanup) and fresh.reaches(cleanup, middle), "the loop")
  check(not fresh.reaches(0, middle), "the chain is apart")

  var grown = Index.build(plain.node_count, plain.edges)
  check(grown.add_edge(middle, cleanup), "the loop is new")
  grown.rebuild()
  for node in 0..=last {
    check(grown.hubs_reached_by(node) == fresh.hubs_reached_by(node), "the outgoing labels")
    check(grown.hubs_reaching(node) == fresh.hubs_reaching(node), "the incoming labels")
  }
}
