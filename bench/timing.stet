// How the benchmarks, and the tests of time, measure a call.
import reachability { Index }
import ./workloads { Graph }

pub fn time_of<E>(work: fn() fails E) -> Duration {
  start = Clock.monotonic()
  work()
  Clock.monotonic() - start
}

pub fn time_to_build(graph: Graph) -> Duration {
  time_of(() => { _ = Index.build(graph.node_count, graph.edges) })
}

pub fn total(times: [Duration]) -> Duration {
  var sum = 0s
  for time in times { sum += time }
  sum
}

pub fn median(times: [Duration]) -> Duration { times.sorted()[times.size / 2] }

pub fn summary(times: [Duration]) -> Text {
  longest = times.sorted()[times.size - 1]
  "median {median(times).micros()} µs, longest {longest.ms()} ms, in all {total(times).ms()} ms"
}
