// Times `set_inputs` on the warehouse against the separate calls that make the same changes, and
// fails if it takes half as long again. Then it times lists of a million inputs.
import random
import reachability { EdgeChanges, Index }
import ./timing { summary, time_of, total }
import ./workloads { Workload }

const deployment_count = 1000

// A node, and the whole list of what it now reads.
type Deployment { node: Int, inputs: List<Int> }

type Way = one_call | adding_first | removing_first

fn main() -> u8 {
  graph = Workload.warehouse.graph(100.0)
  index = Index.build(graph.node_count, graph.edges)
  deployments = everyday_deployments(index, graph.edges)
  one_call = time_deployments(index, deployments, :one_call)
  separate = min(
    time_deployments(index, deployments, :adding_first),
    time_deployments(index, deployments, :removing_first),
  )

  time_long_lists(index)
  u8(Int(one_call * 2 > separate * 3))
}

// Each swaps an input or two for those of a node that's close by, in the same layer and team.
fn everyday_deployments(index: Index, edges: [(Int, Int)]) -> List<Deployment> {
  var rng = random.new(3), deployments = List<Deployment>()
  for _ in 0..deployment_count {
    at = rng.below(edges.size - 20)
    node = edges[at].1
    var inputs = index.predecessors(node)
    rng.shuffle(edit inputs)
    for _ in 0..rng.between(1, 2) {
      if not inputs.is_empty() { _ = inputs.remove(0) }
      inputs.push(edges[at + rng.between(5, 19)].0)
    }

    deployments.push(Deployment { node, inputs })
  }

  deployments
}

fn time_deployments(take index: Index, deployments: [Deployment], way: Way) -> Duration {
  times = deployments.map(deployment => time_of(() => deploy(edit index, deployment, way)))
  Console.print("{way.name}: {summary(times)}")
  total(times)
}

fn deploy(edit index: Index, deployment: Deployment, way: Way) {
  Deployment { node, inputs } = deployment
  if way == :one_call {
    index.set_inputs(node, inputs)
    return
  }

  gone = index.predecessors(node).filter(from => not inputs.has(from)).map(from => (from, node))
  if way == :removing_first { index.remove_edges(gone) }
  for from in inputs { index.add_edge(from, node) }
  if way == :adding_first { index.remove_edges(gone) }
}

fn time_long_lists(take index: Index) {
  var rng = random.new(3), all = List.filled_by(index.node_count(), node => node)
  rng.shuffle(edit all)
  half = all.size / 2
  for node in [index.add_node(), 0, half] {
    Console.print("node {node}:")
    time_list(edit index, node, all)
    time_list(edit index, node, all)
    time_list(edit index, node, all[..half])
    time_list(edit index, node, all[half..])
    time_list(edit index, node, [])
  }
}

fn time_list(edit index: Index, node: Int, inputs: [Int]) {
  var changes = EdgeChanges { added: 0, removed: 0 }
  time = time_of(() => { changes = index.set_inputs(node, inputs) })
  Console.print(
    "  {inputs.size} inputs, {changes.added} added and {changes.removed} removed: {time.ms()} ms"
  )
}
