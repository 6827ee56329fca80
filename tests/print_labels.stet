// Prints a digest of the labels of several graphs, after a build, additions, removals and new
// inputs. The graphs are large enough for a build to divide its work, so the program has to be
// built.
import codec
import random
import reachability { Index }
import sha256
import ../bench/shapes { Shape }
import ../bench/workloads { Graph, Workload }
import ./costs/graphs { stages }

fn main() {
  for workload in Workload.all { print_digests(workload.name, workload.graph(5.0)) }
  for shape in Shape.all {
    print_digests(shape.name, Graph { node_count: 30_000, edges: shape.edges(30_000) })
  }

  // Nodes are only made heavier if most of their edges are added.
  graph = stages(List.filled(20, 1000), 1)
  var index = Index.build(graph.node_count, [])
  for (from, to) in graph.edges { index.add_edge(from, to) }
  Console.print("stages, grown: {digest(index)}")
}

fn print_digests(name: Str, take graph: Graph) {
  var rng = random.new(4)
  rng.shuffle(edit graph.edges)
  built_count = graph.edges.size * 9 / 10
  var index = Index.build(graph.node_count, graph.edges[..built_count])
  Console.print("{name}, built: {digest(index)}")

  for (from, to) in graph.edges[built_count..] { index.add_edge(from, to) }
  Console.print("{name}, grown: {digest(index)}")

  // Some of these mend the labels, and others turn to a build.
  index.remove_edges(graph.edges[built_count..])
  index.disconnect(graph.edges[0].0)
  for (from, to) in graph.edges[..30] { index.remove_edge(from, to) }
  Console.print("{name}, cut: {digest(index)}")

  for at in 0..10 { index.set_inputs(graph.edges[at].1, [graph.edges[at + 1].0]) }
  Console.print("{name}, given inputs: {digest(index)}")
}

fn digest(index: Index) -> Text {
  var bytes = List<u8>()
  for node in 0..index.node_count() {
    for label in [index.hubs_reached_by(node), index.hubs_reaching(node)] {
      bytes.put_le32(u32(label.size))
      for hub in label { bytes.put_le32(hub) }
    }
  }

  codec.hex(sha256.sha256(bytes))
}
