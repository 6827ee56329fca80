// Groups the nodes that all lead to each other (the strongly connected components). A node that
// isn't on a loop is a component by itself.
import sorted/numbers
import ./links { Links, Node }

// Each component comes after all those that it links to. Its nodes are in increasing order.
pub type Components { nodes: List<Node>, starts: List<Size> }

pub fn Components.count(self) -> Int { @starts.size - 1 }

pub inline fn Components.members(self, component: Size) -> [Node] {
  @nodes[@starts[component]..@starts[component + 1]]
}

// A node on the way down, with how many of its links have been followed, and the lowest place among
// the open nodes that those led to.
type Descent { node: Node, followed: Size, lowest: Int }

const unvisited = -1
const closed = Int.max_value()

// Tarjan's algorithm, without recursion. It's quickest if links go to lower numbers.
pub fn Components.of(links: Links) -> Components {
  var components = Components { nodes: [], starts: [0] }
  components.nodes.reserve_exact(links.node_count())
  components.starts.reserve_exact(links.node_count())

  // A node is open from its visit until its component is known, and then has a place in that list.
  var open = List<Node>(), places = List.filled(links.node_count(), unvisited)
  var trail = List<Descent>()
  for root in 0..links.node_count() {
    if places[root] != unvisited { continue }
    var node = Node(root), followed: Size = 0, lowest = closed
    loop {
      row = links.row(node)
      if followed == 0 {
        places[node] = open.size
        open.push(node)
        for next in row.first_items(8) {
          links.prefetch_row(next)
          places.prefetch(next)
        }
      }

      while followed < row.size and places[row[followed]] != unvisited {
        lowest = min(lowest, places[row[followed]])
        followed += 1
      }

      if followed < row.size {
        trail.push(Descent { node, followed: followed + 1, lowest })
        (node, followed, lowest) = (row[followed], 0, closed)
        continue
      }

      // If it leads to no earlier open node, it and the later ones are a whole component.
      place = places[node]
      if lowest >= place {
        for member in open[place..] { places[member] = closed }
        components.add(edit open[place..])
        open.truncate(place)
      }

      visit = trail.pop() else break
      (node, followed, lowest) = (visit.node, visit.followed, min(visit.lowest, lowest))
    }
  }

  components
}

inline fn Components.add(edit self, edit members: [Node]) {
  if members.size > 1 { numbers.sort_u32s(edit members) }
  for member in members { @nodes.push(member) }
  @starts.push(@nodes.size)
}
