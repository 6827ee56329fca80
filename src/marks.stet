// Speeds up a series of intersections with one of several lists, by giving each of its nodes a bit.
import ./intersection { Run, intersect, share_node }
import ./links { Node }

pub type Marks {
  bits: List<u64> = [],
  // Which list the series is for.
  member: u32 = 0,
  pub readonly is_set: Bool = false,
  compared_count: Size = 0,
}
  claim @is_set or every word in @bits { word == 0 }

// Any bits that are set are those of the series' list.
pub spec fn Marks.is_for(self, lists: [Run]) -> Bool {
  not @is_set
    or (@member < lists.size
      and lists[@member].is_ordered()
      and shows(@bits, lists[@member].items[..lists[@member].size]))
}

spec fn shows(bits: [u64], nodes: [Node]) -> Bool {
  opaque
  (every node in nodes {
    node / 64 < bits.size and has_bit(bits[node / 64], node % 64)
  })
    and (every at, word in bits {
      word == 0 or any node in nodes { node / 64 == at }
    })
    and every node: Node {
      if node / 64 < bits.size and has_bit(bits[node / 64], node % 64) { nodes.has(node) }
    }
}

pub fn Marks.new() -> Marks {
  claim not result.is_set

  Marks {}
}

// The bits are only set once the series has cost about as much as that does.
internal inline fn Marks.intersect(
  edit self,
  lists: [Run],
  member: u32,
  label: Run,
  node_count: Size,
) -> Bool {
  proved require @is_for(lists) and label.is_ordered() and every list in lists { list.is_ordered() }
  claim @is_for(lists) and member < lists.size
  claim result == share_node(lists[member].items[..lists[member].size], label.items[..label.size])

  if member != @member {
    @clear(lists)
    @member = member
  }

  list = lists[member]
  if list.size <= 8 or label.size > 3 * list.size { return intersect(list, label) }
  if not @is_set {
    @compared_count += label.size + 8
    if 3 * @compared_count < list.size { return intersect(list, label) }
    @bits.grow_to(node_count.ceil_div(64), 0)
    set_bits(edit @bits, list.nodes())
    @is_set = true
  }

  any_is_set(@bits, label.nodes())
}

// Ends the series.
internal inline fn Marks.clear(edit self, lists: [Run]) {
  proved require @is_for(lists)
  claim not @is_set

  if @is_set {
    nodes = lists[@member].nodes()
    for done, node in nodes {
      invariant every at, word in @bits {
        word == 0 or any later in nodes[done..] { later / 64 == at }
      }

      @bits[node / 64] = 0
    }
  }

  (@is_set, @compared_count) = (false, 0)
}

inline fn set_bits(edit bits: [u64], nodes: [Node]) {
  proved require every word in bits { word == 0 }
  claim shows(bits, nodes)

  for node in nodes { bits[node / 64] = with_bit(bits[node / 64], node % 64) }
}

inline fn with_bit(word: u64, bit: u32) -> u64 {
  require bit < 64
  claim every k in 0..64 { has_bit(result, k) == (k == bit or has_bit(word, k)) }

  word | (u64(1) << bit)
}

inline fn any_is_set(bits: [u64], nodes: [Node]) -> Bool {
  claim result == any node in nodes {
    node / 64 < bits.size and has_bit(bits[node / 64], node % 64)
  }

  var found: u64 = 0
  for node in nodes { found |= bits[node / 64] >> (node % 64) }

  found & 1 != 0
}
