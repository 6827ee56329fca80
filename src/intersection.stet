// Finds whether two sorted lists of nodes have one in common, a block of them at a time.
import masks
import ./links { Node }
import ./walks { is_increasing }

pub const block_size = 16

// A strictly increasing list, which is the first `size` of `items`. A short one is read as a whole
// block, so whatever stores one leaves a block of padding after its last, unless it's empty.
pub data Run { items: [Node], size: Size }

pub spec fn Run.is_ordered(self) -> Bool { @size <= @items.size and is_increasing(@items[..@size]) }

pub spec fn Run.holds(self, nodes: [Node]) -> Bool { @is_ordered() and @items[..@size] == nodes }

pub inline fn Run.nodes(self) -> [Node] { @items[..@size] }

// Starts to fetch its ends, which for most lists is all of it.
pub inline fn Run.prefetch(self) {
  @items.prefetch(0)
  @items.prefetch(@size - 1)
}

pub spec fn share_node(left: [Node], right: [Node]) -> Bool {
  any node in left { right.has(node) }
}

pub inline fn intersect(left: Run, right: Run) -> Bool {
  spec is_ordered = left.is_ordered() and right.is_ordered()

  claim if is_ordered {
    result == share_node(left.items[..left.size], right.items[..right.size])
  }

  (short, long) = if left.size <= right.size { (left, right) } else { (right, left) }
  if short.size == 0 {
    false
  } else if long.size <= block_size {
    any_in_block(short.nodes(), long)
  } else {
    finder = Finder.of(long.nodes())
    keys = short.nodes()
    var at = 0
    while at < keys.size and keys[at] < long.items[0] {
      invariant if is_ordered { not share_node(keys[..at], finder.nodes) }

      at += 1
    }

    last = long.items[long.size - 1]
    while at < keys.size and keys[at] <= last {
      invariant if is_ordered { not share_node(keys[..at], finder.nodes) }

      if finder.has(keys[at]) { return true }
      at += 1
    }

    false
  }
}

// Whether an increasing list has the node. Unless it's long, a scan is quicker than a search.
pub inline fn is_listed(node: Node, nodes: [Node]) -> Bool {
  claim if is_increasing(nodes) { result == nodes.has(node) }

  if nodes.size <= 16 * block_size { nodes.has(node) } else { Finder.of(nodes).has(node) }
}

// Whether two increasing lists have some node in common besides this one.
pub simd fn share_other(left: [Node], right: [Node], node: Node) -> Bool {
  claim if is_increasing(left) and is_increasing(right) {
    result == any other in right { other != node and left.has(other) }
  }

  (short, long) = if left.size <= right.size { (left, right) } else { (right, left) }
  if long.size <= block_size { return short.any(key => key != node and long.has(key)) }

  finder = Finder.of(long)
  short.any(key => key != node and finder.has(key))
}

// A bit for each node of the block at `at` that is the key.
inline fn matches(nodes: [Node], at: Size, key: Node) -> u16 {
  require at + block_size <= nodes.size
  claim every lane in 0..block_size { has_bit(result, lane) == (nodes[at + lane] == key) }

  masks.bitmask_x16(lane => nodes[at + lane] == key)
}

inline fn any_in_block(keys: [Node], run: Run) -> Bool {
  require run.size <= block_size, block_size <= run.items.size
  claim result == share_node(keys, run.items[..run.size])

  var found: u16 = 0
  for at, key in keys {
    invariant every lane in 0..block_size {
      has_bit(found, lane) == keys[..at].has(run.items[lane])
    }

    found |= matches(run.items, 0, key)
  }

  first_lanes(found, run.size) != 0
}

internal inline fn first_lanes(lanes: u16, count: Size) -> u16 {
  proved require count <= block_size
  claim every lane in 0..block_size {
    has_bit(result, lane) == (lane < count and has_bit(lanes, lane))
  }

  u16(Int(lanes) & ((1 << count) - 1))
}

// How many lanes are set. If those come before the others, that's where they end.
pub inline fn leading_count(lanes: u16) -> Size {
  claim result <= block_size
  claim if every lane in 1..block_size { has_bit(lanes, lane - 1) or not has_bit(lanes, lane) } {
    every lane in 0..block_size { has_bit(lanes, lane) == (lane < result) }
  }

  lanes.count_ones()
}

// Looks for keys in a list that's longer than a block. The pivots divide it into 16 parts, and
// reading them fetches all of those at once. No branch depends on the nodes, so searches overlap.
pub type Finder { pub readonly nodes: [Node], pivots: [Node; 16], part_size: Size }
  claim @nodes.size > block_size
  claim every part in 0..15 { @pivots[part] == @nodes[(part + 1) * @nodes.size / 16] }
  claim @pivots[15] == @nodes[@nodes.size - 1]
  claim halves_to_block(@part_size) and @part_size <= @nodes.size <= 16 * @part_size

spec fn halves_to_block(width: Int) -> Bool {
  width == block_size or (width > block_size and width % 2 == 0 and halves_to_block(width / 2))
}

proof fn powers_halve(exponent: Int) {
  require exponent >= 4
  claim halves_to_block(1 << exponent)

  if exponent > 4 { powers_halve(exponent - 1) }
}

pub inline fn Finder.of(nodes: [Node]) -> Finder {
  require nodes.size > block_size
  claim result.nodes == nodes

  var pivots = [Node(0); 16]
  for part in 0..15 { pivots[part] = nodes[(part + 1) * nodes.size / 16] }
  pivots[15] = nodes[nodes.size - 1]
  Finder { nodes, pivots, part_size: width_over(max((nodes.size - 1) / 16, block_size - 1)) }
}

// The next power of two.
inline fn width_over(size: Size) -> Int {
  proved require size >= block_size - 1
  claim halves_to_block(result) and size < result <= 2 * size
  claim if size == block_size - 1 { result == block_size }

  exponent = u64(size).bit_width()
  proof powers_halve(exponent)
  1 << exponent
}

// The key is nowhere but in this window.
spec fn Finder.is_within(self, key: Node, start: Int, width: Int) -> Bool {
  not is_increasing(@nodes)
    or every at, node in @nodes { node != key or start <= at < start + width }
}

pub inline fn Finder.has(self, key: Node) -> Bool {
  claim if is_increasing(@nodes) { result == @nodes.has(key) }

  var at = @part_start(key), width = @part_size
  while width > block_size {
    invariant halves_to_block(width) and at + width <= @nodes.size
    invariant @is_within(key, at, width)

    width /= 2
    at += width & -Int(@nodes[at + width] <= key)
  }

  matches(@nodes, at, key) != 0
}

inline fn Finder.part_start(self, key: Node) -> Size {
  claim result + @part_size <= @nodes.size
  claim @is_within(key, result, @part_size)

  part = leading_count(masks.bitmask_x16(lane => @pivots[lane] <= key))
  min(part * @nodes.size / 16, @nodes.size - @part_size)
}
