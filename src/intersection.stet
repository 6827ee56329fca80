// Finds whether two sorted lists of nodes have one in common, a block of them at a time.
import masks
import ./links { Node }

pub const block_size = 16

// A strictly increasing list, which is the first `size` of `items`. A short one is read as a whole
// block, so whatever stores one leaves a block of padding after its last, unless it's empty.
pub data Run { items: [Node], size: Size }

pub inline fn Run.nodes(self) -> [Node] { @items[..@size] }

// Starts to fetch its ends, which for most lists is all of it.
pub inline fn Run.prefetch(self) {
  @items.prefetch(0)
  @items.prefetch(@size - 1)
}

pub inline fn intersect(left: Run, right: Run) -> Bool {
  (short, long) = if left.size <= right.size { (left, right) } else { (right, left) }
  if short.size == 0 {
    false
  } else if long.size <= block_size {
    any_in_block(short.nodes(), long)
  } else {
    finder = Finder.of(long.nodes())
    keys = short.nodes()
    var at = 0
    while at < keys.size and keys[at] < long.items[0] { at += 1 }
    last = long.items[long.size - 1]
    while at < keys.size and keys[at] <= last {
      if finder.has(keys[at]) { return true }
      at += 1
    }

    false
  }
}

// A bit for each node of the block at `at` that is the key.
inline fn matches(nodes: [Node], at: Size, key: Node) -> u16 {
  require at + block_size <= nodes.size

  masks.bitmask_x16(lane => nodes[at + lane] == key)
}

inline fn any_in_block(keys: [Node], run: Run) -> Bool {
  require run.size <= block_size, block_size <= run.items.size

  var found: u16 = 0
  for key in keys { found |= matches(run.items, 0, key) }
  Int(found) & ((1 << run.size) - 1) != 0
}

// Looks for keys in a list that's longer than a block. The pivots divide it into 16 parts, and
// reading them fetches all of those at once. No branch depends on the nodes, so searches overlap.
pub type Finder { nodes: [Node], pivots: [Node; 16], part_size: Size }

pub inline fn Finder.of(nodes: [Node]) -> Finder {
  require nodes.size > block_size

  var pivots = [Node(0); 16]
  for part in 0..15 { pivots[part] = nodes[(part + 1) * nodes.size / 16] }
  pivots[15] = nodes[nodes.size - 1]
  Finder {
    nodes,
    pivots,
    part_size: 1 << u64(max((nodes.size - 1) / 16, block_size - 1)).bit_width(),
  }
}

pub inline fn Finder.has(self, key: Node) -> Bool { @matches(key) != 0 }

inline fn Finder.matches(self, key: Node) -> u16 {
  part = masks.bitmask_x16(lane => @pivots[lane] <= key).count_ones()
  var at: Size = min(part * @nodes.size / 16, @nodes.size - @part_size), width = @part_size
  while width > block_size {
    width /= 2
    at += width & -Int(@nodes[at + width] <= key)
  }

  matches(@nodes, at, key)
}
