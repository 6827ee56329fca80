// Finds whether two sorted lists of nodes have one in common, a block of them at a time.
import masks
import ./links { Node }

pub const block_size = 16
const keys_per_step = 8

// A strictly increasing list, which is the first `size` of `items`. A short one is read as a whole
// block, so whatever stores one leaves a block of padding after its last, unless it's empty.
pub data Run { items: [Node], size: Size }

pub inline fn Run.nodes(self) -> [Node] { @items[..@size] }

pub inline fn intersect(left: Run, right: Run) -> Bool {
  (short, long) = if left.size <= right.size { (left, right) } else { (right, left) }
  if short.size == 0 {
    false
  } else if long.size <= block_size {
    any_in_block(short.nodes(), long)
  } else if short.size < keys_per_step or long.size > 6 * short.size {
    any_found(short.nodes(), long.nodes())
  } else {
    any_merged(short.nodes(), long.nodes())
  }
}

// A bit for each node of the block at `at` that is the key.
inline fn matches(nodes: [Node], at: Size, key: Node) -> u16 {
  require at + block_size <= nodes.size

  masks.bitmask_x16(lane => nodes[at + lane] == key)
}

inline fn any_in_block(keys: [Node], run: Run) -> Bool {
  require run.size <= block_size, block_size <= run.items.size

  var found: u16 = 0
  for key in keys { found |= matches(run.items, 0, key) }
  Int(found) & ((1 << run.size) - 1) != 0
}

// Does a binary search for each key. No branch depends on the nodes, so the searches overlap.
inline fn any_found(keys: [Node], nodes: [Node]) -> Bool {
  var found: u16 = 0
  for key in keys {
    var at: Size = 0, width = nodes.size
    while width > block_size {
      half = width / 2
      at += half * Int(nodes[at + half] <= key)
      width -= half
    }

    found |= matches(nodes, min(at, nodes.size - block_size), key)
  }

  found != 0
}

// Compares some keys with a block, and moves on from whichever ends first. The last step in each
// list overlaps the one before.
inline fn any_merged(keys: [Node], nodes: [Node]) -> Bool {
  require keys.size >= keys_per_step, nodes.size >= block_size

  var i: Size = 0, j: Size = 0
  while (i < keys.size) & (j < nodes.size) {
    first_key = min(i, keys.size - keys_per_step)
    at = min(j, nodes.size - block_size)
    var found: u16 = 0
    for k in 0..keys_per_step { found |= matches(nodes, at, keys[first_key + k]) }
    if found != 0 { return true }

    keys_end_first = keys[first_key + keys_per_step - 1] < nodes[at + block_size - 1]
    i += keys_per_step * Int(keys_end_first)
    j += block_size * Int(not keys_end_first)
  }

  false
}
