// Labels that are being built. They're divided into shards by node, so that each core can rewrite
// its own, within its cache. A node's entry for itself is left out until the end.
import ./intersection { Run, block_size, intersect }
import ./links { Node }

pub const shard_size = 1024

pub fn shard_count(node_count: Size) -> Size { node_count.ceil_div(shard_size) }

// The labels of consecutive nodes, end to end, and then a block of padding. Until it has an entry,
// both lists are empty.
pub type Shard { starts: List<Size> = [], hubs: List<Node> = [] }

pub fn Shard.empty() -> Shard { Shard {} }

pub fn Shard.entry_count(self) -> Size { @starts.last() else 0 }

pub inline fn run_of(shards: [Shard], node: Node) -> Run {
  shards[Int(node) / shard_size].run(Int(node) % shard_size)
}

pub inline fn prefetch_start(shards: [Shard], node: Node) {
  shards[Int(node) / shard_size].starts.prefetch(Int(node) % shard_size)
}

pub inline fn Shard.run(self, place: Size) -> Run {
  if @starts.is_empty() { return Run { items: @hubs, size: 0 } }
  Run { items: @hubs[@starts[place]..], size: @starts[place + 1] - @starts[place] }
}

pub data Entry { node: Node, hub: Node }

// Entries that are grouped by shard, and otherwise in increasing order of their hubs.
pub type Delivery { starts: List<Size>, entries: List<Entry> }

// Hub `hubs[at]` goes to `nodes[bounds[at]..bounds[at + 1]]`, of which the first is itself.
pub fn Delivery.of(hubs: [Node], bounds: [Size], nodes: [Node], shard_count: Size) -> Delivery {
  // A shard's count goes two places on, so that filling leaves each start in its own place.
  var starts = List<Size>.filled(shard_count + 2, 0)
  for node in nodes { starts[Int(node) / shard_size + 2] += 1 }
  for at, hub in hubs {
    starts[Int(hub) / shard_size + 2] -= Int(bounds[at] < bounds[at + 1])
  }

  for shard in 0..shard_count { starts[shard + 2] += starts[shard + 1] }

  var entries = List.filled(starts[shard_count + 1], Entry { node: 0, hub: 0 })
  for at, hub in hubs {
    for found in bounds[at] + 1..bounds[at + 1] {
      node = nodes[found]
      edit next = starts[Int(node) / shard_size + 1]
      entries[next] = Entry { node, hub }
      next += 1
    }
  }

  Delivery { starts, entries }
}

inline fn Delivery.for_shard(self, number: Size) -> [Entry] {
  @entries[@starts[number]..@starts[number + 1]]
}

// Gathers one shard's entries. Each delivery's hubs have to come after those of the one before.
pub fn Shard.of(deliveries: [Delivery], number: Size, node_count: Size) -> Shard {
  entry_count = deliveries.sum(delivery => delivery.for_shard(number).size)
  if entry_count == 0 { return Shard {} }

  size = min(shard_size, node_count - number * shard_size)
  var starts = List<Size>.filled(size + 2, 0)
  for delivery in deliveries {
    for entry in delivery.for_shard(number) { starts[Int(entry.node) % shard_size + 2] += 1 }
  }

  for place in 0..size { starts[place + 2] += starts[place + 1] }
  var hubs = List<Node>.filled(entry_count + block_size, 0)
  for delivery in deliveries {
    for entry in delivery.for_shard(number) {
      edit next = starts[Int(entry.node) % shard_size + 1]
      hubs[next] = entry.hub
      next += 1
    }
  }

  starts.pop()
  Shard { starts, hubs }
}

// How many entries ahead a hub's label is fetched.
const lookahead = 12

// Adds the entries of `fresh` that aren't implied. One is if its hub and its node have both found
// some other hub, which is then heavier. `opposite` has what the same batch found in the other
// direction.
pub simd fn Shard.absorb(edit self, fresh: Shard, opposite: [Shard]) {
  if fresh.starts.is_empty() { return }
  size = fresh.starts.size - 1
  @starts.grow_to(size + 1, 0)

  var hubs = List<Node>.filled(@entry_count() + fresh.entry_count() + block_size, 0)
  var copied: Size = 0, added: Size = 0
  for place in 0..size {
    (start, end) = (@starts[place], @starts[place + 1])
    @starts[place] = start + added
    label = fresh.run(place)
    if label.size == 0 { continue }

    hubs[copied + added..start + added].copy_from(@hubs[copied..start])
    copied = start
    for at, hub in label.nodes() {
      prefetch_start(opposite, label.items[at + lookahead])
      run_of(opposite, label.items[at + lookahead / 2]).prefetch()
      if label.size > 1 and intersect(label, run_of(opposite, hub)) { continue }

      while copied < end and @hubs[copied] < hub {
        hubs[copied + added] = @hubs[copied]
        copied += 1
      }

      hubs[copied + added] = hub
      added += 1
    }
  }

  end = @starts[size]
  hubs[copied + added..end + added].copy_from(@hubs[copied..end])
  @starts[size] = end + added
  @hubs = hubs
}
