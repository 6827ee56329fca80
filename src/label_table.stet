// One label for each node, all in one list. A label's hubs are in increasing order.
import masks
import parallel
import ./header { Code, Header }
import ./intersection { Run, block_size }
import ./links { Node }
import ./shards { Shard, shard_size }

pub type LabelTable {
  pub readonly headers: List<Header>,
  // The labels, and then a block of padding.
  hubs: List<Node>,
  // Labels before this place have no room to grow. One that has to is moved to the end.
  packed_size: Size,
  // How many places they have left behind.
  unused_count: Size = 0,
  pub readonly entry_count: Size,
}

// Every label is inside the list, and its entries are counted.
pub spec fn LabelTable.is_valid(self, node_count: Int) -> Bool {
  @headers.size == node_count
    and (every header in @headers { header.start + header.size + block_size <= @hubs.size })
    and @entry_count == @headers.sum(header => header.size)
}

// Lays out the labels that were built, and puts each node that's a hub in its own. The headers
// have their sketches already.
pub fn LabelTable.of(
  take headers: List<Header>,
  take shards: List<Shard>,
  is_hub: [Bool],
) -> LabelTable {
  var bounds: List<Int> = [0]
  for number, shard in shards {
    own_count = is_hub.chunk_up_to(number, shard_size).count(flag => flag)
    bounds.push(bounds[number] + shard.entry_count() + own_count)
  }

  headers.parallel_chunks(shard_size, (first, edit chunk) => {
    var start: Size = bounds[first / shard_size]
    for place, edit header in chunk {
      size = shards[first / shard_size].run(place).size + Int(is_hub[first + place])
      (header.start, header.size) = (start, size)
      start += size
    }
  })

  size = bounds[shards.size]
  var hubs = List<Node>.filled(size + block_size, 0)
  parallel.parts(edit hubs, bounds, (number, edit part) => {
    lay_out(edit part, shards[number], number * shard_size, is_hub.chunk_up_to(number, shard_size))
  })

  LabelTable { headers, hubs, packed_size: size, entry_count: size }
}

fn lay_out(edit hubs: [Node], shard: Shard, first_node: Size, is_hub: [Bool]) {
  var start: Size = 0
  for place, has_own in is_hub {
    node = Node(first_node + place)
    label = shard.run(place).nodes()
    var own_place: Size = 0
    for at, hub in label {
      hubs[start + at + Int(has_own & (hub > node))] = hub
      own_place += Int(hub < node)
    }

    if has_own { hubs[start + own_place] = node }
    start += label.size + Int(has_own)
  }
}

pub inline fn LabelTable.label(self, node: Node) -> [Node] { @run(node).nodes() }

pub inline fn LabelTable.run(self, node: Node) -> Run {
  header = @headers[node]
  Run { items: @hubs[header.start..], size: header.size }
}

// Starts to fetch a label, or the first 256 hubs of a longer one.
pub inline fn LabelTable.prefetch_label(self, node: Node) {
  header = @headers[node]
  for at in 0..min(header.size, 256) + block_size by block_size {
    @hubs.prefetch(header.start + at)
  }
}

// Adds a node whose label is empty.
pub fn LabelTable.add_node(edit self) { @headers.push(Header {}) }

// Adds some hubs that the node's label doesn't have, which are in increasing order.
pub simd fn LabelTable.insert(edit self, node: Node, new_hubs: [Node], codes: [Code]) {
  size = @headers[node].size
  new_size = size + new_hubs.size
  if size == 0 or @headers[node].start < @packed_size or new_size > room_for(size) {
    @move_to_end(node, room_for(new_size))
  }

  start = @headers[node].start
  edit label = @hubs[start..]
  var unmoved = size
  for earlier, hub in reverse new_hubs {
    place = place_of(hub, Run { items: label, size: unmoved })
    label.copy_items(place, place + earlier + 1, unmoved - place)
    label[place + earlier] = hub
    unmoved = place
    @headers[node].show(codes[hub])
  }

  @headers[node].size = new_size
  @entry_count += new_hubs.size
}

// How many of the label's hubs come before this one.
inline fn place_of(hub: Node, label: Run) -> Size {
  items = label.items
  var at: Size = 0, width = label.size
  while width > block_size {
    half = width / 2
    at += half & -Int(items[at + half - 1] < hub)
    width -= half
  }

  at + (Int(masks.bitmask_x16(lane => items[at + lane] < hub)) & ((1 << width) - 1)).count_ones()
}

// The room that a label has once it has been moved: 4, 6, 8, 12, 16, 24 and so on.
fn room_for(size: Size) -> Size {
  if size <= 4 { 4 } else { size.round_up(1 << (u64(size).bit_width() - 2)) }
}

fn LabelTable.move_to_end(edit self, node: Node, room: Size) {
  if 2 * @unused_count > @entry_count + @headers.size + 1024 { @pack() }

  (old_start, size) = (@headers[node].start, @headers[node].size)
  @unused_count += if old_start < @packed_size { size } else { room_for(size) }
  start = @hubs.size - block_size
  @hubs.grow_by(room, 0)
  @hubs.copy_items(old_start, start, size)
  @headers[node].start = start
}

// Drops the places that moved labels have left behind. Those labels keep their room, since they're
// the likeliest to grow again.
fn LabelTable.pack(edit self) {
  var hubs = List<Node>(), moved = List<Size>()
  hubs.reserve_exact(@hubs.size)
  for node, edit header in @headers {
    if header.start < @packed_size {
      start = replace(edit header.start, hubs.size)
      hubs.extend(@hubs[start..start + header.size])
    } else {
      moved.push(node)
    }
  }

  @packed_size = hubs.size
  for node in moved {
    edit header = @headers[node]
    start = replace(edit header.start, hubs.size)
    hubs.extend(@hubs[start..start + room_for(header.size)])
  }

  hubs.grow_by(block_size, 0)
  @hubs = hubs
  @unused_count = 0
}
