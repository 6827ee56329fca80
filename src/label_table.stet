// One label for each node, all in one list. A label's hubs are in increasing order.
import parallel
import ./header { Code, Header }
import ./intersection { Run, block_size }
import ./links { Node }
import ./shards { Shard, shard_size }

pub type LabelTable {
  pub readonly headers: List<Header>,
  // The labels, and then a block of padding.
  hubs: List<Node>,
  // Labels before this place have no room to grow. One that has to is moved to the end.
  packed_size: Size,
  pub readonly entry_count: Size,
}

// Every label is inside the list, and its entries are counted.
pub spec fn LabelTable.is_valid(self, node_count: Int) -> Bool {
  @headers.size == node_count
    and (every header in @headers { header.start + header.size + block_size <= @hubs.size })
    and @entry_count == @headers.sum(header => header.size)
}

// Lays out the labels that were built, and puts each node that's a hub in its own. The headers
// have their sketches already.
pub fn LabelTable.of(
  take headers: List<Header>,
  take shards: List<Shard>,
  is_hub: [Bool],
) -> LabelTable {
  var bounds: List<Int> = [0]
  for number, shard in shards {
    own_count = is_hub.chunk_up_to(number, shard_size).count(flag => flag)
    bounds.push(bounds[number] + shard.entry_count() + own_count)
  }

  headers.parallel_chunks(shard_size, (first, edit chunk) => {
    var start: Size = bounds[first / shard_size]
    for place, edit header in chunk {
      size = shards[first / shard_size].run(place).size + Int(is_hub[first + place])
      (header.start, header.size) = (start, size)
      start += size
    }
  })

  size = bounds[shards.size]
  var hubs = List<Node>.filled(size + block_size, 0)
  parallel.parts(edit hubs, bounds, (number, edit part) => {
    lay_out(edit part, shards[number], number * shard_size, is_hub.chunk_up_to(number, shard_size))
  })

  LabelTable { headers, hubs, packed_size: size, entry_count: size }
}

fn lay_out(edit hubs: [Node], shard: Shard, first_node: Size, is_hub: [Bool]) {
  var start: Size = 0
  for place, has_own in is_hub {
    node = Node(first_node + place)
    label = shard.run(place).nodes()
    var own_place: Size = 0
    for at, hub in label {
      hubs[start + at + Int(has_own & (hub > node))] = hub
      own_place += Int(hub < node)
    }

    if has_own { hubs[start + own_place] = node }
    start += label.size + Int(has_own)
  }
}

pub inline fn LabelTable.label(self, node: Node) -> [Node] { @run(node).nodes() }

pub inline fn LabelTable.run(self, node: Node) -> Run {
  header = @headers[node]
  Run { items: @hubs[header.start..], size: header.size }
}

// Adds a node whose label is empty.
pub fn LabelTable.add_node(edit self) { @headers.push(Header {}) }

// Adds some hubs that the node's label doesn't have, which are in increasing order.
pub fn LabelTable.insert(edit self, node: Node, new_hubs: [Node], codes: [Code]) {
  size = @headers[node].size
  new_size = size + new_hubs.size
  if size == 0 or @headers[node].start < @packed_size or new_size > room_for(size) {
    @move_to_end(node, room_for(new_size))
  }

  start = @headers[node].start
  edit label = @hubs[start..start + new_size]
  var unmoved = size
  for earlier, hub in reverse new_hubs {
    while unmoved > 0 and label[unmoved - 1] > hub {
      label[unmoved + earlier] = label[unmoved - 1]
      unmoved -= 1
    }

    label[unmoved + earlier] = hub
    @headers[node].show(codes[hub])
  }

  @headers[node].size = new_size
  @entry_count += new_hubs.size
}

// The room that a label has once it has been moved: 4, 6, 8, 12, 16, 24 and so on.
fn room_for(size: Size) -> Size {
  if size <= 4 { 4 } else { size.round_up(1 << (u64(size).bit_width() - 2)) }
}

fn LabelTable.move_to_end(edit self, node: Node, room: Size) {
  if 2 * @hubs.size > 3 * @entry_count + 2 * @headers.size + 1024 { @pack() }

  (old_start, size) = (@headers[node].start, @headers[node].size)
  start = @hubs.size - block_size
  @hubs.grow_by(room, 0)
  @hubs.copy_items(old_start, start, size)
  @headers[node].start = start
}

// Drops the space that moved labels have left behind.
fn LabelTable.pack(edit self) {
  var hubs = List<Node>()
  hubs.reserve_exact(@entry_count + @entry_count / 2 + block_size)
  for edit header in @headers {
    start = hubs.size
    hubs.extend(@hubs[header.start..header.start + header.size])
    header.start = start
  }

  @packed_size = hubs.size
  hubs.grow_by(block_size, 0)
  @hubs = hubs
}
