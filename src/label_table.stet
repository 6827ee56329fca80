// One label for each node, all in one list. A label's hubs are in increasing order.
part layout

import masks
import parallel
import ./coverage { is_complete }
import ./header { Code, Header, Tags, are_true }
import ./intersection { Run, block_size, first_lanes, leading_count }
import ./links { Node, max_nodes }
import ./node_set { NodeSet }
import ./ranked { Ranked }
import ./shards { Shard, all_fit, label_of, shard_size }
import ./walks { is_increasing }

pub type LabelTable {
  pub readonly headers: List<Header>,
  // The labels, and then a block of padding.
  hubs: List<Node>,
  // Labels before this place have no room to grow. One that has to is moved to the end.
  packed_size: Size,
  // How many places they have left behind.
  unused_count: Size = 0,
  pub readonly entry_count: Size,
  // The labels as plain lists, for claims, and how many places each has to itself.
  pub readonly labels: ProofOnly<List<List<Node>>>,
  rooms: ProofOnly<List<Int>>,
}
  claim @entry_count == @labels.sum(label => label.size)
  claim every label in @labels { is_increasing(label) }
  claim @headers.size == @labels.size == @rooms.size and @packed_size + block_size <= @hubs.size
  claim every node, header in @headers {
    is_stored(@hubs, header, @labels[node])
      and header.size <= @rooms[node]
      and header.start + @rooms[node] + block_size <= @hubs.size
      and (header.size == 0 or header.start < @packed_size or room_for(header.size) <= @rooms[node])
  }

  claim are_apart(@headers, @rooms)

spec fn is_stored(hubs: [Node], header: Header, label: [Node]) -> Bool {
  header.size == label.size
    and header.start + header.size <= hubs.size
    and every at, hub in label { hubs[header.start + at] == hub }
}

spec fn are_apart(headers: [Header], rooms: [Int]) -> Bool {
  headers.size == rooms.size and every a, left in headers {
    every b, right in headers {
      a == b or left.start + rooms[a] <= right.start or right.start + rooms[b] <= left.start
    }
  }
}

// Every entry and tag is true of the graph, and every entry shows in its sketch. Some entries that
// are needed may be missing.
pub spec fn LabelTable.is_true(self, graph: Ranked, codes: [Code], tags: Tags) -> Bool {
  graph.allows_all(@labels)
    and are_true(@headers, tags, graph.links)
    and every node, header in @headers { header.covers(@labels[node], codes) }
}

// No entry is missing either.
pub spec fn LabelTable.describes(self, graph: Ranked, codes: [Code], tags: Tags) -> Bool {
  @is_true(graph, codes, tags) and is_complete(@labels, graph.links, graph.weights)
}

pub spec fn have_same_sketches(before: [Header], after: [Header]) -> Bool {
  after.size == before.size and every node, header in after {
    header.tags == before[node].tags and header.bits == before[node].bits
  }
}

pub inline fn LabelTable.label(self, node: Node) -> [Node] {
  claim node < @labels.size and result == @labels[node]

  @run(node).nodes()
}

pub inline fn LabelTable.run(self, node: Node) -> Run {
  claim node < @labels.size and result.holds(@labels[node])

  header = @headers[node]
  Run { items: @hubs[header.start..], size: header.size }
}

// Starts to fetch a label, or the first 256 hubs of a longer one.
pub inline fn LabelTable.prefetch_label(self, node: Node) {
  header = @headers[node]
  for at in 0..min(header.size, 256) + block_size by block_size {
    @hubs.prefetch(header.start + at)
  }
}

// Adds a node whose label is empty.
pub fn LabelTable.add_node(edit self) {
  claim @labels == old @labels + [List<Node>()] and @headers == old @headers + [Header {}]

  @headers.push(Header {})
  @labels = proof_only(@labels + [List<Node>()])
  @rooms = proof_only(@rooms + [0])
}

// Adds some hubs that the node's label doesn't have, which are in increasing order.
internal simd fn LabelTable.insert(edit self, node: Node, new_hubs: [Node], codes: [Code]) {
  proved require node < @labels.size and are_new(new_hubs, @labels[node])
  claim @has_gained(old self, node, new_hubs, codes)

  size = @headers[node].size
  new_size = size + new_hubs.size
  proof room_is_stable(size, new_size)
  if size == 0 or @headers[node].start < @packed_size or new_size > room_for(size) {
    @move_to_end(node, room_for(new_size))
  }

  start = @headers[node].start
  merge_into(edit @hubs[start..], size, new_hubs)
  @headers[node].show_all(new_hubs, codes)
  @headers[node].size = new_size
  @entry_count += new_hubs.size
  @labels = proof_only(@labels.with_item_at(node, @hubs[start..start + new_size]))
}

pub spec fn are_new(new_hubs: [Node], label: [Node]) -> Bool {
  is_increasing(new_hubs) and every hub in new_hubs { not label.has(hub) }
}

// One label and its sketch have gained these hubs, and no other has changed.
pub spec fn LabelTable.has_gained(
  self,
  before: LabelTable,
  node: Node,
  new_hubs: [Node],
  codes: [Code],
) -> Bool {
  node < @labels.size == before.labels.size
    and @entry_count == before.entry_count + new_hubs.size
    and (every hub: Node {
      @labels[node].has(hub) == (before.labels[node].has(hub) or new_hubs.has(hub))
    })
    and @headers[node].shows_more(before.headers[node], new_hubs, codes)
    and every other, header in @headers {
      other == node
        or (@labels[other] == before.labels[other]
          and header.tags == before.headers[other].tags
          and header.bits == before.headers[other].bits)
    }
}

pub proof fn LabelTable.stays_true(
  self,
  before: LabelTable,
  node: Node,
  new_hubs: [Node],
  graph: Ranked,
  codes: [Code],
  tags: Tags,
) {
  require graph.is_valid(), tags.agree_with(codes), before.is_true(graph, codes, tags)
  require @has_gained(before, node, new_hubs, codes),
    every hub in new_hubs { graph.allows(hub, node) }
  claim @is_true(graph, codes, tags)
}

// Takes any of these hubs out of the node's label, and draws its sketch from those that are left.
internal fn LabelTable.remove(edit self, node: Node, unwanted: NodeSet, codes: [Code]) {
  proved require node < @labels.size
  claim @has_lost(old self, node, unwanted.nodes, codes)

  (start, size) = (@headers[node].start, @headers[node].size)
  new_size = keep_others(edit @hubs[start..start + size], unwanted)
  @headers[node].redraw(@hubs[start..start + new_size], codes)
  @headers[node].size = new_size
  @entry_count -= size - new_size
  @unused_count += if start < @packed_size {
    size - new_size
  } else {
    room_for(size) - room_for(new_size)
  }

  @labels = proof_only(@labels.with_item_at(node, @hubs[start..start + new_size]))
}

// One label has none of these hubs, its sketch shows just the rest, and no other has changed.
pub spec fn LabelTable.has_lost(
  self,
  before: LabelTable,
  node: Node,
  unwanted: [Node],
  codes: [Code],
) -> Bool {
  node < @labels.size == before.labels.size
    and (every hub: Node {
      @labels[node].has(hub) == (before.labels[node].has(hub) and not unwanted.has(hub))
    })
    and @headers[node].shows_more(Header {}, @labels[node], codes)
    and every other, header in @headers {
      other == node or (@labels[other] == before.labels[other] and header == before.headers[other])
    }
}

// Moves the hubs that are wanted to the front of a label, and returns how many there are.
inline fn keep_others(edit label: [Node], unwanted: NodeSet) -> Size {
  proved require is_increasing(label)
  claim result <= label.size and is_increasing(label[..result])
  claim every hub: Node {
    label[..result].has(hub) == ((old label).has(hub) and not unwanted.nodes.has(hub))
  }

  var kept: Size = 0
  for at in 0..label.size {
    hub = label[at]
    label[kept] = hub
    kept += Int(not unwanted.has(hub))
  }

  kept
}

// Merges new hubs into a label, which is the first `size` of the items.
inline fn merge_into(edit items: [Node], size: Size, new_hubs: [Node]) {
  spec label = (old items)[..size]
  spec new_size = size + new_hubs.size

  proved require new_size <= items.size and is_increasing(label) and are_new(new_hubs, label)
  claim is_increasing(items[..new_size])
    and every at in new_size..items.size { items[at] == (old items)[at] }
  claim every hub: Node {
    items[..new_size].has(hub) == (label.has(hub) or new_hubs.has(hub))
  }

  var unmoved = size
  for earlier, hub in reverse new_hubs {
    spec moved = items[unmoved + earlier..new_size]

    invariant is_increasing(moved) and every other in moved {
      (unmoved == 0 or label[unmoved - 1] < other)
        and (earlier == 0 or new_hubs[earlier - 1] < other)
    }

    invariant every other: Node {
      moved.has(other) == (label[unmoved..].has(other) or new_hubs[earlier..].has(other))
    }

    spec later = items[unmoved + earlier + 1..new_size]
    place = place_of(hub, Run { items, size: unmoved })
    items.copy_items(place, place + earlier + 1, unmoved - place)
    items[place + earlier] = hub
    prove items[place + earlier..new_size] == [hub] + label[place..unmoved] + later
    unmoved = place
  }
}

// How many of the label's hubs come before this one.
inline fn place_of(hub: Node, label: Run) -> Size {
  proved require label.is_ordered()
  claim result <= label.size
    and every at in 0..label.size { (label.items[at] < hub) == (at < result) }

  items = label.items
  var at: Size = 0, width = label.size
  while width > block_size {
    invariant at + width <= label.size and (every k in 0..at { items[k] < hub })
    invariant every k in at + width..label.size { items[k] >= hub }

    half = width / 2
    at += half & -Int(items[at + half - 1] < hub)
    width -= half
  }

  at + leading_count(first_lanes(masks.bitmask_x16(lane => items[at + lane] < hub), width))
}

// The room that a label has once it has been moved: 4, 6, 8, 12, 16, 24 and so on.
fn room_for(size: Size) -> Int {
  claim result >= size
  claim never panics

  if size <= 4 { 4 } else { size.round_up(1 << (u64(size).bit_width() - 2)) }
}

// A label that grows within its room doesn't need more.
proof fn room_is_stable(size: Size, new_size: Size) {
  claim if new_size <= room_for(size) and size <= new_size { room_for(new_size) == room_for(size) }
}

fn LabelTable.move_to_end(edit self, node: Node, room: Size) {
  proved require node < @labels.size and room_for(@labels[node].size) <= room
  claim @labels == old @labels
    and have_same_sketches(old @headers, @headers)
    and @rooms[node] == room

  if 2 * @unused_count > @entry_count + @headers.size + 1024 { @pack() }

  (old_start, size) = (@headers[node].start, @headers[node].size)
  @unused_count += if old_start < @packed_size { size } else { room_for(size) }
  start = @hubs.size - block_size
  @hubs.grow_by(room, 0)
  @hubs.copy_items(old_start, start, size)
  @headers[node].start = start
  @rooms = proof_only(@rooms.with_item_at(node, room))
}

// Drops the places that moved labels have left behind. Those labels keep their room, since they're
// the likeliest to grow again.
fn LabelTable.pack(edit self) {
  claim @labels == old @labels and have_same_sketches(old @headers, @headers)

  var hubs = List<Node>(), moved = List<Size>()
  hubs.reserve_exact(@hubs.size)
  spec var rooms = @rooms, is_copied = @rooms.map(_ => false)
  for node in 0..@headers.size {
    invariant (old self).is_copied_to(hubs, @headers, rooms, is_copied)

    invariant (every j in 0..moved.size {
      every i in 0..j { moved[i] < moved[j] }
    })

    invariant every other in moved { other < node and not is_copied[other] }

    edit header = @headers[node]
    if header.start < @packed_size {
      start = replace(edit header.start, hubs.size)
      hubs.extend(@hubs[start..start + header.size])
      spec rooms = rooms.with_item_at(node, header.size)
      spec is_copied = is_copied.with_item_at(node, true)
    } else {
      moved.push(node)
    }
  }

  @packed_size = hubs.size
  for at, node in moved {
    invariant (old self).is_copied_to(hubs, @headers, rooms, is_copied)
      and @packed_size <= hubs.size
    invariant every other, flag in is_copied { flag == not moved[at..].has(other) }
    invariant every other, header in @headers {
      not is_copied[other]
        or header.start + header.size <= @packed_size
        or room_for(header.size) <= rooms[other]
    }

    edit header = @headers[node]
    start = replace(edit header.start, hubs.size)
    hubs.extend(@hubs[start..start + room_for(header.size)])
    spec rooms = rooms.with_item_at(node, room_for(header.size))
    spec is_copied = is_copied.with_item_at(node, true)
  }

  hubs.grow_by(block_size, 0)
  @hubs = hubs
  @unused_count = 0
  @rooms = proof_only(rooms)
}

// Some of the labels have places of their own in a new list, and the others haven't moved.
spec fn LabelTable.is_copied_to(
  self,
  hubs: [Node],
  headers: [Header],
  rooms: [Int],
  is_copied: [Bool],
) -> Bool {
  have_same_sketches(@headers, headers)
    and rooms.size == headers.size == is_copied.size
    and (every node, header in headers {
      header.size == @labels[node].size
        and if is_copied[node] {
          is_stored(hubs, header, @labels[node])
            and header.size <= rooms[node]
            and header.start + rooms[node] <= hubs.size
        } else {
          header.start == @headers[node].start
        }
    })
    and every a, left in headers {
      every b, right in headers {
        a == b
          or not is_copied[a]
          or not is_copied[b]
          or left.start + rooms[a] <= right.start
          or right.start + rooms[b] <= left.start
      }
    }
}
