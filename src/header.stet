// What a query reads first: one cache line for each label, with a sketch of its hubs. Two sketches
// settle most queries, so the labels themselves, which would be another wait for memory, aren't
// read.
import masks
import ./links { Node }
import ./walks { Rows, leads }

pub const slot_count = 16
pub const bit_count = 128

pub type Slot = u8 where it < slot_count
pub type Bit = u8 where it < bit_count

// A set of bits. Bit b is in byte b % 16, which lets a vector count them.
pub type Bits = [u8; 16]

pub const no_tag = 0

// How a hub shows in sketches. No two hubs have the same slot and tag, unless that's `no_tag`. Many
// have the same bit.
pub data Code { tag: u16, slot: Slot, bit: Bit }

pub data Header {
  // In each slot, the tag of one hub that has that slot. Two labels with the same one share a hub.
  tags: [u16; slot_count] = [no_tag; slot_count],
  // The bit of every hub. Two labels that have no bit in common share no hub.
  bits: Bits = [0; 16],
  // Where the label is in its table's list.
  start: Size = 0,
  size: Size = 0,
}

pub spec fn holds_bit(bits: Bits, bit: Bit) -> Bool {
  opaque
  has_bit(bits[bit % 16], bit / 16)
}

// Each tag in a node's sketch is that of a hub which leads to the node.
pub spec fn Header.is_true(self, tags: Tags, links: Rows, node: Int) -> Bool {
  every slot, tag in @tags { tag == no_tag or tags.leads(links, slot, tag, node) }
}

pub spec fn are_true(headers: [Header], tags: Tags, links: Rows) -> Bool {
  headers.size == links.size and every node, header in headers { header.is_true(tags, links, node) }
}

// The sketch has the bit of every one of these hubs.
pub spec fn Header.covers(self, hubs: [Node], codes: [Code]) -> Bool {
  every hub in hubs { hub < codes.size and holds_bit(@bits, codes[hub].bit) }
}

pub inline fn share_tag(left: Header, right: Header) -> Bool {
  claim result == any slot, tag in left.tags { tag != no_tag and tag == right.tags[slot] }

  masks.bitmask_x16(slot => (left.tags[slot] == right.tags[slot]) & (left.tags[slot] != no_tag))
    != 0
}

pub inline fn share_bit(left: Header, right: Header) -> Bool {
  claim every bit: Bit {
    if holds_bit(left.bits, bit) and holds_bit(right.bits, bit) { result }
  }

  masks.bitmask_x16(at => left.bits[at] & right.bits[at] != 0) != 0
}

pub inline fn set_bit(edit bits: Bits, bit: Bit) {
  claim every other: Bit {
    holds_bit(bits, other) == (other == bit or holds_bit(old bits, other))
  }

  bits[bit % 16] = with_bit(bits[bit % 16], bit / 16)
}

inline fn with_bit(byte: u8, bit: u8) -> u8 {
  require bit < 8
  claim every k in 0..8 { has_bit(result, k) == (k == bit or has_bit(byte, k)) }

  byte | (u8(1) << bit)
}

// Shows a hub that the label has gained.
pub inline fn Header.show(edit self, code: Code) {
  set_bit(edit @bits, code.bit)
  edit tag = @tags[code.slot]
  tag = if tag == no_tag { code.tag } else { tag }
}

pub inline fn Header.show_all(edit self, hubs: [Node], codes: [Code]) {
  claim @shows_more(old self, hubs, codes) and @start == old @start and @size == old @size

  for hub in reverse hubs { @show(codes[hub]) }
}

// Shows these hubs and no others. One whose tag was showing keeps its slot, as that was chosen with
// care. A sketch from a build can have tags of hubs that aren't in its label, and those go too.
pub inline fn Header.redraw(edit self, hubs: [Node], codes: [Code]) {
  claim @shows_more(Header {}, hubs, codes) and @start == old @start and @size == old @size

  shown = @tags
  self = Header { start: @start, size: @size }
  for hub in hubs {
    code = codes[hub]
    @show(code)
    if shown[code.slot] == code.tag { @tags[code.slot] = code.tag }
  }
}

// The sketch has lost no bit, and has gained those of these hubs, and no tags but theirs.
pub spec fn Header.shows_more(self, before: Header, hubs: [Node], codes: [Code]) -> Bool {
  @covers(hubs, codes)
    and (every bit: Bit {
      if holds_bit(before.bits, bit) { holds_bit(@bits, bit) }
    })
    and every slot, tag in @tags {
      tag == before.tags[slot]
        or any hub in hubs { codes[hub].slot == slot and codes[hub].tag == tag }
    }
}

// Hands out each tag of each slot once.
pub type Tags {
  last: [u16; slot_count],
  // For each slot, the hubs that got its tags.
  owners: ProofOnly<List<List<Node>>>,
}
  claim @owners.size == slot_count and every slot, hubs in @owners { hubs.size == @last[slot] }

// The hub that got a tag, or -1.
pub spec fn Tags.owner(self, slot: Int, tag: Int) -> Int {
  opaque
  if 0 <= slot < @owners.size and 0 < tag <= @owners[slot].size {
    @owners[slot][tag - 1]
  } else {
    -1
  }
}

pub spec fn Tags.leads(self, links: Rows, slot: Int, tag: Int, node: Int) -> Bool {
  0 <= @owner(slot, tag) < links.size and leads(links, @owner(slot, tag), node)
}

// Each hub's code has a tag that it was given, or none.
pub spec fn Tags.agree_with(self, codes: [Code]) -> Bool {
  every hub, code in codes { code.tag == no_tag or @owner(code.slot, code.tag) == hub }
}

pub spec fn Tags.extend(self, before: Tags) -> Bool {
  every slot in 0..slot_count {
    every tag: u16 {
      before.owner(slot, tag) < 0 or @owner(slot, tag) == before.owner(slot, tag)
    }
  }
}

pub fn Tags.new() -> Tags {
  Tags {
    last: [no_tag; slot_count],
    owners: proof_only(range_list(0, slot_count).map(_ => List<Node>())),
  }
}

pub inline fn Tags.are_used_up(self, slot: Int) -> Bool { @last[slot] == u16.max_value() }

// Returns `no_tag` once the slot has no more. Queries about such hubs just take longer.
pub inline fn Tags.next(edit self, slot: Slot, hub: ProofOnly<Node>) -> u16 {
  claim @extend(old self) and (result == no_tag or @owner(slot, result) == hub)

  if @are_used_up(slot) { return no_tag }
  @last[slot] += 1
  @owners = proof_only(@owners.with_item_at(slot, @owners[slot] + [hub]))
  @last[slot]
}
