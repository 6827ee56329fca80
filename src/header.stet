// What a query reads first: one cache line for each label, with a sketch of its hubs. Two sketches
// settle most queries, so the labels themselves, which would be another wait for memory, aren't
// read.
import masks

pub const slot_count = 16
pub const bit_count = 128

pub type Slot = u8 where it < slot_count
pub type Bit = u8 where it < bit_count

// A set of bits. Bit b is in byte b % 16, which lets a vector count them.
pub type Bits = [u8; 16]

pub const no_tag = 0

// How a hub shows in sketches. No two hubs have the same slot and tag, unless that's `no_tag`. Many
// have the same bit.
pub data Code { tag: u16, slot: Slot, bit: Bit }

pub data Header {
  // In each slot, the tag of one hub that has that slot. Two labels with the same one share a hub.
  tags: [u16; slot_count] = [no_tag; slot_count],
  // The bit of every hub. Two labels that have no bit in common share no hub.
  bits: Bits = [0; 16],
  // Where the label is in its table's list.
  start: Size = 0,
  size: Size = 0,
}

pub inline fn share_tag(left: Header, right: Header) -> Bool {
  masks.bitmask_x16(slot => (left.tags[slot] == right.tags[slot]) & (left.tags[slot] != no_tag))
    != 0
}

pub inline fn share_bit(left: Header, right: Header) -> Bool {
  masks.bitmask_x16(at => left.bits[at] & right.bits[at] != 0) != 0
}

pub inline fn set_bit(edit bits: Bits, bit: Bit) { bits[bit % 16] |= u8(1) << (bit / 16) }

// Shows a hub that the label has gained.
pub inline fn Header.show(edit self, code: Code) {
  set_bit(edit @bits, code.bit)
  edit tag = @tags[code.slot]
  tag = if tag == no_tag { code.tag } else { tag }
}

// Hands out each tag of each slot once.
pub type Tags { last: [u16; slot_count] }

pub fn Tags.new() -> Tags { Tags { last: [no_tag; slot_count] } }

pub inline fn Tags.are_used_up(self, slot: Int) -> Bool { @last[slot] == u16.max_value() }

// Returns `no_tag` once the slot has no more. Queries about such hubs just take longer.
pub inline fn Tags.next(edit self, slot: Slot) -> u16 {
  if @are_used_up(slot) { return no_tag }
  @last[slot] += 1
  @last[slot]
}
