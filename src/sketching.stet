// Chooses each hub's code as the labels are built, and draws the sketches. Any choice gives correct
// answers, but a good one lets the sketches settle several times as many of the hard queries.
//
// It works from what the searches found, which includes some entries that are later dropped. Those
// are true all the same.
import parallel
import ./finds { Finds }
import ./header {
  Bit, Bits, Code, Header, Slot, Tags, are_true, bit_count, holds_bit, no_tag, set_bit, slot_count,
}
import ./links { Node }
import ./ranked { Ranked }

// What some hubs found in each direction, and how many links they followed.
pub data Found { hubs: List<Node>, outgoing: Finds, incoming: Finds, link_count: Int }

// They found every node that needs them, and only nodes that they lead to or from.
pub spec fn Found.is_right(self, graph: Ranked) -> Bool {
  @incoming.lists.size == @hubs.size
    and @outgoing.lists.size == @hubs.size
    and every at, hub in @hubs {
      hub < graph.links.size
        and graph.is_confined(hub, @incoming.lists[at])
        and graph.flipped().is_confined(hub, @outgoing.lists[at])
    }
}

pub data Sketches { outgoing: List<Header>, incoming: List<Header>, codes: List<Code>, tags: Tags }

// Each sketch has the bit of this hub if its label needs that.
pub spec fn shows_hub(headers: [Header], codes: [Code], graph: Ranked, hub: Node) -> Bool {
  hub < codes.size and every node, header in headers {
    if graph.needs(hub, node) { holds_bit(header.bits, codes[hub].bit) }
  }
}

// Slots and bits don't depend on each other, so each has a core.
pub type Sketcher { slots: SlotChooser, bits: BitChooser }

pub spec fn Sketcher.is_true(self, graph: Ranked) -> Bool { @slots.is_true(graph) }

pub spec fn Sketcher.has_drawn(self, graph: Ranked, hub: Node) -> Bool {
  @bits.has_drawn(graph, hub)
}

pub fn Sketcher.new(node_count: Size) -> Sketcher {
  claim every graph: Ranked {
    if graph.links.size == node_count and graph.back_links.size == node_count {
      result.is_true(graph)
    }
  }

  Sketcher {
    slots: SlotChooser {
      outgoing: blank_headers(node_count),
      incoming: blank_headers(node_count),
      codes: List.filled(node_count, Code { tag: no_tag, slot: 0, bit: 0 }),
      tags: Tags.new(),
    },
    bits: BitChooser {
      outgoing: BitTable.new(node_count),
      incoming: BitTable.new(node_count),
      chosen: List.filled(node_count, 0),
    },
  }
}

// Each is written to, so that the system provides its memory now.
fn blank_headers(node_count: Size) -> List<Header> {
  claim result.size == node_count and every header in result {
    every tag in header.tags { tag == no_tag }
  }

  parallel.filled_by(node_count, node => Header { start: node })
}

internal fn Sketcher.add(edit self, batch: [Found], graph: ProofOnly<Ranked>) {
  proved require @is_true(graph) and every found in batch { found.is_right(graph) }
  claim @is_true(graph)
  claim every hub: Node {
    if (old self).has_drawn(graph, hub) or has_hub(batch, hub) { @has_drawn(graph, hub) }
  }

  edit slots = @slots
  edit bits = @bits
  _ = parallel.both_complete(
    () => {
      for found in batch { slots.add(found, graph) }
    },
    () => {
      for found in batch { bits.add(found, graph) }
    },
  )
}

pub spec fn has_hub(batch: [Found], hub: Node) -> Bool {
  any found in batch { found.hubs.has(hub) }
}

internal fn Sketcher.finish(take self, graph: ProofOnly<Ranked>) -> Sketches {
  proved require @is_true(graph)
  claim result.codes.size == graph.links.size and result.tags.agree_with(result.codes)
  claim are_true(result.incoming, result.tags, graph.links)
  claim are_true(result.outgoing, result.tags, graph.back_links)
  claim every hub: Node {
    if hub < graph.links.size and @has_drawn(graph, hub) {
      shows_hub(result.incoming, result.codes, graph, hub)
        and shows_hub(result.outgoing, result.codes, graph.flipped(), hub)
    }
  }

  var codes = take @slots.codes
  for node, edit code in codes { code.bit = @bits.chosen[node] }
  Sketches {
    outgoing: with_bits(take @slots.outgoing, @bits.outgoing.bits),
    incoming: with_bits(take @slots.incoming, @bits.incoming.bits),
    codes,
    tags: @slots.tags,
  }
}

fn with_bits(take headers: List<Header>, bits: [Bits]) -> List<Header> {
  claim result.size == headers.size and every node, header in result {
    node < bits.size and header.bits == bits[node] and header.tags == headers[node].tags
  }

  headers.parallel_chunks(1 << 14, (first, edit chunk) => {
    for at, edit header in chunk { header.bits = bits[first + at] }
  })

  headers
}

// How many entries ahead a node's state is fetched.
const lookahead = 24

// When a label has several hubs with one slot, its sketch keeps the nearest, as that's the
// likeliest to be asked about. So a hub takes the slot where it's least in the way of other near
// ones.
type SlotChooser { outgoing: List<Header>, incoming: List<Header>, codes: List<Code>, tags: Tags }

spec fn SlotChooser.is_true(self, graph: Ranked) -> Bool {
  @codes.size == graph.links.size == graph.back_links.size
    and @tags.agree_with(@codes)
    and are_true(@incoming, @tags, graph.links)
    and are_true(@outgoing, @tags, graph.back_links)
}

// How near the hub in each slot is, or 0 if there's none. That's kept in the place of the header's
// bits, until those are copied in at the end.
inline fn nearness_in(header: Header) -> edit [u8; slot_count] { header.bits }

// Only this many of a hub's nearest nodes, in each direction, have a say in its slot.
const voter_count = 16

simd fn SlotChooser.add(edit self, found: Found, graph: ProofOnly<Ranked>) {
  proved require @is_true(graph) and found.is_right(graph)
  claim @is_true(graph)

  for at in 0..found.hubs.size {
    // A hub that's in no label but its own can't be shared, so it would waste a tag.
    if found.outgoing.count(at) + found.incoming.count(at) <= 2 { continue }

    var costs = [u16(0); slot_count]
    add_costs(edit costs, @outgoing, found.outgoing, at)
    add_costs(edit costs, @incoming, found.incoming, at)

    // Slots take turns at winning ties, so that their tags last equally long.
    var best = u32.max_value()
    for slot in 0..slot_count {
      cost = if @tags.are_used_up(slot) { u16.max_value() } else { costs[slot] }
      best = min(best, (u32(cost) << 4) | (u32(slot) ^ u32(at % slot_count)))
    }

    slot = Slot(u8((best ^ u32(at % slot_count)) % slot_count))
    @give_tag(found, at, slot, graph)
  }
}

inline fn SlotChooser.give_tag(
  edit self,
  found: Found,
  at: Size,
  slot: Slot,
  graph: ProofOnly<Ranked>,
) {
  proved require @is_true(graph) and found.is_right(graph)
  claim @is_true(graph)

  hub = found.hubs[at]
  code = Code { tag: @tags.next(slot, proof_only(hub)), slot, bit: 0 }
  @codes[hub] = code
  prove @is_true(graph)
  if code.tag == no_tag { return }
  draw_tag(edit @outgoing, code, found.outgoing, at)
  draw_tag(edit @incoming, code, found.incoming, at)
}

inline fn add_costs(edit costs: [u16; slot_count], headers: [Header], finds: Finds, at: Size) {
  start = finds.bounds[at]
  for entry in start..min(finds.bounds[at + 1], start + voter_count) {
    taken = nearness_in(headers[finds.nodes[entry]])
    nearness = finds.nearness[entry]
    for slot in 0..slot_count { costs[slot] += min(taken[slot], nearness) }
  }
}

inline fn draw_tag(edit headers: [Header], code: Code, finds: Finds, at: Size) {
  claim at < finds.lists.size and has_tagged(old headers, headers, code, finds.lists[at])

  for entry in finds.bounds[at]..finds.bounds[at + 1] {
    headers.prefetch(finds.nodes[min(entry + lookahead, finds.nodes.size - 1)])
    edit header = headers[finds.nodes[entry]]
    taken = nearness_in(header)[code.slot]
    header.tags[code.slot] = if finds.nearness[entry] > taken {
      code.tag
    } else {
      header.tags[code.slot]
    }

    nearness_in(edit header)[code.slot] = max(taken, finds.nearness[entry])
  }
}

// No tag has changed, except to this one at these nodes.
spec fn has_tagged(before: [Header], after: [Header], code: Code, nodes: [Node]) -> Bool {
  after.size == before.size and every node, header in after {
    every slot, tag in header.tags {
      tag == before[node].tags[slot]
        or (slot == code.slot and tag == code.tag and any other in nodes { other == node })
    }
  }
}

// If a outgoing labels and b incoming ones have a bit, it leaves a * b pairs unsettled. So a hub
// takes the bit for which that grows least. It's often one that most of its labels have already.
type BitChooser { outgoing: BitTable, incoming: BitTable, chosen: List<Bit> }

spec fn BitChooser.has_drawn(self, graph: Ranked, hub: Node) -> Bool {
  hub < @chosen.size
    and @incoming.has_drawn(graph, hub, @chosen[hub])
    and @outgoing.has_drawn(graph.flipped(), hub, @chosen[hub])
}

type BitTable {
  bits: List<Bits>,
  // How many labels have each bit.
  holders: [F32; bit_count],
}

spec fn BitTable.has_drawn(self, graph: Ranked, hub: Node, bit: Bit) -> Bool {
  every node: Node {
    if graph.needs(hub, node) { node < @bits.size and holds_bit(@bits[node], bit) }
  }
}

fn BitTable.new(node_count: Size) -> BitTable {
  BitTable { bits: List.filled(node_count, [u8(0); 16]), holders: [0.0; bit_count] }
}

simd fn BitChooser.add(edit self, found: Found, graph: ProofOnly<Ranked>) {
  proved require found.is_right(graph)
  claim every hub: Node {
    if (old self).has_drawn(graph, hub) or found.hubs.has(hub) { @has_drawn(graph, hub) }
  }

  var more_out = [F32(0); bit_count], more_in = [F32(0); bit_count]
  for at, hub in found.hubs {
    invariant every other: Node {
      if (old self).has_drawn(graph, other) or found.hubs[..at].has(other) {
        @has_drawn(graph, other)
      }
    }

    @outgoing.count_lacking(edit more_out, found.outgoing, at)
    @incoming.count_lacking(edit more_in, found.incoming, at)

    // Floats that aren't negative are in the order of their bits.
    var best = u32.max_value()
    for bit in 0..bit_count {
      cost = more_out[bit] * (@incoming.holders[bit] + more_in[bit])
        + more_in[bit] * @outgoing.holders[bit]
      best = min(best, (cost.bits() & 0xffff_ff80) | u32(bit))
    }

    bit = Bit(u8(best % bit_count))
    @chosen[hub] = bit
    @outgoing.draw(bit, more_out[bit], found.outgoing, at)
    @incoming.draw(bit, more_in[bit], found.incoming, at)
  }
}

const bit_in_byte: [u8; bit_count] = bits_in_bytes()

fn bits_in_bytes() -> [u8; bit_count] {
  var bytes = [u8(0); bit_count]
  for bit in 0..bit_count { bytes[bit] = u8(1) << (bit / 16) }
  bytes
}

// Counts, for each bit, how many of a hub's labels don't have it yet.
inline fn BitTable.count_lacking(self, edit lacking: [F32; bit_count], finds: Finds, at: Size) {
  for bit in 0..bit_count { lacking[bit] = 0.0 }
  end = finds.bounds[at + 1]
  for start in finds.bounds[at]..end by 255 {
    var low = [u8(0); 64], high = [u8(0); 64]
    for entry in start..min(start + 255, end) {
      @bits.prefetch(finds.nodes[min(entry + lookahead, finds.nodes.size - 1)])
      bits = @bits[finds.nodes[entry]]
      for k in 0..64 { low[k] +%= u8(bits[k % 16] & bit_in_byte[k] == 0) }
      for k in 0..64 { high[k] +%= u8(bits[k % 16] & bit_in_byte[64 + k] == 0) }
    }

    for k in 0..64 { lacking[k] += F32(low[k]) }
    for k in 0..64 { lacking[64 + k] += F32(high[k]) }
  }
}

inline fn BitTable.draw(edit self, bit: Bit, lacking: F32, finds: Finds, at: Size) {
  claim at < finds.lists.size and @has_gained(old self, bit, finds.lists[at])

  @holders[bit] += lacking
  nodes = finds.nodes_of(at)
  for node in nodes { set_bit(edit @bits[node], bit) }
}

// These nodes have the bit, and none has lost any.
spec fn BitTable.has_gained(self, before: BitTable, bit: Bit, nodes: [Node]) -> Bool {
  @bits.size == before.bits.size
    and (every node in nodes { node < @bits.size and holds_bit(@bits[node], bit) })
    and every node, bits in before.bits {
      every other: Bit {
        if holds_bit(bits, other) { holds_bit(@bits[node], other) }
      }
    }
}
