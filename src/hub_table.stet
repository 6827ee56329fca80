// What's known of each node as a hub, which is the same in both directions.
import ./header { Bit, Code, Slot, Tags, bit_count, slot_count }
import ./links { Node }
import ./ranking { Weight, Weights }

pub data HubTable {
  weights: Weights,
  // How each hub shows in the sketches, and which tags that has used.
  codes: List<Code>,
  tags: Tags,
}

pub spec fn HubTable.is_valid(self) -> Bool {
  @codes.size == @weights.all.size and @tags.agree_with(@codes)
}

// It says the same as before of every node that it had.
pub spec fn HubTable.extends(self, before: HubTable) -> Bool {
  before.weights.all.is_prefix_of(@weights.all)
    and before.codes.is_prefix_of(@codes)
    and @tags.extend(before.tags)
}

pub inline fn HubTable.weight(self, node: Node) -> Weight {
  claim node < @weights.all.size and result == @weights.all[node]

  @weights.at(node)
}

internal fn HubTable.add_node(edit self, node: Node) {
  proved require @is_valid() and node == @codes.size
  claim @is_valid() and @extends(old self) and @codes.size == node + 1

  slot = Slot(u8(node % slot_count))
  @codes.push(Code {
    tag: @tags.next(slot, proof_only(node)),
    slot,
    bit: Bit(u8(node % bit_count)),
  })

  @weights.add_node()
}
