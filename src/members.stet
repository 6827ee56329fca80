// Some of the hubs of a group, with a bit for each.
import masks
import ./links { Node }
import ./walks { is_increasing }

pub type Members = u32
pub const group_size = 32

pub spec fn is_member(hub: Node, group: [Node], members: Members) -> Bool {
  any at, other in group { other == hub and has_bit(members, at) }
}

pub inline fn only(member: Size) -> Members {
  require member < group_size
  claim every at in 0..group_size { has_bit(result, at) == (at == member) }

  Members(1) << member
}

pub inline fn includes(members: Members, member: Size) -> Bool {
  require member < group_size
  claim result == has_bit(members, member)

  (members >> member) & 1 == 1
}

pub inline fn first_members(count: Size) -> Members {
  require 0 < count <= group_size
  claim every at in 0..group_size { has_bit(result, at) == (at < count) }

  Members.max_value() >> (group_size - count)
}

pub inline fn lighter_than(weight: Int, weights: [Int]) -> Members {
  require weights.size <= group_size
  claim every at, other in weights { has_bit(result, at) == (other < weight) }

  var lighter: Members = 0
  for at in 0..weights.size { lighter |= Members(weights[at] < weight) << at }

  lighter
}

pub inline fn joined(left: Members, right: Members) -> Members {
  claim every at in 0..group_size {
    has_bit(result, at) == (has_bit(left, at) or has_bit(right, at))
  }

  left | right
}

pub inline fn without(left: Members, right: Members) -> Members {
  claim every at in 0..group_size {
    has_bit(result, at) == (has_bit(left, at) and not has_bit(right, at))
  }

  left & ~right
}

pub inline fn overlap(left: Members, right: Members) -> Bool {
  claim every at in 0..group_size {
    if has_bit(left, at) and has_bit(right, at) { result }
  }

  left & right != 0
}

// Replaces `hubs` with the members, in order.
internal inline fn list_members(edit hubs: List<Node>, group: [Node], members: Members) {
  proved require is_increasing(group)
  claim is_increasing(hubs) and every hub: Node { hubs.has(hub) == is_member(hub, group, members) }

  hubs.clear()
  var rest = u64(members)
  spec var done = 0
  while rest != 0 {
    invariant 0 <= done <= group.size
      and every at in 0..64 { has_bit(rest, at) == (at >= done and has_bit(members, at)) }
    invariant is_increasing(hubs)
      and every hub: Node { hubs.has(hub) == is_member(hub, group[..done], members) }
    invariant every hub in hubs { hub <= group[done - 1] }

    at = masks.first_set_bit(rest)
    hubs.push(group[at])
    spec done = at + 1
    rest = masks.clear_first_set_bit(rest)
  }
}
