fn showing(codes: [Code]) -> Header {
  var header = Header {}
  for code in codes { header.show(code) }
  header
}

test "sketches share a tag only if it's in the same slot" {
  hub = Code { tag: 7, slot: 3, bit: 100 }
  expect share_tag(showing([hub]), showing([Code { ..hub, slot: 4 }, hub]))
  expect not share_tag(showing([hub]), showing([Code { ..hub, slot: 4 }, Code { ..hub, tag: 8 }]))
}

test "a hub that has no tag, or whose slot is taken, still shows by its bit" {
  hub = Code { tag: each(no_tag, 7), slot: 3, bit: 100 }
  (left, right) = (showing([hub]), showing([Code { tag: 9, slot: 3, bit: 0 }, hub]))
  expect share_bit(left, right) and not share_tag(left, right)
}

test "each bit is its own" {
  headers =
    List.filled_by(bit_count, bit => showing([Code { tag: no_tag, slot: 0, bit: Bit(u8(bit)) }]))
  for a, left in headers {
    for b, right in headers {
      expect share_bit(left, right) == (a == b) and not share_tag(left, right)
    }
  }
}

test "a slot's tags are never handed out twice" {
  var tags = Tags.new()
  hub: ProofOnly<Node> = proof_only(0)
  for tag in 1..=65_535 { expect tags.next(5, hub) == tag }
  expect tags.next(5, hub) == no_tag and tags.next(5, hub) == no_tag and tags.next(6, hub) == 1
}
