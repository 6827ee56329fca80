import random
import ./links { Node }

test "a visit is new just once, as the table grows" (seed: Int) {
  var rng = random.new(seed), seen = VisitSet {}, expected = Set<(u32, u32)>()
  seen.clear(2)
  lowest = [0, (1 << 32) - 100][rng.below(2)]
  for _ in 0..4 {
    drawn = List.filled_by(rng.below(60), _ => {
      Visit {
        node: Node(lowest + rng.below(100)),
        member: u32([0, 1, 2047, max_members - 1][rng.below(4)]),
      }
    })

    var visits = copy drawn, new_visits = List<Visit>()
    for visit in drawn {
      if not expected.has((visit.node, visit.member)) { new_visits.push(visit) }
      expected.add((visit.node, visit.member))
    }

    seen.keep_new(edit visits)
    expect visits == new_visits
  }
}

test "visits that all belong in the last place wrap around to the first" {
  var seen = VisitSet.new()
  seen.clear(8)
  size = seen.words.size
  crowded = List
    .filled_by(1000, member => Visit { node: 5, member: u32(member) })
    .filter(visit => home_of(key_of(visit), size) == size - 1)

  var visits = crowded[..3] + crowded[..3]
  seen.keep_new(edit visits)
  expect visits == crowded[..3] and seen.words.size == size and seen.words[1] != 0
}
