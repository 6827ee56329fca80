import random
import ./links { Node }

test "a visit is new just once, as the table grows" (seed: Int) {
  var rng = random.new(seed), seen = VisitSet {}, expected = Set<(u32, u32)>()
  seen.clear(2)
  lowest = [0, (1 << 32) - 100][rng.below(2)]
  for _ in 0..4 {
    drawn = List.filled_by(rng.below(60), _ => {
      Visit {
        node: Node(lowest + rng.below(100)),
        member: u32([0, 1, 2047, max_members - 1][rng.below(4)]),
      }
    })

    var visits = copy drawn, new_visits = List<Visit>()
    for visit in drawn {
      if not expected.has((visit.node, visit.member)) { new_visits.push(visit) }
      expected.add((visit.node, visit.member))
    }

    seen.keep_new(edit visits)
    expect visits == new_visits
  }
}
