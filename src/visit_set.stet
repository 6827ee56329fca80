// The visits that a group of searches has made.
import ./finds { Visit, are_distinct }

// A visit's key has room for this many members.
pub const max_members = 1 << 20

// A hash table with linear probing, which is at most a quarter full. A word stands for one hub and
// 16 consecutive nodes, with a bit for each, so a search that covers much of the graph needs few.
// An empty place has 0.
pub type VisitSet {
  words: List<u64> = [],
  word_count: Size = 0,
  pub readonly visit_count: Size = 0,
}
  claim is_table(@words)

pub spec fn VisitSet.has(self, visit: Visit) -> Bool {
  opaque
  has_visit(@words, visit)
}

pub fn VisitSet.new() -> VisitSet { VisitSet {} }

pub fn VisitSet.clear(edit self, expected_size: Size) {
  claim every visit: Visit { not @has(visit) }

  @words.clear()
  @words.grow_to(1 << u64(4 * expected_size + 1).bit_width(), 0)
  (@word_count, @visit_count) = (0, 0)
}

// Adds some visits, and keeps only those that it didn't have.
internal fn VisitSet.keep_new(edit self, edit visits: List<Visit>) {
  proved require every visit in visits { visit.member < max_members }
  claim every visit: Visit {
    @has(visit) == ((old self).has(visit) or (old visits).has(visit))
  }

  claim every visit: Visit {
    visits.has(visit) == (@has(visit) and not (old self).has(visit))
  }

  claim are_distinct(visits)

  var new_count = 0, start = 0
  while start < visits.size {
    end = min(start + 1024, visits.size)
    @make_room(end - start)
    edit words = @words[..]
    for at in start..end {
      invariant has_sifted(old @words, old visits, words, visits, at, new_count)

      visit = visits[at]
      (was_empty, is_new) = put(edit words, visit)
      @word_count += Int(was_empty)
      visits[new_count] = visit
      new_count += Int(is_new)
    }

    start = end
  }

  visits.truncate(new_count)
  @visit_count += new_count
}

// The first `done` of the given visits have been added, and the first `kept` visits are the new
// ones.
spec fn has_sifted(
  before: [u64],
  given: [Visit],
  words: [u64],
  visits: [Visit],
  done: Int,
  kept: Int,
) -> Bool {
  0 <= kept <= done <= given.size
    and visits.size == given.size
    and (every at in done..given.size { visits[at] == given[at] })
    and are_distinct(visits[..kept])
    and (every visit: Visit {
      has_visit(words, visit) == (has_visit(before, visit) or given[..done].has(visit))
    })
    and every visit: Visit {
      visits[..kept].has(visit) == (has_visit(words, visit) and not has_visit(before, visit))
    }
}

// Returns whether its word was empty, and whether the visit is new.
inline fn put(edit words: [u64], visit: Visit) -> (Bool, Bool) {
  proved require is_table(words) and visit.member < max_members
  claim is_table(words) and result.1 == not has_visit(old words, visit)
  claim every other: Visit {
    has_visit(words, other) == (other == visit or has_visit(old words, other))
  }

  key = key_of(visit)
  place = place_for(words, key)
  (word, is_new) = with_bit(words[place], key, visit.node % 16)
  was_empty = words[place] == 0

  // No other word has this key, so none of them has the visit.
  proof one_place_each(words, key, place)
  words[place] = word
  (was_empty, is_new)
}

inline fn key_of(visit: Visit) -> u64 { u64(visit.member) * (1 << 28) + u64(visit.node / 16) }

// Returns the word with a bit set, and whether that was clear.
inline fn with_bit(word: u64, key: u64, lane: u32) -> (u64, Bool) {
  proved require lane < 16 and key < 1 << 48 and (word == 0 or word >> 16 == key)
  claim result.0 != 0 and result.0 >> 16 == key and result.1 == not has_bit(word, lane)
  claim every k in 0..16 { has_bit(result.0, k) == (k == lane or has_bit(word, k)) }

  bit = u64(1) << lane
  (word | (key << 16) | bit, word & bit == 0)
}

fn VisitSet.make_room(edit self, count: Size) {
  claim every visit: Visit { has_visit(@words, visit) == has_visit(old @words, visit) }

  if 4 * (@word_count + count) <= @words.size { return }
  old_words = @words.take()
  @words.grow_to(1 << u64(4 * (@word_count + count)).bit_width(), 0)
  for at, word in old_words {
    invariant is_table(@words)

    if word == 0 { continue }
    place = place_for(@words, word >> 16)
    proof one_place_each(old_words, word >> 16, at)
    spec before = @words
    @words[place] = word
    proof stays_table(before, @words, place)
  }
}

// The place that has the key, or else the empty one where it belongs.
inline fn place_for(words: [u64], key: u64) -> Size {
  claim is_place_for(words, key, result)

  var at = home_of(key, words.size)
  while (words[at] != 0) & (words[at] >> 16 != key) {
    at = if at + 1 == words.size { 0 } else { at + 1 }
  }

  at
}

inline fn home_of(key: u64, size: Size) -> Int {
  claim result >= 0

  Int((key *% 0x9e37_79b9_7f4a_7c15).mul_high(u64(size)))
}

spec fn has_visit(words: [u64], visit: Visit) -> Bool {
  opaque
  any word in words {
    word != 0 and word >> 16 == key_of(visit) and has_bit(word, visit.node % 16)
  }
}

// Every word is where a search for its key stops.
spec fn is_table(words: [u64]) -> Bool {
  opaque
  words.size <= 1 << 56
    and every at, word in words { word == 0 or is_place_for(words, word >> 16, at) }
}

spec fn is_place_for(words: [u64], key: u64, place: Int) -> Bool {
  0 <= place < words.size and stops_at(words[place], key) and has_passed(words, key, place)
}

spec fn stops_at(word: u64, key: u64) -> Bool { word == 0 or word >> 16 == key }

// A search for the key doesn't stop on its way to this place.
spec fn has_passed(words: [u64], key: u64, place: Int) -> Bool {
  if words.size > 1 << 56 { return false }
  home = home_of(key, words.size)
  every at, word in words {
    is_passed = if home <= place { home <= at < place } else { at >= home or at < place }
    not (is_passed and stops_at(word, key))
  }
}

proof fn one_place_each(words: [u64], key: u64, place: Int) {
  require is_table(words), is_place_for(words, key, place)
  claim every at, word in words { at == place or word == 0 or word >> 16 != key }
}

proof fn stays_table(before: [u64], after: [u64], place: Int) {
  require is_table(before), 0 <= place < after.size, after.size == before.size
  require every at in 0..after.size { at == place or after[at] == before[at] }
  require after[place] != 0, is_place_for(before, after[place] >> 16, place)
  claim is_table(after)
}
