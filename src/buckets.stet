// A counting sort. The keys are counted in one pass, and a second pass over the same keys puts each
// item straight in its place. Items that have the same key keep their order.

// The lists lie end to end, and list k is `items[starts[k]..starts[k + 1]]`.
pub spec fn lays_out<T: Exact>(starts: [Size], items: [T], lists: [List<T>]) -> Bool {
  starts.size == lists.size + 1
    and starts[0] == 0
    and is_ascending(starts)
    and starts[lists.size] <= items.size
    and every key, list in lists { items[starts[key]..starts[key + 1]] == list }
}

pub spec fn is_ascending(starts: [Size]) -> Bool {
  every j in 0..starts.size {
    every i in 0..j { starts[i] <= starts[j] }
  }
}

pub proof fn lays_out_one_more<T: Exact>(
  starts: [Size],
  items: [T],
  lists: [List<T>],
  list: List<T>,
) {
  require lays_out(starts, items, lists), starts[lists.size] == items.size
  require items.size + list.size <= 1 << 56
  claim lays_out(starts + [Size(items.size + list.size)], items + list, lists + [list])
}

// The first pass. A key's count goes two places on, so that filling leaves each start in its own
// place.
pub type Tally { pub readonly counts: List<Size>, pub readonly keys: ProofOnly<List<Int>> }
  claim @counts.size >= 2 and @counts[0] == 0 and @counts[1] == 0
  claim every key in 0..@counts.size - 2 { @counts[key + 2] == @keys.count_of(key) }

pub inline fn Tally.new(key_count: Size) -> Tally {
  claim result.counts.size == key_count + 2 and result.keys.size == 0

  Tally { counts: List.filled(key_count + 2, 0), keys: proof_only([]) }
}

pub inline fn Tally.count(edit self, key: Size) {
  claim @counts.size == old @counts.size and @keys == old @keys + [key]

  @counts[key + 2] += 1
  @keys = proof_only(@keys + [key])
}

// The second pass.
pub type Buckets<T: Plain> {
  // The next place of each key's bucket is one place on.
  pub readonly places: List<Size>,
  items: List<T>,
  starts: ProofOnly<List<Size>>,
  // The keys that were counted, and those that have been put since.
  pub readonly counted: ProofOnly<List<Int>>,
  pub readonly keys: ProofOnly<List<Int>>,
  // What has been put in each bucket.
  pub readonly lists: ProofOnly<List<List<T>>>,
}
  claim @places.size == @lists.size + 2 and @starts.size == @lists.size + 1
  claim @places[0] == 0 and @starts[0] == 0 and is_ascending(@starts)
  claim @starts[@lists.size] <= @items.size
  claim every key, list in @lists {
    @starts[key + 1] == @starts[key] + @counted.count_of(key)
      and @places[key + 1] == @starts[key] + list.size
      and list.size == @keys.count_of(key)
  }

  // Unless a bucket has run over into the next, each holds what was put in it.
  claim if every key, list in @lists { @starts[key] + list.size <= @starts[key + 1] } {
    every key, list in @lists {
      every at, item in list { identical(@items[@starts[key] + at], item) }
    }
  }

// The buckets are followed by `padding` more items, which stay blank.
pub inline fn Buckets.of(take tally: Tally, blank: T, padding: Size = 0) -> Buckets<T> {
  claim result.counted == tally.keys and result.keys.size == 0
  claim result.lists.size == tally.counts.size - 2 and every list in result.lists { list.size == 0 }

  Tally { counts, keys } = take tally
  var places = counts
  key_count = places.size - 2
  for key in 0..key_count { places[key + 2] += places[key + 1] }

  Buckets {
    items: List.filled(places[key_count + 1] + padding, blank),
    starts: proof_only(places[1..]),
    places,
    counted: keys,
    keys: proof_only([]),
    lists: proof_only(range_list(0, key_count).map(_ => List<T>())),
  }
}

pub inline fn Buckets.put(edit self, key: Size, item: T) {
  require key + 2 < @places.size
  claim @counted == old @counted and @keys == old @keys + [key]
  claim identical(@lists, (old @lists).with_item_at(key, (old @lists)[key] + [item]))

  edit place = @places[key + 1]
  @items[place] = item
  place += 1
  @keys = proof_only(@keys + [key])
  @lists = proof_only(@lists.with_item_at(key, @lists[key] + [item]))
}

// Returns where each bucket starts and the last one ends, and the items.
internal inline fn Buckets.finish(take self) -> (List<Size>, List<T>) {
  proved require @keys == @counted
  claim lays_out(result.0, result.1, @lists)

  var starts = take @places
  starts.pop()
  (starts, take @items)
}
