// Labels that are being built. They're divided into shards by node, so that each core can rewrite
// its own, within its cache. A node's entry for itself is left out until the end.
part deliveries

import ./buckets { Buckets, Tally, lays_out, lays_out_one_more }
import ./finds { Finds }
import ./intersection { Run, block_size, intersect, share_node }
import ./links { Node }
import ./walks { is_increasing }

pub const shard_size = 1024

pub fn shard_count(node_count: Size) -> Size { node_count.ceil_div(shard_size) }

// The labels of consecutive nodes, end to end, and then a block of padding. Until it has an entry,
// both lists are empty.
pub type Shard {
  starts: List<Size> = [],
  hubs: List<Node> = [],
  pub readonly labels: ProofOnly<List<List<Node>>> = proof_only([]),
}
  claim if @starts.size == 0 { @labels.size == 0 } else { lays_out(@starts, @hubs, @labels) }
  claim every label in @labels { is_increasing(label) }

pub spec fn Shard.label(self, place: Int) -> [Node] {
  if 0 <= place < @labels.size { @labels[place] } else { [] }
}

pub spec fn label_of(shards: [Shard], node: Int) -> [Node] {
  if 0 <= node < shards.size * shard_size {
    shards[node / shard_size].label(node % shard_size)
  } else {
    []
  }
}

pub spec fn Shard.is_blank(self) -> Bool { @starts.size == 0 }

// It has a label for each of its nodes, or none yet.
pub spec fn Shard.fits(self, number: Int, node_count: Int) -> Bool {
  @is_blank() or @labels.size == min(shard_size, node_count - number * shard_size)
}

pub spec fn all_fit(shards: [Shard], node_count: Int) -> Bool {
  shards.size == (node_count + shard_size - 1) / shard_size
    and every number, shard in shards { shard.fits(number, node_count) }
}

pub fn Shard.empty() -> Shard { Shard {} }

// How many entries its first labels have.
pub spec fn Shard.entries_before(self, place: Int) -> Int {
  if @is_blank() or place <= 0 { 0 } else { @starts[min(place, @labels.size)] }
}

pub fn Shard.entry_count(self) -> Size { @starts.last() else 0 }

pub inline fn run_of(shards: [Shard], node: Node) -> Run {
  claim result.holds(label_of(shards, node))

  shards[Int(node) / shard_size].run(Int(node) % shard_size)
}

pub inline fn prefetch_start(shards: [Shard], node: Node) {
  shards[Int(node) / shard_size].starts.prefetch(Int(node) % shard_size)
}

pub inline fn Shard.run(self, place: Size) -> Run {
  claim result.holds(@label(place))

  if @starts.is_empty() { return Run { items: @hubs, size: 0 } }
  Run { items: @hubs[@starts[place]..], size: @starts[place + 1] - @starts[place] }
}

// How many entries ahead a hub's label is fetched.
const lookahead = 12

// Adds the entries of `fresh` that aren't implied. One is if its hub and its node have both found
// some other hub, which is then heavier. `opposite` has what the same batch found in the other
// direction.
internal simd fn Shard.absorb(edit self, fresh: Shard, opposite: [Shard]) {
  proved require @labels.size == fresh.labels.size or @is_blank() or fresh.is_blank()
  proved require every place, label in fresh.labels { is_new(label, @label(place), opposite) }
  claim if fresh.is_blank() { identical(self, old self) } else { @labels.size == fresh.labels.size }
  claim every place: Int {
    is_merged(@label(place), (old self).label(place), fresh.label(place), opposite)
  }

  if fresh.starts.is_empty() { return }
  size = fresh.starts.size - 1
  var hubs = List<Node>.filled(@entry_count() + fresh.entry_count() + block_size, 0)
  spec given = self
  @starts.grow_to(size + 1, 0)
  spec given_starts = @starts
  prove every place in 0..size {
    @hubs[given_starts[place]..given_starts[place + 1]] == given.label(place)
  }

  // Labels that gain nothing are copied later, many at a time.
  var copied: Size = 0, added: Size = 0
  spec var labels = List<List<Node>>(), all = List<Node>(), starts: List<Size> = [0]
  for place in 0..size {
    invariant every at in 0..=size {
      @starts[at] == if at < place { starts[at] } else { given_starts[at] }
    }

    invariant starts[place] == all.size == given_starts[place] + added

    // The labels so far are what has been written, and then what's yet to be copied.
    invariant all == hubs[..copied + added] + @hubs[copied..given_starts[place]]
    invariant every at, label in labels {
      is_increasing(label) and is_merged(label, given.label(at), fresh.label(at), opposite)
    }

    (start, end) = (@starts[place], @starts[place + 1])
    @starts[place] = start + added
    label = fresh.run(place)
    spec var merged: List<Node> = given.label(place)
    if label.size > 0 {
      hubs[copied + added..start + added].copy_from(@hubs[copied..start])
      first = start + added
      prove hubs[..first] == all
      (taken, written) = merge(edit hubs, first, @hubs[start..end], label, opposite)
      spec merged = hubs[first..first + written] + @hubs[start + taken..end]
      (copied, added) = (start + taken, added + written - taken)
    }

    // This label comes straight after the others.
    proof lays_out_one_more(starts, all, labels, merged)
    spec starts = starts + [end + added]
    spec labels = labels + [merged]
    spec all = all + merged
  }

  end = @starts[size]
  hubs[copied + added..end + added].copy_from(@hubs[copied..end])
  @starts[size] = end + added
  prove hubs[..end + added] == all and @starts == starts
  @hubs = hubs
  @labels = proof_only(labels)
}

// The label has none of these hubs yet, and none of them has found itself.
pub spec fn is_new(fresh: [Node], label: [Node], opposite: [Shard]) -> Bool {
  every hub in fresh { not label.has(hub) and not label_of(opposite, hub).has(hub) }
}

pub spec fn is_implied(hub: Node, fresh: [Node], opposite: [Shard]) -> Bool {
  opaque
  share_node(fresh, label_of(opposite, hub))
}

pub spec fn is_merged(merged: [Node], label: [Node], fresh: [Node], opposite: [Shard]) -> Bool {
  every hub: Node {
    merged.has(hub) == (label.has(hub) or (fresh.has(hub) and not is_implied(hub, fresh, opposite)))
  }
}

// Writes a label and its fresh hubs from `first` on, up to the last of those that isn't implied.
// Returns how many of the label's hubs it took, and how many hubs it wrote.
inline fn merge(
  edit hubs: [Node],
  first: Size,
  label: [Node],
  fresh: Run,
  opposite: [Shard],
) -> (Size, Size) {
  spec new_hubs = fresh.items[..fresh.size]

  proved require fresh.is_ordered() and is_increasing(label) and is_new(new_hubs, label, opposite)
  proved require first <= hubs.size
  claim result.0 <= label.size and result.0 <= result.1 and first + result.1 <= hubs.size
  claim hubs[..first] == (old hubs)[..first]
  claim is_increasing(hubs[first..first + result.1] + label[result.0..])
  claim is_merged(hubs[first..first + result.1] + label[result.0..], label, new_hubs, opposite)

  var taken: Size = 0, written: Size = 0
  for at, hub in fresh.nodes() {
    invariant hubs[..first] == (old hubs)[..first] and is_increasing(hubs[first..first + written])
    invariant every other in hubs[first..first + written] {
      (taken == label.size or other < label[taken])
        and (at == new_hubs.size or other < new_hubs[at])
    }

    invariant every other: Node {
      hubs[first..first + written].has(other)
        == (label[..taken].has(other)
          or (new_hubs[..at].has(other) and not is_implied(other, new_hubs, opposite)))
    }

    prefetch_start(opposite, fresh.items[at + lookahead])
    run_of(opposite, fresh.items[at + lookahead / 2]).prefetch()
    if fresh.size > 1 and intersect(fresh, run_of(opposite, hub)) { continue }

    while taken < label.size and label[taken] < hub {
      invariant taken <= label.size and taken <= written and first + written <= hubs.size
      invariant every other in hubs[first..first + written] {
        (taken == label.size or other < label[taken]) and other < hub
      }

      hubs[first + written] = label[taken]
      (taken, written) = (taken + 1, written + 1)
    }

    hubs[first + written] = hub
    written += 1
  }

  (taken, written)
}
