// Turns the nodes that each hub found into the hubs that each node gets, a shard at a time.
part of shards

pub data Entry { node: Node, hub: Node }

// Entries that are grouped by shard, and otherwise in increasing order of their hubs.
pub type Delivery {
  starts: List<Size>,
  entries: List<Entry>,
  pub readonly lists: ProofOnly<List<List<Entry>>>,
}
  claim lays_out(@starts, @entries, @lists) and every list in @lists { are_in_order(list) }

spec fn place_of(entry: Entry) -> Int { Int(entry.node) % shard_size }

// Each label's hubs are in increasing order.
spec fn are_in_order(entries: [Entry]) -> Bool {
  every j in 0..entries.size {
    every i in 0..j {
      place_of(entries[i]) != place_of(entries[j]) or entries[i].hub < entries[j].hub
    }
  }
}

spec fn brings(entries: [Entry], place: Int, hub: Node) -> Bool {
  any entry in entries { place_of(entry) == place and entry.hub == hub }
}

spec fn Delivery.entries_for(self, number: Int) -> [Entry] {
  if 0 <= number < @lists.size { @lists[number] } else { [] }
}

pub spec fn Delivery.has(self, number: Int, place: Int, hub: Node) -> Bool {
  opaque
  brings(@entries_for(number), place, hub)
}

pub spec fn Delivery.delivers(self, hubs: [Node], finds: Finds, shard_count: Int) -> Bool {
  every number in 0..shard_count {
    every place in 0..shard_size {
      every hub: Node {
        @has(number, place, hub) == goes_to(hubs, finds.lists, hub, number * shard_size + place)
      }
    }
  }
}

pub fn Delivery.empty() -> Delivery { Delivery { starts: [0], entries: [], lists: proof_only([]) } }

// Each hub goes to the other nodes that it found.
internal fn Delivery.of(hubs: [Node], finds: Finds, shard_count: Size) -> Delivery {
  proved require is_increasing(hubs) and finds.lists.size == hubs.size
  claim result.delivers(hubs, finds, shard_count)

  var tally = Tally.new(shard_count)
  for at, hub in hubs {
    invariant tally.counts.size == shard_count + 2
      and tally.keys == all_shards(hubs, finds.lists, at)

    for found, node in finds.nodes_of(at) {
      invariant tally.counts.size == shard_count + 2
      invariant tally.keys
        == all_shards(hubs, finds.lists, at) + shards_of(hub, finds.lists[at][..found])

      if node != hub { tally.count(Int(node) / shard_size) }
    }
  }

  var buckets = Buckets.of(tally, Entry { node: 0, hub: 0 })
  for at, hub in hubs {
    invariant buckets.counted == all_shards(hubs, finds.lists, hubs.size)
    invariant buckets.keys == all_shards(hubs, finds.lists, at)
    invariant buckets.lists.size == shard_count
      and every list in buckets.lists { are_in_order(list) }
    invariant every number, list in buckets.lists {
      every entry: Entry {
        list.has(entry)
          == (Int(entry.node) / shard_size == number
            and goes_to(hubs[..at], finds.lists, entry.hub, entry.node))
      }
    }

    for found, node in finds.nodes_of(at) {
      invariant buckets.counted == all_shards(hubs, finds.lists, hubs.size)
      invariant buckets.keys
        == all_shards(hubs, finds.lists, at) + shards_of(hub, finds.lists[at][..found])
      invariant buckets.lists.size == shard_count
        and every list in buckets.lists { are_in_order(list) }
      invariant every number, list in buckets.lists {
        every entry: Entry {
          list.has(entry)
            == (Int(entry.node) / shard_size == number
              and (goes_to(hubs[..at], finds.lists, entry.hub, entry.node)
                or (entry.hub == hub
                  and entry.node != hub
                  and finds.lists[at][..found].has(entry.node))))
        }
      }

      if node != hub { buckets.put(Int(node) / shard_size, Entry { node, hub }) }
    }
  }

  lists = buckets.lists
  prove every number in 0..shard_count {
    every place in 0..shard_size {
      every hub: Node {
        if goes_to(hubs, finds.lists, hub, number * shard_size + place) {
          brings(lists[number], place, hub)
        }
      }
    }
  } by {
    prove lists[number].has(Entry { node: Node(number * shard_size + place), hub })
  }

  (starts, entries) = buckets.finish()
  Delivery { starts, entries, lists }
}

// The hub is one of these, and found the node.
pub spec fn goes_to(hubs: [Node], found: [List<Node>], hub: Node, node: Int) -> Bool {
  hub != node and any at, other in hubs {
    other == hub and at < found.size and any reached in found[at] { reached == node }
  }
}

spec fn shards_of(hub: Node, nodes: [Node]) -> [Int] {
  nodes.filter(node => node != hub).map(node => Int(node) / shard_size)
}

// The shard of each entry that the first `count` hubs make.
spec fn all_shards(hubs: [Node], found: [List<Node>], count: Int) -> [Int] {
  if not 0 < count <= min(hubs.size, found.size) { return [] }
  all_shards(hubs, found, count - 1) + shards_of(hubs[count - 1], found[count - 1])
}

inline fn Delivery.for_shard(self, number: Size) -> [Entry] {
  claim result == @entries_for(number)

  @entries[@starts[number]..@starts[number + 1]]
}

// Each delivery's hubs come after those of the ones before it.
pub spec fn follow_each_other(deliveries: [Delivery], number: Int) -> Bool {
  every j in 0..deliveries.size {
    every i in 0..j {
      every place in 0..shard_size {
        every early: Node {
          every late: Node {
            if deliveries[i].has(number, place, early) and deliveries[j].has(number, place, late) {
              early < late
            }
          }
        }
      }
    }
  }
}

pub spec fn Shard.gathers(self, deliveries: [Delivery], number: Int) -> Bool {
  every place in 0..shard_size {
    every hub: Node {
      @label(place).has(hub) == any delivery in deliveries { delivery.has(number, place, hub) }
    }
  }
}

// Gathers one shard's entries.
internal fn Shard.of(deliveries: [Delivery], number: Size, node_count: Size) -> Shard {
  proved require follow_each_other(deliveries, number)
  claim result.fits(number, node_count) and result.gathers(deliveries, number)

  if deliveries.all(delivery => delivery.for_shard(number).is_empty()) { return Shard {} }

  size = min(shard_size, node_count - number * shard_size)
  var tally = Tally.new(size)
  for at, delivery in deliveries {
    invariant tally.counts.size == size + 2 and tally.keys == all_places(deliveries, number, at)

    for done, entry in delivery.for_shard(number) {
      invariant tally.counts.size == size + 2
      invariant tally.keys
        == all_places(deliveries, number, at) + places_of(delivery.entries_for(number)[..done])

      tally.count(Int(entry.node) % shard_size)
    }
  }

  var buckets = Buckets<Node>.of(tally, 0, padding: block_size)
  for at, delivery in deliveries {
    invariant buckets.counted == all_places(deliveries, number, deliveries.size)
    invariant buckets.keys == all_places(deliveries, number, at)
    invariant buckets.lists.size == size
      and has_gathered(buckets.lists, deliveries[..at], number, [])

    for done, entry in delivery.for_shard(number) {
      spec entries = delivery.entries_for(number)[..done]

      invariant buckets.lists.size == size
        and has_gathered(buckets.lists, deliveries[..at], number, entries)

      proof comes_last(deliveries, number, at, done)
      proof stays_in_order(buckets.lists, deliveries[..at], number, entries, entry)
      buckets.put(Int(entry.node) % shard_size, entry.hub)
    }
  }

  labels = buckets.lists
  (starts, hubs) = buckets.finish()
  Shard { starts, hubs, labels }
}

// An entry's hub is greater than any that its label was given before.
proof fn comes_last(deliveries: [Delivery], number: Int, at: Int, done: Int) {
  require follow_each_other(deliveries, number), 0 <= at < deliveries.size
  require 0 <= done < deliveries[at].entries_for(number).size

  entries = deliveries[at].entries_for(number)
  entry = entries[done]
  claim every hub: Node {
    if brings(entries[..done], place_of(entry), hub) { hub < entry.hub }
  }

  claim every delivery in deliveries[..at] {
    every hub: Node {
      if delivery.has(number, place_of(entry), hub) { hub < entry.hub }
    }
  }

  prove deliveries[at].has(number, place_of(entry), entry.hub)
}

proof fn stays_in_order(
  labels: [List<Node>],
  earlier: [Delivery],
  number: Int,
  entries: [Entry],
  entry: Entry,
) {
  require has_gathered(labels, earlier, number, entries)
  require every hub: Node {
    if brings(entries, place_of(entry), hub) { hub < entry.hub }
  }

  require every delivery in earlier {
    every hub: Node {
      if delivery.has(number, place_of(entry), hub) { hub < entry.hub }
    }
  }

  claim if place_of(entry) < labels.size { is_increasing(labels[place_of(entry)] + [entry.hub]) }
}

spec fn places_of(entries: [Entry]) -> [Int] { entries.map(entry => place_of(entry)) }

// The place of each entry that the first `count` deliveries have for a shard.
spec fn all_places(deliveries: [Delivery], number: Int, count: Int) -> [Int] {
  if not 0 < count <= deliveries.size { return [] }
  all_places(deliveries, number, count - 1) + places_of(deliveries[count - 1].entries_for(number))
}

// The labels have the hubs of some deliveries and of some more entries, in order.
spec fn has_gathered(
  labels: [List<Node>],
  deliveries: [Delivery],
  number: Int,
  more: [Entry],
) -> Bool {
  (every label in labels { is_increasing(label) }) and every place in 0..shard_size {
    every hub: Node {
      (place < labels.size and labels[place].has(hub))
        == (brings(more, place, hub)
          or any delivery in deliveries { delivery.has(number, place, hub) })
    }
  }
}
