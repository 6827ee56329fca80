// Makes a table from the shards of a build.
part of label_table

// Lays out the labels that were built, and puts each node that's a hub in its own. The headers
// have their sketches already.
internal fn LabelTable.of(
  take headers: List<Header>,
  take shards: List<Shard>,
  is_hub: [Bool],
) -> LabelTable {
  proved require headers.size == is_hub.size <= max_nodes and all_fit(shards, is_hub.size)
  proved require every node in 0..is_hub.size { not label_of(shards, node).has(Node(node)) }
  claim result.labels.size == is_hub.size and have_same_sketches(headers, result.headers)
  claim every node, label in result.labels {
    every hub: Node {
      label.has(hub) == (label_of(shards, node).has(hub) or (hub == node and is_hub[node]))
    }
  }

  spec labels = final_labels(shards, is_hub)
  proof offsets_ascend(labels)
  var bounds: List<Int> = [0]
  for number, shard in shards {
    invariant bounds.size == number + 1
      and every k, bound in bounds { bound == offset(labels, k * shard_size) }

    own_count = is_hub.chunk_up_to(number, shard_size).count(flag => flag)
    proof shard_is_counted(
      shards,
      is_hub,
      number,
      min(shard_size, is_hub.size - number * shard_size),
    )
    bounds.push(bounds[number] + shard.entry_count() + own_count)
  }

  spec sketched = headers
  headers.parallel_chunks(shard_size, (first, edit chunk) => {
    invariant have_same_sketches(sketched, headers) and every node in 0..min(first, headers.size) {
      headers[node].start == offset(labels, node) and headers[node].size == labels[node].size
    }

    var start: Size = bounds[first / shard_size]
    for place, edit header in chunk {
      invariant start == offset(labels, first + place)

      size = shards[first / shard_size].run(place).size + Int(is_hub[first + place])
      (header.start, header.size) = (start, size)
      start += size
    }
  })

  size = bounds[shards.size]
  var hubs = List<Node>.filled(size + block_size, 0)
  all: ProofOnly<List<List<Node>>> = proof_only(labels)
  parallel.parts(edit hubs, bounds, (number, edit part) => {
    invariant hubs.size == size + block_size
      and lie_in(hubs, labels, 0, min(number * shard_size, labels.size))

    lay_out(
      edit part,
      shards[number],
      number * shard_size,
      is_hub.chunk_up_to(number, shard_size),
      all,
    )
  })

  prove every node, label in labels {
    offset(labels, node) + label.size == offset(labels, node + 1)
  }

  LabelTable {
    headers,
    hubs,
    packed_size: size,
    entry_count: size,
    labels: all,
    rooms: proof_only(labels.map(label => label.size)),
  }
}

spec fn final_labels(shards: [Shard], is_hub: [Bool]) -> List<List<Node>> {
  opaque

  require is_hub.size <= max_nodes
  claim result.size == is_hub.size and every node, label in result {
    label == with_own(label_of(shards, node), Node(node), is_hub[node])
  }

  range_list(0, is_hub.size).map(node => with_own(label_of(shards, node), Node(node), is_hub[node]))
}

// A label with its own node in its place, if that's a hub.
spec fn with_own(label: [Node], node: Node, is_hub: Bool) -> List<Node> {
  claim result.size == label.size + Int(is_hub)
  claim every hub: Node {
    result.has(hub) == (label.has(hub) or (is_hub and hub == node))
  }

  claim if is_increasing(label) and not label.has(node) { is_increasing(result) } by {
    counts_lower(label, node)
  }

  place = label.count(hub => hub < node)
  if is_hub { label[..place] + [node] + label[place..] } else { label }
}

proof fn counts_lower(label: [Node], node: Node) {
  claim if is_increasing(label) {
    every at, hub in label { (hub < node) == (at < label.count(other => other < node)) }
  }

  if label.size > 0 { counts_lower(label[..label.size - 1], node) }
}

// Where a node's label starts, when they lie end to end.
spec fn offset(labels: [List<Node>], node: Int) -> Int {
  labels[..max(0, min(node, labels.size))].sum(label => label.size)
}

proof fn offsets_ascend(labels: [List<Node>]) {
  claim every node, label in labels {
    offset(labels, node + 1) == offset(labels, node) + label.size
  }

  claim every b in 0..=labels.size {
    every a in 0..=b { 0 <= offset(labels, a) <= offset(labels, b) }
  }
}

// The labels of some nodes lie end to end.
spec fn lie_in(hubs: [Node], labels: [List<Node>], first: Int, end: Int) -> Bool {
  0 <= first and end <= labels.size and every node in first..end {
    start = offset(labels, node) - offset(labels, first)
    0 <= start
      and start + labels[node].size <= hubs.size
      and every at, hub in labels[node] { hubs[start + at] == hub }
  }
}

// The labels of a shard's first nodes have the shard's entries, and one more for each hub.
proof fn shard_is_counted(shards: [Shard], is_hub: [Bool], number: Int, count: Int) {
  require is_hub.size <= max_nodes, 0 <= number < shards.size
  require 0 <= count <= shard_size, number * shard_size + count <= is_hub.size

  labels = final_labels(shards, is_hub)
  first = number * shard_size
  claim offset(labels, first + count)
    == offset(labels, first)
      + shards[number].entries_before(count)
      + is_hub[first..first + count].count(flag => flag)

  decreases count

  if count == 0 { return }
  shard_is_counted(shards, is_hub, number, count - 1)
}

fn lay_out(
  edit hubs: [Node],
  shard: Shard,
  first_node: Size,
  is_hub: [Bool],
  labels: ProofOnly<List<List<Node>>>,
) {
  proved require first_node + is_hub.size <= labels.size <= max_nodes
  proved require every place, has_own in is_hub {
    labels[first_node + place] == with_own(shard.label(place), Node(first_node + place), has_own)
      and not shard.label(place).has(Node(first_node + place))
  }

  claim lie_in(hubs, labels, first_node, first_node + is_hub.size)

  proof offsets_ascend(labels)
  var start: Size = 0
  for place, has_own in is_hub {
    invariant start == offset(labels, first_node + place) - offset(labels, first_node)
      and start <= hubs.size

    label = shard.run(place).nodes()
    end = start + label.size + Int(has_own)
    copy_with_own(edit hubs[start..end], label, Node(first_node + place), has_own)
    start = end
  }
}

inline fn copy_with_own(edit hubs: [Node], label: [Node], node: Node, has_own: Bool) {
  proved require hubs.size == label.size + Int(has_own)
    and is_increasing(label)
    and not label.has(node)
  claim hubs == with_own(label, node, has_own)

  var own_place: Size = 0
  for at, hub in label {
    hubs[at + Int(has_own & (hub > node))] = hub
    own_place += Int(hub < node)
  }

  if has_own { hubs[own_place] = node }
}
