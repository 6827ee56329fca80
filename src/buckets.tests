test "items are grouped by their keys, and otherwise keep their order" (items: List<u8>) {
  var tally = Tally.new(5)
  for item in items { tally.count(item % 5) }
  var buckets = Buckets<u8>.of(tally, 0, padding: 2)
  for item in items { buckets.put(item % 5, item) }

  (starts, sorted) = buckets.finish()
  expect sorted == items.sorted_by(item => item % 5) + [0, 0]
  expect starts == List.filled_by(6, key => items.count(item => item % 5 < key))
}
