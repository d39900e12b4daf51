type Key = u8 where 1 <= it <= 12

test "a shard adds up weights as a Map does" (additions: List<(Key, i8)>) {
  var slots = List.filled(slots_for(12), vacant), expected = Map<u64, F64>()
  for (key, amount) in additions {
    is_new = add(edit slots, Entry { arrangement: key, weight: F64(amount) })
    expect is_new == not expected.has(key)
    expected.get_or_insert(key, 0.0) += F64(amount)
  }

  expect slots.count(entry => not entry.is_vacant()) == expected.size
  for key in 1..=13 {
    expect weight_of(slots, u64(key)) == (expected.get(u64(key)) else 0.0)
  }
}

test "a search wraps around, and goes past a weight that has cancelled" {
  var slots = List.filled(5, vacant)
  colliding = List.filled_by(100, i => u64(i + 1)).filter(key => home_slot(5, key) == 4)
  (first, second) = (colliding[0], colliding[1])
  for (key, weight) in [(first, 1.0), (second, 2.0), (first, -1.0), (second, 3.0)] {
    _ = add(edit slots, Entry { arrangement: key, weight })
  }

  expect slots.map(entry => entry.arrangement) == [second, 0, 0, 0, first]
  expect slots.map(entry => entry.weight) == [5.0, 0.0, 0.0, 0.0, 0.0]
}

test "picking in batches visits what a filter would" {
  slots =
    List.filled_by(each(0, 255, 256, 257, 600), i => Entry { arrangement: u64(i), weight: 1.0 })
  stride = u64(each(1, 3))
  var visited = List<Entry>()
  each_where(slots, entry => entry.arrangement % stride == 0, entry => visited.push(entry))
  expect visited == slots.filter(entry => entry.arrangement % stride == 0)
}
