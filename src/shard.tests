type Key = u8 where 1 <= it <= 12

fn add_all(edit slots: [Entry], size: Int, additions: [(u64, F64)]) -> Int {
  entries = additions.map(((arrangement, weight)) => Entry { arrangement, weight })
  add_where(edit slots, size, entries, _ => true, entry => entry)
}

test "a shard adds up weights as a Map does" (batches: List<List<(Key, i8)>>) {
  var slots = List.filled(slots_for(12), vacant), size = 0, expected = Map<u64, F64>()
  for batch in batches {
    size = add_all(edit slots, size, batch.map(((key, amount)) => (u64(key), F64(amount))))
    for (key, amount) in batch { expected.get_or_insert(key, 0.0) += F64(amount) }
    expect size == expected.size
  }

  expect slots.count(entry => not entry.is_vacant()) == expected.size
  for key in 1..=13 {
    expect weight_of(slots, u64(key)) == (expected.get(u64(key)) else 0.0)
  }
}

test "a search wraps around, and goes past a weight that has cancelled" {
  var slots = List.filled(5, vacant)
  colliding = List.filled_by(100, i => u64(i + 1)).filter(key => home_slot(5, key) == 4)
  (first, second) = (colliding[0], colliding[1])
  size = add_all(edit slots, 0, [(first, 1.0), (second, 2.0), (first, -1.0)])
  expect add_all(edit slots, size, [(second, 3.0)]) == 2
  expect slots.map(entry => entry.arrangement) == [second, 0, 0, 0, first]
  expect slots.map(entry => entry.weight) == [5.0, 0.0, 0.0, 0.0, 0.0]
}

test "picking in batches visits what a filter would" {
  slots =
    List.filled_by(each(0, 255, 256, 257, 600), i => Entry { arrangement: u64(i), weight: 1.0 })
  stride = u64(each(1, 3))
  var visited = List<Entry>()
  each_where(slots, entry => entry.arrangement % stride == 0, entry => visited.push(entry))
  expect visited == slots.filter(entry => entry.arrangement % stride == 0)
}

test "a batch with more arrangements than slots overflows, and doesn't search forever" {
  var slots = List.filled(5, vacant)
  expect add_all(edit slots, 0, List.filled_by(300, i => (u64(i + 1), 1.0))) fails Overflow {}
}
