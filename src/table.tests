import ./tables { contents, table_of }

test "a hop changes every arrangement's shard in the same way" (pattern: u64, ends: u64) {
  table = Table(1024, 1024)
  expect table.shard_of(pattern ^ ends) == table.shard_of(pattern) ^ table.shard_of(ends)
}

test "a half-filled lattice is spread evenly over the shards" {
  table = Table(4, 4)
  var sizes = [0; 4]
  for pattern in 0..1 << 16 {
    if pattern.count_ones() == 8 { sizes[table.shard_of(u64(pattern))] += 1 }
  }

  expect sizes.all(size => (size - 12_870 / 4).abs() < 100)
}

test "loading replaces what was there, and adds up repeats" {
  var table = table_of(Map.of_pairs([(u64(1), 1.0), (2, 2.0), (4, 3.0)]), each(1, 2, 8))
  table.load([(u64(8), 1.0), (2, -5.0), (8, 0.5)].map(((arrangement, weight)) => Entry {
    arrangement,
    weight,
  }))

  expect contents(table) == Map.of_pairs([(u64(8), 1.5), (2, -5.0)])
}
