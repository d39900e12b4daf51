import ./plain

test "a hop changes every arrangement's shard in the same way" (pattern: u64, ends: u64) {
  expect shard_of(pattern ^ ends, 1024) == shard_of(pattern, 1024) ^ shard_of(ends, 1024)
}

test "a half-filled lattice is spread evenly over the shards" {
  var sizes = List.filled(4, 0)
  for pattern in 0..1 << 16 {
    if pattern.count_ones() == 8 { sizes[shard_of(u64(pattern), 4)] += 1 }
  }

  expect sizes.all(size => (size - 12_870 / 4).abs() < 100)
  expect full_sizes(Model { statistics: :bosons, sites: 16, start: plain.only(0xff), bonds: [] }, 4)
    == sizes
}
