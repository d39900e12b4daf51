import ./tables { contents, table_of }

test "loading replaces what was there, and adds up repeats" {
  var table = table_of(Map.of_pairs([(u64(1), 1.0), (2, 2.0), (4, 3.0)]), each(1, 2, 8))
  table.load([(u64(8), 1.0), (2, -5.0), (8, 0.5)].map(((arrangement, weight)) => Entry {
    arrangement,
    weight,
  }))

  expect contents(table) == Map.of_pairs([(u64(8), 1.5), (2, -5.0)])
}
