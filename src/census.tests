import ./plain

test "every arrangement has a slot of its own, and no slot is spare" {
  sites = each(1, 2, 7, 8, 64)
  particles = each(1, min(sites, 2), max(sites - 2, 1), sites)
  start = u64.max_value() >> (64 - particles)
  lattice = Model { statistics: :bosons, sites, start: plain.only(start), bonds: [] }
  all = Census(lattice)
  var slot = 0
  for block in all.blocks {
    for row in block.rows {
      expect all.slot_of(row) == slot
      for column in block.columns {
        pattern = row | column
        expect pattern.count_ones() == particles and pattern.bit_width() <= sites
        expect all.slot_of(pattern) == slot
        slot += 1
      }
    }
  }

  expect slot == all.size and slot == lattice.arrangement_count()
  expect block_shapes(lattice) == all.blocks.map(block => (block.rows.size, block.columns.size))
}
