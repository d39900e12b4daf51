// Lemmas about the perfect hash.
part of census

pub proof fn flipping_a_high_site(all: Census, row: Arrangement, site: Site) {
  require all.low_sites <= site < all.sites(),
    is_row(row, all.low_sites, all.high_sites, row.count_ones())
  claim is_row(
    row ^ site_bit(site),
    all.low_sites,
    all.high_sites,
    row.count_ones() + if row & site_bit(site) == 0 { 1 } else { -1 },
  )

  arrangement.flipping_a_site_changes_the_count(row, site)
  prove arrangement.is_occupied(row, site) == (row & site_bit(site) != 0) by bits
  (low_sites, high_sites) = (all.low_sites, all.high_sites)
  prove (row >> low_sites) >> high_sites == 0 and low_sites <= site < low_sites + high_sites
  prove ((row ^ site_bit(site)) >> low_sites) >> high_sites == 0 by bits
}

pub proof fn each_slot_has_its_own_arrangement(all: Census) {
  claim all.has_each_once(all.particles)

  prove every block in all.blocks {
    every row in block.rows {
      every column in block.columns {
        (row | column).count_ones() == all.particles
          and (row | column) & (site_bit(all.low_sites) - 1) == column
          and (row | column) ^ column == row
      }
    }
  } by {
    halves_do_not_overlap(row, column, all.low_sites)
  }
}

proof fn halves_do_not_overlap(row: Arrangement, column: Arrangement, low_sites: Half) {
  require row & (site_bit(low_sites) - 1) == 0, column >> low_sites == 0
  claim (row | column) & (site_bit(low_sites) - 1) == column
    and (row | column) ^ column == row by bits
  claim (row | column).count_ones() == row.count_ones() + column.count_ones() by bits
}

proof fn shifting_keeps_the_count(row: Arrangement, low_sites: Half) {
  require row & (site_bit(low_sites) - 1) == 0
  claim (row >> low_sites).count_ones() == row.count_ones() by bits
}
