import ./plain

fn count_for(sites: SiteCount, start: u64) -> Int {
  Model { statistics: :bosons, sites, start: plain.only(start), bonds: [] }.arrangement_count()
}

test "arrangements are counted, up to the largest lattice" {
  expect count_for(4, 0b0101) == 6
  expect count_for(64, u64.max_value()) == 1
  expect count_for(64, 0xffff_ffff) == 1_832_624_140_942_590_534
}
