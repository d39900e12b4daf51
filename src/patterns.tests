test "the list is what a filter gives, and each pattern is at its position" {
  sites = each(0..=7)
  particles = each(0..=7)
  list = all(sites, particles)
  expect list == List.filled_by(1 << sites, n => u64(n)).filter(n => n.count_ones() == particles)
  expect list.map(pattern => position(pattern)) == List.filled_by(list.size, at => at)
}
