type Home = u16 where it < 24

test "leaving out the other clusters doesn't move a wanted arrangement" (
  homes: List<Home>,
  pick: u8,
) {
  if homes.is_empty() { return }

  // Homes past the 23rd stand for rows that are counted, but never arrive.
  count = min(homes.size, 23)
  wanted = Int(pick) % count
  arrivals = List.filled_by(count, at => {
    Arrival { id: if at == wanted { 0 } else { bystander }, home: homes[at], turn: u32(at * 100) }
  })

  var counts = List.filled(24, u32(0))
  for home in homes { counts[home] += 1 }
  is_near = clusters_around([homes[wanted]], counts)
  expect seating.seat(arrivals.filter(arrival => is_near[arrival.home]), 24)
    == seating.seat(arrivals, 24)
}

test "a cluster wraps around, and ends where no search goes further" {
  expect clusters_around([each(0, 1, 4)], [1, 0, 1, 1, 2]) == [true, true, false, false, true]
}
