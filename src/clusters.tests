import ./seating { Arrival, bystander }

type Home = u16 where it < 24

test "leaving out the other clusters doesn't move a wanted arrangement" (
  homes: List<Home>,
  pick: u8,
) {
  if homes.is_empty() { return }

  // Homes past the 23rd stand for rows that are counted, but never arrive.
  count = min(homes.size, 23)
  wanted = Int(pick) % count
  arrivals = List.filled_by(count, at => {
    Arrival { id: if at == wanted { 0 } else { bystander }, home: homes[at], turn: u32(at * 100) }
  })

  var runs = Clusters(24)
  runs.add(homes.map(home => u16(home)))
  is_near = runs.around([homes[wanted]])
  expect seating.seat(arrivals.filter(arrival => is_near[arrival.home]), 24)
    == seating.seat(arrivals, 24)
}

test "a cluster wraps around, and ends where no search goes further" {
  last = each(u16(4), 63, 64, 130)
  var runs = Clusters(last + 1)
  runs.add([0, 2, 3, last, last])
  is_near = runs.around([each(0, 1, last)])
  expect is_near == List.filled_by(last + 1, slot => slot <= 1 or slot == last)
}
