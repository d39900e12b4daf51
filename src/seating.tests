import random
import ./ranking { Entry }
import ./reference

test "arrangements get the slots that the reference gives them" (seed: u32) {
  var rng = random.new(seed)
  from = List.filled_by(rng.below(700), turn => {
    pattern = u64(rng.below(1 << 40) << 10 | turn)
    if rng.below(4) == 0 { none } else { Entry { arrangement: pattern, weight: F64(turn) } }
  })

  // An entry's weight is its turn and its id. Every fifth is a bystander.
  slot_count = from.count(entry => entry is not none) + 1 + rng.below(300)
  var arrivals = List<Arrival>()
  for turn, slot in from {
    entry = slot else continue
    id = if turn % 5 == 0 { bystander } else { u16(turn) }
    arrivals.push(Arrival {
      id,
      home: u16(home_slot(slot_count, entry.arrangement)),
      turn: u32(turn),
    })
  }

  var to = List<Entry?>.filled(slot_count, none), expected = List<Seat>()
  expect reference.add_all(edit to, from)
  for at, slot in to {
    if slot is some(entry) and entry.weight.to_int() is some(id) and id % 5 != 0 {
      expected.push(Seat { id: u16(id), slot: u16(at) })
    }
  }

  expect seat(arrivals, slot_count) == expected
}

test "a search wraps around, and a batch takes turns" {
  homes: [u16; 3] = [4, 4, 0]
  (last_turn, order) = each((u32(2), "2 1 0"), (u32(256), "1 2 0"))
  turns = [0, 1, last_turn]
  arrivals = List.filled_by(3, i => Arrival { id: u16(i), home: homes[i], turn: turns[i] })
  expect seat(arrivals, 5).map(taken => "{taken.id}").join(" ") == order
}
