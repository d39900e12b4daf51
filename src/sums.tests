import ./helpers/generators { Quarters, SmallModel }
import ./helpers/tables { all_sums, roster_of }
import ./model { Model }
import ./model_file
import ./plain { State }
import ./sizes

// Spreads twice, so that any routes that there was room for are used again.
fn spread_state(
  lattice: Model,
  state: State,
  shard_count: Int,
  shard_slots: Int,
) -> (Moments, State) {
  operator = Hamiltonian(lattice)
  var members = roster_of(state, shard_count), summed = SumTable(shard_count, shard_slots)
  members.regroup(2, size => size + 3)
  source = Source { operator, members, norm: plain.dot(state, state), shard_slots }
  route_bytes = each(0, 500, 1 << 20)
  moments = summed.spread(source, route_bytes, measures: true)
  expect summed.spread(source, route_bytes, measures: true) == moments
  expect summed.shards.sum(shard => shard.route_bytes()) <= route_bytes
  for index, shard in summed.shards {
    expect not shard_overflows(operator, members, index, shard.reached)
    expect shard_overflows(operator, members, index, shard.reached - 1)
  }

  (moments, all_sums(source, summed.shards))
}

test "the sums, the energy and the variance are the plain version's" (
  small: SmallModel,
  weights: [Quarters; 64],
) {
  lattice = small.build()
  state = generators.state_from(lattice, weights)
  (moments, sums) = spread_state(lattice, state, each(1, 4), 32)
  expect moments.energy.is_near(plain.energy(lattice, state), 1e-12)
  expect moments.variance is some(found) and found.is_near(plain.variance(lattice, state), 1e-11)
  expected = plain.stepped(lattice, state)
  expect sums.size == expected.size
  for pattern, weight in expected { expect sums[pattern].is_near(weight, 1e-12) }
}

test "large contributions of opposite sign cancel" {
  lattice = model_file.parse("particles bosons\nstart 100\nchain 1000 0")
  (_, sums) = spread_state(lattice, Map.of_pairs([(u64(0b001), 1.0), (0b100, -1.0)]), each(1, 4), 8)
  expect sums[0b010] == 0.0
}

test "sums that don't fit are refused, and not cut short" {
  lattice = model_file.parse("particles bosons\nstart 010\nchain 1 0")
  middle = Map.of_pairs([(u64(0b010), 1.0)])
  expect spread_state(lattice, middle, 1, sizes.slots_for(3)).1.size == 3
  expect spread_state(lattice, middle, 1, sizes.slots_for(2)) fails Overflow {}

  everywhere = Map.of_pairs([(u64(0b001), 1.0), (0b010, 1.0), (0b100, 1.0)])
  expect spread_state(lattice, everywhere, 1, each(1..5)) fails Overflow {}
}
