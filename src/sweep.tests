import random
import ./helpers/generators
import ./model { Model }
import ./plain

test "a sweep gives the plain version's sums" (seed: u32) {
  var rng = random.new(seed)
  drawn = generators.random_model(edit rng)
  bonds = drawn.bonds.map(bond => Bond { ..bond, hopping: bond.hopping.abs() })
  lattice = Model { ..drawn, statistics: :bosons, bonds }
  sweep = Sweep(Census(lattice), lattice.bonds)
  var state = plain.start_of(lattice), weights = List.filled(sweep.slots.size, 0.0)
  for _ in 0..200 {
    pattern = u64(rng.below(1 << lattice.sites))
    if pattern.count_ones() == lattice.particles() { state[pattern] = rng.float() + 0.5 }
  }

  for pattern, weight in state { weights[sweep.slots.slot_of(pattern)] = 2.0 * weight }
  var sums = List.filled(weights.size, 9.0), expected = List.filled(weights.size, 0.0)
  totals = sweep.spread(weights, 0.5, edit sums)
  product = plain.apply(lattice, state)
  for pattern, weight in product { expected[sweep.slots.slot_of(pattern)] = -weight }
  for at, sum in sums { expect sum.is_near(expected[at], 1e-12) }
  expect totals.reached == product.size
  expect totals.overlap.is_near(-plain.dot(state, product), 1e-9)
}
