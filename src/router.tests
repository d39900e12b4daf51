import random
import ./hamiltonian { Hamiltonian }
import ./plain
import ./reference
import ./rosters { roster_of }

test "routes give each arrangement that's reached one sum, which is the plain version's" (
  seed: u32,
) {
  var rng = random.new(seed)
  lattice = reference.random_model(edit rng)
  var state = Map.of_pairs([(lattice.start, 1.0)])
  for _ in 0..300 {
    pattern = u64(rng.below(1 << lattice.sites))
    if pattern.count_ones() == lattice.particles() { state[pattern] = F64(rng.below(5) - 2) }
  }

  operator = Hamiltonian(lattice)
  var members = roster_of(state, 1 << rng.below(3))
  members.regroup(1 << rng.below(3), size => 2 * size)
  var router = Router(stage.largest_size(operator, members)), found = Map<u64, F64>()
  var values = List.filled(stage.max_size, 0.0)
  for bucket in 0..members.buckets.size {
    from = Stage { operator, members, bucket }
    routed = router.route(from, 100)
    from.fill(routed.factors, 0.5, edit values)
    var sums = List.filled(routed.padded_rows(), 0.0)
    routed.add_up(values, edit sums)
    index = from.index()
    for row, sum in sums {
      if not stage.is_something(sum) { continue }
      target = index.target(routed.last_position(row))
      expect not found.has(target)
      found[target] = -2.0 * sum
    }
  }

  expect found == plain.apply(lattice, plain.largest(state, state.size))
}
