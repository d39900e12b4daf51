import random
import ./hamiltonian { Hamiltonian }
import ./helpers/generators
import ./helpers/tables { roster_of }
import ./plain

test "routes give each arrangement that's reached one sum, which is the plain version's" (
  seed: u32,
) {
  var rng = random.new(seed)
  lattice = generators.random_model(edit rng)
  state = generators.random_state(lattice, edit rng)
  operator = Hamiltonian(lattice)
  var members = roster_of(state, 1 << rng.below(3))
  members.regroup(1 << rng.below(3), size => 2 * size)
  var router = Router(100), found = Map<u64, F64>()
  for bucket in 0..members.buckets.size {
    from = Stage { operator, members, bucket }
    tables.add_sums(edit found, from, router.route(from), -1.0)
  }

  expect found == plain.apply(lattice, plain.largest(state, state.size))
}
