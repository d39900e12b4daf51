import random
import ./hamiltonian { Hamiltonian }
import ./helpers/generators
import ./helpers/tables
import ./plain
import ./router { Router }

// So few slots make many targets share a home.
const shard_slots = 20

test "routes that are patched again and again give the plain version's sums" (seed: u32) {
  var rng = random.new(seed)
  lattice = generators.random_model(edit rng)
  operator = Hamiltonian(lattice)
  var members = tables.roster_of(plain.start_of(lattice), 1 << rng.below(2))
  members.regroup(2, _ => 400)
  var fresh = Router(shard_slots), patcher = Patcher(shard_slots)
  var stored = List.filled_by(members.buckets.size, bucket => {
    fresh.route(Stage { operator, members, bucket })
  })

  for _ in 0..4 {
    state = generators.random_state(lattice, edit rng)
    before = copy members.buckets
    tables.keep_state(edit members, state)
    expect members.admit()
    var found = Map<u64, F64>()
    for bucket, edit routed in stored {
      from = Stage { operator, members, bucket }
      expect patcher.patch(edit routed, from, before)
      tables.add_sums(edit found, from, routed, -1.0)
    }

    expect found == plain.apply(lattice, plain.largest(state, state.size))
  }
}
