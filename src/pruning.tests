import ./hamiltonian { Hamiltonian }
import ./model_file
import ./plain
import ./rosters { all_sums, kept_state, roster_of }
import ./sharding

test "the largest sums are kept, even if the sampled shards are unlike the rest" {
  lattice = model_file.parse("particles bosons\nstart 1011{"0".repeat(20)}\nbond 0 1 1 0")
  sampled_weight = each(1e-3, 1e3)
  var state = Map<u64, F64>()
  for high in 3..24 {
    for low in 2..high {
      pattern = u64(1 | (1 << low) | (1 << high))
      state[pattern] = if sharding.shard_of(pattern ^ 0b11, 8) < 4 { sampled_weight } else { 1.0 }
    }
  }

  var members = roster_of(state, 8), summed = SumTable(8, 200)
  members.regroup(1, size => size)
  norm = plain.dot(state, state)
  var source = Source { operator: Hamiltonian(lattice), members, norm, shard_slots: 200 }
  _ = summed.spread(source, 1 << 20)
  before = all_sums(source, summed.shards)
  quota = each(state.size, state.size * 3 / 2)
  prune(edit source, edit summed, quota)

  kept = kept_state(source.members)
  expect kept == plain.largest(before, quota)
  expect source.norm.is_near(plain.dot(kept, kept), 1e-12)
  expect discarded(source.members, summed.shards)
    .is_near(plain.dot(before, before) - source.norm, 1e-12)
}
