import random
import ./engine { Engine }
import ./hamiltonian { Hamiltonian }
import ./helpers/generators
import ./helpers/tables { all_sums, bytes_in, kept_state, roster_of }
import ./limits { Limits }
import ./model { Model }
import ./model_file
import ./plain
import ./sharding
import ./stepper { Stepper }

test "the largest sums are kept, even if the sampled shards are unlike the rest" {
  lattice = model_file.parse("particles bosons\nstart 1011{"0".repeat(20)}\nbond 0 1 1 0")
  sampled_weight = each(1e-3, 1e3)
  var state = Map<u64, F64>()
  for high in 3..24 {
    for low in 2..high {
      pattern = u64(1 | (1 << low) | (1 << high))
      state[pattern] = if sharding.shard_of(pattern ^ 0b11, 8) < 4 { sampled_weight } else { 1.0 }
    }
  }

  var members = roster_of(state, 8), summed = SumTable(8, 200)
  members.regroup(1, size => size)
  norm = plain.dot(state, state)
  var source = Source { operator: Hamiltonian(lattice), members, norm, shard_slots: 200 }
  _ = summed.spread(source, 1 << 20, measures: false)
  before = all_sums(source, summed.shards)
  quota = each(state.size, state.size * 3 / 2)
  prune(edit source, edit summed, quota)

  kept = kept_state(source.members)
  expect kept == plain.largest(before, quota)
  expect source.norm.is_near(plain.dot(kept, kept), 1e-12)
  expect discarded(source.members, summed.shards)
    .is_near(plain.dot(before, before) - source.norm, 1e-12)
}

// The tables are fullest within a pruning, when the candidates and then the recruits are added.
// This takes a copy of them that far, and returns the most that they held.
fn peak_bytes(state: Stepper) -> Int {
  var members = copy state.source.members, summed = copy state.summed
  at_rest = bytes_in(members) + bytes_in(summed.shards)
  least = cutoff_among_members(members, summed.shards, state.quota())
  var searched = search_for_quota(state.source, edit summed, least, state.quota())
  with_candidates = bytes_in(members) + bytes_in(summed.shards) + bytes_in(searched.found)
  enroll(edit members, edit summed.shards, edit searched.found, proof_only(searched.floor))
  with_recruits = bytes_in(members) + bytes_in(summed.shards) + bytes_in(searched.found)
  max(at_rest, max(with_candidates, with_recruits))
}

fn held_bytes(state: Engine) -> Int {
  match state {
    :general(general) => peak_bytes(general)
    :whole(whole) => bytes_in(whole)
  }
}

// It starts as main does. The limit for routes changes no output, so only this can check it.
fn peak_of_run(lattice: Model, memory_bytes: Int, steps: Int) -> Int {
  var state = Engine(lattice, Limits { memory_bytes }), peak = 0
  is_stirred = each(false, true)
  for step in 0..steps {
    _ = state.step(stirs: is_stirred and plain.stirs_in(step))
    peak = max(peak, held_bytes(state))
  }

  peak
}

test "what the tables really hold fits the limit, even in the middle of a step" {
  set_time_limit(120s)
  (text, memory_bytes) = each(
    // It's kept whole, in the least memory that allows that.
    ("particles fermions\nstart 1010 1010 1010 1010\nring 1 1", 44 * 12_870),
    // What's kept and its routes fill the limit, and a few recruits join in each step.
    ("particles fermions\nstart 1010101010 1010101010\nring 1 1", 600_000),
    ("particles fermions\nstart 11{"0".repeat(30)}1{"0".repeat(31)}\ntorus 8 1 1", 300_000),
    // Each arrangement reaches many more, so steps overflow.
    ("particles bosons\nstart {"101010 010101".repeat(3)}\ntorus 6 -0.5 1", 200_000),
    ("particles fermions\nstart 1010101010\nring 1 2", 4096),
    // These are so small that the lists' headers and rounding matter.
    ("particles bosons\nstart 000100000000000000000100\nchain -1 0", 14_272),
    ("particles bosons\nstart 1{"0".repeat(25)}100000\nchain -1 0", 19_840),
  )

  expect memory_bytes / 4 < peak_of_run(model_file.parse(text), memory_bytes, 60) <= memory_bytes
}

// These limits range from heavy pruning to room for every route. NOTES.md says why none is lower.
test "a generated model's tables fit any limit from 12K" (seed: u32) {
  var rng = random.new(seed)
  lattice = generators.random_model(edit rng)
  memory_bytes = 12 * 1024 + rng.below(80 * lattice.arrangement_count())
  expect peak_of_run(lattice, memory_bytes, 12) <= memory_bytes
}

// A settled state has had time to fill the spare room with routes, and then its recruits flood in.
test "the tables fit the limit when a run climbs to a higher rung" (seed: u32) {
  var rng = random.new(seed)
  lattice = generators.random_model(edit rng)
  count = lattice.arrangement_count()
  (memory_bytes, first) = (12 * 1024 + rng.below(80 * count), 1 + rng.below(count))
  rungs = [first, first + 1 + rng.below(first), 2 * count + 1]
  var state = Engine(lattice, Limits { memory_bytes, keep: rungs[2], first_rung: first })
  _ = state.step(stirs: false)
  for rung in rungs {
    state.climb_to(rung)
    for _ in 0..8 {
      expect held_bytes(state) <= memory_bytes
      expect state.step(stirs: false, measures: true).kept <= rung
    }
  }
}
