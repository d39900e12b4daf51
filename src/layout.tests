import random
import ./model { Bond }
import ./plain

const huge = Demand { arrangements: Int.max_value(), fan_out: 129 }
const gigabyte = Limits { memory_bytes: 1 << 30 }

test "a small model is kept whole, in little memory" {
  small = try plan(Demand { arrangements: 924, fan_out: 13 }, gigabyte)
  expect small == Layout {
    shard_count: 1,
    kept_slots: 1234,
    sum_slots: 1848,
    max_kept: 924,
    full_occupancy: 1385,
  }
}

test "a model is kept whole at 44 bytes for each arrangement" {
  million = Demand { ..huge, arrangements: 1_000_000 }
  expect plan(million, Limits { memory_bytes: 44_000_000 })?.max_kept == 1_000_000
}

test "a large model gets all the memory, mostly for its sums" {
  large = try plan(huge, gigabyte)
  expect (large.shard_count, large.kept_slots, large.sum_slots) == (2048, 1 << 24, 3 << 24)
  largest = try plan(huge, Limits { memory_bytes: Int.max_value() })
  expect largest.max_kept > large.max_kept
}

test "a limit on what's kept is met exactly, and shrinks both tables" {
  keep = each(1, 2, 3, 1000)
  limited = try plan(huge, Limits { ..gigabyte, keep })
  expect limited.max_kept == keep and limited.sum_slots == 2 * 129 * keep
}

test "the tables need room for one arrangement and all that it sends" {
  expect plan(huge, Limits { memory_bytes: 2815 }) is none
  expect plan(huge, Limits { memory_bytes: 2816 })?.max_kept == 1
}

test "what's kept fits, even if every shard rounds up" (
  demand: Demand,
  keep: Count?,
  memory_bytes: u32,
) {
  planned = plan(demand, Limits { memory_bytes, keep }) else return
  singles = planned.shard_count - 1
  expect singles * sizes.slots_for(1) + sizes.slots_for(planned.max_kept - singles)
    <= planned.kept_slots
}

// A chain of up to 22 sites with a few links missing, beside some sites that have no bonds.
fn broken_chain(edit rng: random.Rng) -> Model {
  length = 12 + rng.below(11)
  var bonds =
    List.filled_by(length - 1, low => Bond { low, high: low + 1, hopping: 1.0, energy: 0.0 })
  for _ in 0..rng.below(4) { bonds[rng.below(bonds.size)].hopping = 0.0 }
  start = plain.only(u64(1 + rng.below((1 << length) - 1)))
  Model { statistics: :bosons, sites: length + [0, 1, 40][rng.below(3)], start, bonds }
}

test "a model loses nothing by being laid out for just what hops can reach" (seed: u32) {
  var rng = random.new(seed)
  lattice = broken_chain(edit rng)
  reachable = Reach(lattice)
  memory_bytes = 1000 + reachable.count * (30 + rng.below(1 << rng.below(14)))
  keep = [none, some(1 + rng.below(2 * reachable.count))][rng.below(2)]
  fan_out = 1 + lattice.bonds.count(bond => bond.hopping != 0.0)
  demand = Demand { arrangements: reachable.count, fan_out }
  limits = Limits { memory_bytes, keep }
  basic = try plan(demand, limits)
  full = try plan(Demand { ..demand, arrangements: lattice.arrangement_count() }, limits)

  chosen = try for_model(lattice, reachable, limits)
  expect chosen.full_occupancy == basic.capacity()
  expect min(chosen.max_kept, reachable.count) == basic.max_kept
  if reachable.count == lattice.arrangement_count() { expect chosen == full }
  if [basic, full].any(
    other => other.max_kept >= reachable.count and other.holds_all_sums(reachable)
  ) {
    expect chosen.max_kept >= reachable.count and chosen.holds_all_sums(reachable)
  }
}
