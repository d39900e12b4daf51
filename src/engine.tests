import random
import ./helpers/generators { SmallModel }
import ./layout { Demand }
import ./model { Bond }
import ./model_file
import ./plain
import ./ranking { Entry }

const plenty = Limits { memory_bytes: 1 << 20 }

// Bosons whose hops all have the same sign usually get the perfect hash.
fn with_and_without_signs(lattice: Model) -> Model {
  if each(true, false) { return lattice }
  Model {
    ..lattice,
    statistics: :bosons,
    bonds: lattice.bonds.map(bond => Bond { ..bond, hopping: bond.hopping.abs() }),
  }
}

test "no stirred energy is below the true lowest, whether or not it's pruned" (small: SmallModel) {
  lattice = with_and_without_signs(small.build())
  var state = Engine(lattice, Limits { memory_bytes: each(416, 1 << 20) })
  for step in 0..8 {
    energy = state.step(stirs: plain.stirs_in(step)).energy
    expect not plain.is_below_every_level(lattice, energy + 1e-9)
  }
}

test "measuring the variance changes no other number" (small: SmallModel) {
  var measured =
    Engine(with_and_without_signs(small.build()), Limits { memory_bytes: each(416, 1 << 20) })
  var unmeasured = copy measured
  for step in 0..8 {
    stirs = plain.stirs_in(step)
    report = measured.step(stirs, measures: true)
    expect report.variance is not none
    expect Report { ..report, variance: none } == unmeasured.step(stirs)
  }
}

fn Engine.next_variance(edit self, stirs: Bool) -> F64 {
  @step(stirs, measures: true).variance else panic("it was measured")
}

test "a stirred row has the stirred state's variance" {
  lattice = model_file.parse("particles bosons\nstart 1010\nring 1 0.5")
  var state = Engine(lattice, Limits { ..plenty, keep: each(none, some(5)) })
  var weights = plain.start_of(lattice)
  _ = state.step(stirs: false)
  weights = plain.stirred(plain.stepped(lattice, weights))
  expect state.next_variance(stirs: true).is_near(plain.variance(lattice, weights), 1e-12)
}

test "a small variance keeps its digits, with any strength and either stepper" {
  // One particle on two sites has the levels -t and t. The idle third site lets a limit of 2 rule
  // out the perfect hash, and still keep all that's reached.
  t = each(1.0, 1e-100, 1e100)
  lattice = model_file.parse("particles bosons\nstart 100\nbond 0 1 {t} 0")
  keep = each(none, some(2))
  var state = Engine(lattice, Limits { ..plenty, keep })
  expect (state is :whole(_)) == (keep is none)

  // This is the upper level's weight over the lower's, which involves no small difference.
  var ratio = 1.0, expected = 1.0
  while expected > 1e-16 {
    expected = (2.0 * ratio / (1.0 + ratio * ratio)).powi(2)
    expect (state.next_variance(stirs: false) / (t * t) / expected).is_near(1.0, 1e-5)
    energy = (ratio * ratio - 1.0) / (ratio * ratio + 1.0)
    shift = energy + 0.55 * (1.0 - energy)
    ratio *= (shift - 1.0) / (shift + 1.0)
  }
}

test "a vast energy that the state avoids doesn't blur its variance" {
  lattice = model_file.parse("particles bosons\nstart 101000\nring 1 1e100")
  var state = Engine(lattice, plenty), weights = plain.start_of(lattice)
  for _ in 0..5 {
    expect state.next_variance(stirs: false).is_near(plain.variance(lattice, weights), 1e-12)
    weights = plain.stepped(lattice, weights)
  }
}

test "a mixed start keeps its signs, in a model whose hops have none" {
  // One particle on two sites has the level 1, whose weights are opposite.
  var lattice = model_file.parse("particles bosons\nstart 10\nchain 1 0")
  lattice.start.push(Entry { arrangement: 0b10, weight: -1.0 })
  var state = Engine(lattice, plenty)
  for _ in 0..3 { expect state.step(stirs: false).energy.is_near(1.0, 1e-12) }
}

test "a start has to fit under --keep and under the first rung" {
  var lattice = model_file.parse("particles bosons\nstart 1000\nchain 1 0")
  lattice.start.push(Entry { arrangement: 0b10, weight: 1.0 })
  expect Engine(lattice, Limits { ..plenty, keep: 1 }) fails Refusal {
    cause: :too_many_to_keep,
    ..,
  }

  expect Engine(lattice, Limits { ..plenty, keep: 4, first_rung: 1 }) fails Refusal {
    cause: :too_many_to_keep,
    ..,
  }

  var state = Engine(lattice, Limits { ..plenty, keep: each(2, 4), first_rung: 2 })
  expect state.step(stirs: false).kept == 2
}

test "a model that could be kept whole is still pruned to its first rung" {
  lattice = model_file.parse("particles bosons\nstart 101010\nring 1 1")
  first = each(5, 19, 20)
  var state = Engine(lattice, Limits { ..plenty, keep: 1000, first_rung: first })
  expect (state is :whole(_)) == (first == 20)
  for _ in 0..10 { expect state.step(stirs: false).kept <= first }
  expect state.step(stirs: false).kept == first

  state.climb_to(1000)
  for _ in 0..3 { _ = state.step(stirs: false) }
  expect state.step(stirs: false).kept == 20
}

test "occupancy and what fits go by how many arrangements hops can reach" (seed: u32) {
  var rng = random.new(seed)
  lattice = generators.random_split_model(edit rng)
  (count, bonds) = (plain.reachable(lattice).size, lattice.bonds.size)
  memory_bytes =
    100 + 22 * bonds + [44 * count, rng.below(400 * count) + 44 * count, 1 << 24][rng.below(3)]
  keep = [none, some(count), some(2 * count)][rng.below(3)]
  fan_out = 1 + lattice.bonds.count(bond => bond.hopping != 0.0)
  limits = Limits { memory_bytes, keep }
  capacity = layout.plan(Demand { arrangements: count, fan_out }, limits)?.full_occupancy
    else panic("it fits")

  var state = Engine(lattice, limits), weights = plain.start_of(lattice)
  for _ in 0..8 {
    report = state.step(stirs: false)
    expect report.occupancy == F64(report.reached) / F64(capacity) and report.discarded == 0.0
    expect report.energy.is_near(plain.energy(lattice, weights), 1e-10)
    weights = plain.stepped(lattice, weights)
  }
}

// A step visits every shard, or every slot of the perfect hash, however few of them are in use.
test "however generous the limit, a step's work goes by what hops can reach" (seed: u32) {
  var rng = random.new(seed)
  var lattice = generators.random_split_model(edit rng)
  count = plain.reachable(lattice).size
  lattice.sites += rng.below(20)
  match Engine(lattice, Limits { memory_bytes: 1 << (20 + rng.below(15)) }) {
    :general(state) => expect state.summed.shards.size <= count.ceil_div(128)
    :whole(state) => expect state.hops.slots.size <= 10 * count
  }
}

test "the perfect hash is still used if hops reach much of a model" {
  lattice =
    model_file.parse("particles bosons\nstart 101010 01\nchain 1 1\nbond 5 6 -1 0\nbond 6 7 -1 0")
  expect Engine(lattice, plenty) is :whole(_)
}

test "a small model is kept whole even if it crowds into few shards" {
  set_time_limit(120s)
  lattice = generators.crowded_pairs(15, each(4, 64))
  var state = Engine(lattice, Limits { memory_bytes: 1 << each(26, 28) })
  for _ in 0..15 { expect state.step(stirs: false).discarded == 0.0 }
  expect state.step(stirs: false).kept == 1 << 15
}
