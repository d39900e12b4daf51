import math { pi }
import random
import ./helpers/generators { SmallModel, small_layout }
import ./helpers/tables { all_sums, bytes_in, kept_state }
import ./model_file
import ./plain { State }
import ./reference { Reference }
import ./router { Router }

const plenty = Limits { memory_bytes: 1 << 30 }

fn stepper_for(lattice: Model, limits: Limits) -> Stepper {
  Stepper(lattice, fitting.layout_for(lattice, limits), limits)
}

// Before the first step, it holds just the start.
fn Stepper.second_table(self) -> State {
  if @source.members.is_grouped() {
    all_sums(@source, @summed.shards)
  } else {
    kept_state(@source.members)
  }
}

fn Stepper.stored_bytes(self) -> Int {
  member_bytes * @source.members.size() + @summed.shards.sum(shard => shard.route_bytes())
}

// Takes a step, and checks the rules in NOTES.md and each number in the report.
pub fn checked_step(edit stepper: Stepper, lattice: Model, stirs: Bool) -> Report {
  sums = stepper.second_table()
  report = stepper.step(stirs, measures: true)
  kept = kept_state(stepper.source.members)
  tables.expect_in_buckets(stepper.source.members)
  expect report.reached == sums.size and report.kept == kept.size
  expect 0.0 < report.occupancy <= 1.0
  chosen = plain.largest(sums, kept.size)
  expect kept == if stirs { plain.stirred(chosen) } else { chosen }
  expect report.discarded.is_near(1.0 - plain.dot(chosen, chosen) / plain.dot(sums, sums), 1e-12)
  expect report.energy.is_near(plain.energy(lattice, kept), 1e-10)
  expect report.variance is some(found) and found.is_near(plain.variance(lattice, kept), 1e-10)

  next = stepper.second_table()
  expected = plain.stepped(lattice, kept)
  expect next.size == expected.size
  for pattern, weight in next {
    expect pattern.count_ones() == plain.particles_in(lattice)
    expect weight.is_near(expected[pattern], 1e-10)
  }

  report
}

test "every step keeps the rules, however tight the memory" (small: SmallModel, spare: u8) {
  lattice = small.build()
  memory_bytes = 416 + 2 * Int(spare)
  var stepper = stepper_for(lattice, Limits { memory_bytes })
  stirs = each(false, true)
  for step in 0..5 {
    expect not plain.is_below_every_level(
      lattice,
      checked_step(edit stepper, lattice, stirs and plain.stirs_in(step)).energy + 1e-9,
    )
    expect stepper.stored_bytes() <= memory_bytes
  }
}

test "the rules hold through overflows, on 64 sites and several shards" {
  set_time_limit(120s)
  lattice = model_file.parse("particles fermions\nstart {"1001".repeat(16)}\ntorus 8 1 0.5")
  var stepper = stepper_for(lattice, Limits { memory_bytes: 600_000 })
  stirs = each(false, true)
  for step in 0..5 {
    _ = checked_step(edit stepper, lattice, stirs and plain.stirs_in(step))
  }

  expect stepper.summed.shards.size > 1 and stepper.thought_to_fit < stepper.plan.max_kept
}

test "a stirred step that overflows chooses by its sums, and multiplies each weight once" {
  torus = model_file.parse("particles fermions\nstart 1010 0101 1010 0101\ntorus 4 1 2")
  var stepper = Stepper(torus, small_layout(2, 300), plenty), overflows = 0
  for step in 0..=5 {
    offered = plain.largest(stepper.second_table(), stepper.quota()).size
    if checked_step(edit stepper, torus, stirs: plain.stirs_in(step)).kept < offered {
      overflows += 1
    }
  }

  expect overflows > 0
}

test "the quota settles with the second table nearly full" {
  set_time_limit(120s)
  torus = model_file.parse("particles bosons\nstart {"101010 010101".repeat(3)}\ntorus 6 -0.5 1")
  var stepper = stepper_for(torus, Limits { memory_bytes: each(100_000, 2_000_000) })
  for _ in 0..40 { _ = stepper.step() }
  for _ in 0..5 { expect stepper.step().occupancy > 0.85 }
}

fn estimate(text: Str, steps: Int, keep: Count? = none) -> F64 {
  var stepper = stepper_for(model_file.parse(text), Limits { ..plenty, keep })
  for _ in 0..steps { _ = stepper.step() }
  stepper.step().energy
}

test "free particles on a ring fill their lowest levels" {
  fermions = estimate("particles fermions\nstart 11010100\nring 1 0", 300)
  expect fermions.is_near(-2.0 - 4.0 * (pi / 4.0).cos(), 1e-9)

  bosons = estimate("particles bosons\nstart 11010100\nring 1 0", 300)
  expect bosons.is_near(-2.0 / (pi / 8.0).sin(), 1e-9)
}

test "the Heisenberg ring of ten spins has its published energy" {
  // With these strengths, H is the Heisenberg model plus a quarter for each bond.
  ring = "particles bosons\nstart 1010101010\nring -0.5 1"
  exact = -4.515446354492 + 2.5
  expect estimate(ring, 200).is_near(exact, 1e-9)
  expect exact < estimate(ring, 200, keep: 100) < estimate(ring, 200, keep: 20) < 0.0
}

test "without pruning, the energy never rises" (small: SmallModel) {
  var stepper = stepper_for(small.build(), plenty), previous = F64.infinity()
  for _ in 0..10 {
    report = stepper.step()
    expect report.energy <= previous + 1e-12 and report.discarded == 0.0
    previous = report.energy
  }
}

test "a start that can't move keeps its energy" {
  expect estimate("particles bosons\nstart 1", 3) == 0.0
  expect estimate("particles fermions\nstart {"1".repeat(64)}\nring 1 2", 3).is_near(128.0, 1e-12)
  expect estimate("particles bosons\nstart 110\nchain 0 -3", 3).is_near(-3.0, 1e-12)
}

test "the largest and smallest strengths neither overflow nor vanish" {
  hopping = each(1e-100, 1e100)
  pair = estimate("particles bosons\nstart 10\nchain {hopping} 0", 100)
  expect (pair / hopping).is_near(-1.0, 1e-12)

  energy = each(-1e100, 1e-100, 1e100)
  expect estimate("particles fermions\nstart 1100\nring {hopping} {energy}", 500).is_finite()
}

// The discarded weight is only printed, so its sum may be in any order. All else has to be exact.
// With `rungs`, it takes that many steps under each of them.
fn expect_reference_steps(lattice: Model, plan: Layout, steps: Int, rungs: [Count] = []) {
  var stepper = Stepper(lattice, plan, Limits { memory_bytes: each(0, plan.bytes(), 1 << 30) })
  var slow = Reference(lattice, plan)
  is_stirred = each(false, true)
  for step in 0..steps * max(rungs.size, 1) {
    stirs = is_stirred and plain.stirs_in(step)
    rung = rungs.get(step / steps) else Int.max_value()
    if not rungs.is_empty() { stepper.set_rung(rung) }
    (report, expected) = (stepper.step(stirs, measures: false), slow.step(stirs, rung))
    expect Report { ..report, discarded: 0.0 } == Report { ..expected, discarded: 0.0 }
    expect (report.discarded - expected.discarded).abs() <= 1e-12 * expected.discarded
    expect kept_state(stepper.source.members) == slow.kept_state()
    tables.expect_in_buckets(stepper.source.members)
  }
}

test "generated models step as the reference does, bit for bit" (seed: u32) {
  var rng = random.new(seed)
  lattice = generators.random_model(edit rng)
  expect_reference_steps(lattice, small_layout(1 << rng.below(5), 40 + rng.below(40)), 8)
}

test "under rising rungs, generated models step as the reference does" (seed: u32) {
  var rng = random.new(seed)
  lattice = generators.random_model(edit rng)
  (low, rise) = (1 + rng.below(10), 1 + rng.below(30))
  plan = small_layout(1 << rng.below(5), 40 + rng.below(40))
  expect_reference_steps(lattice, plan, 3, rungs: [low, low + rise, 1000])
}

test "from a mixed start, generated models step as the reference does" (seed: u32) {
  var rng = random.new(seed)
  lattice =
    generators.with_random_start(generators.random_model(edit rng), 2 + rng.below(6), edit rng)
  expect_reference_steps(lattice, small_layout(1 << rng.below(4), 250), 6)
}

test "step 0 reports on all of a mixed start, and the rules hold from there" (
  small: SmallModel,
  seed: u32,
) {
  var rng = random.new(seed)
  lattice = generators.with_random_start(small.build(), 2 + rng.below(20), edit rng)
  var stepper = Stepper(lattice, small_layout(1 << rng.below(3), 80), plenty)
  expect checked_step(edit stepper, lattice, stirs: false).discarded == 0.0
  expect kept_state(stepper.source.members) == plain.start_of(lattice)

  stepper.set_rung(1 + rng.below(20))
  for _ in 0..3 {
    energy = checked_step(edit stepper, lattice, stirs: rng.below(2) == 0).energy
    expect not plain.is_below_every_level(lattice, energy + 1e-9)
  }
}

test "the rules hold under each rung, and when a higher one doesn't fit" {
  torus = model_file.parse("particles fermions\nstart 1010 0101 1010 0101\ntorus 4 1 2")
  var stepper = Stepper(torus, small_layout(2, 300), plenty)
  _ = stepper.step()
  stirs = each(false, true)
  for rung in [2, 9, 150] {
    stepper.set_rung(rung)
    for _ in 0..3 {
      kept = checked_step(edit stepper, torus, stirs).kept
      expect if rung < 150 { kept == rung } else { 9 < kept < rung }
    }
  }

  expect stepper.thought_to_fit < stepper.plan.max_kept
}

test "real models step as the reference does, bit for bit" {
  set_time_limit(120s)
  text = each(
    "particles bosons\nstart 1010 0101 1010 0101\ntorus 4 -0.5 1",
    "particles fermions\nstart 1010 0101 1010 0101\ntorus 4 1 2",
    "particles fermions\nstart 1111 1111 0000 0000\nring 1e-100 1e100",
  )
  expect_reference_steps(model_file.parse(text), small_layout(2, 3000), 12)
}

test "a model with several buckets in each shard steps as the reference does, bit for bit" {
  set_time_limit(120s)
  var text = "particles fermions\nstart 111{"0".repeat(21)}", rng = random.new(1)
  for high in 0..24 {
    for low in 0..high {
      text.add("\nbond {low} {high} {rng.below(5) - 2} {rng.below(3)}")
    }
  }

  (lattice, plan) = (model_file.parse(text), small_layout(2, 2000))
  expect_reference_steps(lattice, plan, 12)

  var stepper = Stepper(lattice, plan, plenty)
  for _ in 0..12 { _ = stepper.step() }
  expect stepper.source.members.buckets_per_shard() > 1

  // Only a patch leaves more holes than one band has.
  expect stepper.summed.shards[0].routes.any(routed => routed.holes.size >= roster.lanes)
}

test "a member and a route take the bytes that they're charged" {
  set_time_limit(120s)
  ring = model_file.parse("particles fermions\nstart 1010 1010 1010 1010\nring 1 1")
  var stepper = stepper_for(ring, Limits { memory_bytes: 44 * 12_870 })
  for _ in 0..40 { _ = stepper.step() }
  expect stepper.kept_count() == stepper.source.members.size() == 12_870

  // The heap rounds each list up, so the members are compared with lists of plain bytes.
  (widths, seat_bytes) = ([8, 8, 8, 2, 2, 2], 4)
  expect widths.sum() + seat_bytes == member_bytes
  expect bytes_in(List.filled(64, Seat { id: 0, slot: 0 }))
    == bytes_in(List.filled(64 * seat_bytes, u8(0)))
  shard = stepper.source.members.shards[0]
  held = bytes_in(shard) + bytes_in(stepper.summed.shards[0].sums)
  charged = widths.sum(width => bytes_in(List.filled(width * shard.arrangements.size, u8(0))))
  expect (held - charged).abs() < 256

  var fresh = Router(100)
  routed = fresh.route(stepper.source.stage(0, 0))
  expect routed.bytes() <= bytes_in(routed) < routed.bytes() * 9 / 8
}
