import random
import ./helpers/generators
import ./helpers/tables { bytes_in }
import ./model_file
import ./plain { State }
import ./reference { Reference }

const roomy = Layout {
  shard_count: 2,
  kept_slots: 20_000,
  sum_slots: 6000,
  max_kept: 4000,
  full_occupancy: 4498,
}

// Reads the table by its rows and columns, and checks that each slot has an arrangement of its own.
fn WholeStepper.stored_state(self, lattice: Model) -> State {
  patterns = @hops.slots.blocks.flat_map(block => {
    block.rows.flat_map(row => block.columns.map(column => row | column))
  })

  expect Set.of(patterns).size == patterns.size and patterns.size == @weights.size
  var state = Map<u64, F64>()
  for slot, pattern in patterns {
    expect pattern.count_ones() == plain.particles_in(lattice)
    expect pattern.bit_width() <= lattice.sites
    if @weights[slot] != 0.0 { state[pattern] = @weights[slot] }
  }

  state
}

// The table leaves out the signs, which can't cancel, so it holds the reference's magnitudes.
fn expect_magnitudes(stored: State, expected: State) {
  expect stored.size == expected.size
  for pattern, weight in expected {
    expect (stored[pattern] - weight.abs()).abs() <= 1e-10 * weight.abs()
  }
}

fn expect_reference_steps(lattice: Model, steps: Int) {
  var quick = WholeStepper(lattice, roomy), slow = Reference(lattice, roomy)
  is_stirred = each(false, true)
  for step in 0..steps {
    stirs = is_stirred and plain.stirs_in(step)
    if stirs { quick.stir() }
    stored = quick.stored_state(lattice)
    (report, expected) = (quick.step(measures: true), slow.step(stirs))
    expect_magnitudes(stored, slow.kept_state())
    expect report == Report { ..expected, energy: report.energy, variance: report.variance }
    expect report.energy.is_near(expected.energy, 1e-12)
    expect report.variance is some(found)
      and found.is_near(plain.variance(lattice, slow.kept_state()), 1e-10)
  }
}

test "a model that suits it steps as the reference does" (seed: u32) {
  var rng = random.new(seed), lattice = generators.random_model(edit rng)
  while not (never_cancels(lattice) and is_never_pruned(lattice, roomy)) {
    lattice = generators.random_model(edit rng)
  }

  expect_reference_steps(lattice, 7)
}

test "an arrangement is reached even if its weight underflows" {
  expect_reference_steps(model_file.parse("particles bosons\nstart 11000000\nchain 1e-90 1"), 8)
}

test "the stored weights are right on the top sites, and with a half that's full or empty" {
  text = each(
    "particles bosons\nstart 1{"0".repeat(62)}1\nring -1 0.5",
    "particles bosons\nstart 0{"1".repeat(62)}0\nring 1 0.5",
    "particles fermions\nstart 0000 11111\nring 1 2",
    "particles bosons\nstart 1\nchain 1 1",
  )
  expect_reference_steps(model_file.parse(text), 5)
}

fn suits_text(text: Str, plan: Layout = roomy) -> Bool {
  suits(model_file.parse(text), plan, Limits { memory_bytes: plan.bytes() })
}

test "it's only for models whose contributions can't cancel" {
  expect suits_text("particles bosons\nstart 101010\nring -1 1")
  expect suits_text("particles bosons\nstart 10100\nring 1 1")
  expect suits_text("particles fermions\nstart 101010\nring 1 1")
  expect not suits_text("particles bosons\nstart 10100\nring -1 1")
  expect not suits_text("particles fermions\nstart 101000\nring 1 1")
  expect not suits_text("particles fermions\nstart 101010\ngrid 3 1 1")
  expect not suits_text("particles bosons\nstart 101010\nring 1e-20 1")
}

test "it's only for models that are never pruned" {
  ring = "particles bosons\nstart 101010\nring 1 1"
  snug = Layout { ..roomy, shard_count: 1, kept_slots: 1000, sum_slots: 28, max_kept: 20 }
  expect suits_text(ring, snug)
  expect not suits_text(ring, Layout { ..snug, max_kept: 19 })
  expect not suits_text(ring, Layout { ..snug, sum_slots: 27 })
  expect not suits_text(ring, Layout { ..snug, kept_slots: 28 })
}

test "what it really holds is within what it asks for" {
  lattice = model_file.parse(
    each(
      "particles bosons\nstart 1010 0101 1010 0101\ntorus 4 -0.5 1",
      "particles bosons\nstart 1{"0".repeat(62)}1\nring 1 1",
      "particles fermions\nstart 1010101010 1010101000\nring 1 1",
    )
  )
  var quick = WholeStepper(lattice, roomy)
  _ = quick.step()
  expect bytes_in(quick) <= bytes_needed(lattice)
}
