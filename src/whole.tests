import random
import ./model_file
import ./reference { Reference }

const roomy = Layout { shard_count: 2, kept_slots: 20_000, sum_slots: 6000, max_kept: 4000 }

fn expect_reference_steps(lattice: Model, steps: Int) {
  var quick = WholeStepper(lattice, roomy), slow = Reference(lattice, roomy)
  for _ in 0..steps {
    (report, expected) = (quick.step(), slow.step())
    expect report == Report { ..expected, energy: report.energy }
    expect report.energy.is_near(expected.energy, 1e-12)
  }
}

test "a model that suits it steps as the reference does" (seed: u32) {
  var rng = random.new(seed), lattice = reference.random_model(edit rng)
  while not suits(lattice, roomy) { lattice = reference.random_model(edit rng) }
  expect_reference_steps(lattice, 6)
}

test "an arrangement is reached even if its weight underflows" {
  expect_reference_steps(model_file.parse("particles bosons\nstart 11000000\nchain 1e-90 1"), 8)
}

fn suits_text(text: Str, plan: Layout = roomy) -> Bool { suits(model_file.parse(text), plan) }

test "it's only for models whose contributions can't cancel" {
  expect suits_text("particles bosons\nstart 101010\nring -1 1")
  expect suits_text("particles bosons\nstart 10100\nring 1 1")
  expect suits_text("particles fermions\nstart 101010\nring 1 1")
  expect not suits_text("particles bosons\nstart 10100\nring -1 1")
  expect not suits_text("particles fermions\nstart 101000\nring 1 1")
  expect not suits_text("particles fermions\nstart 101010\ngrid 3 1 1")
  expect not suits_text("particles bosons\nstart 101010\nring 1e-20 1")
}

test "it's only for models that are never pruned" {
  ring = "particles bosons\nstart 101010\nring 1 1"
  snug = Layout { shard_count: 1, kept_slots: 1000, sum_slots: 28, max_kept: 20 }
  expect suits_text(ring, snug)
  expect not suits_text(ring, Layout { ..snug, max_kept: 19 })
  expect not suits_text(ring, Layout { ..snug, sum_slots: 27 })
  expect not suits_text(ring, Layout { ..snug, kept_slots: 28 })
}
