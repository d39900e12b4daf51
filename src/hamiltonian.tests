import ./helpers/generators { Quarters, SmallModel }
import ./model_file
import ./plain
import ./reference { neighbor_energy }

test "grouped bonds give the energy that single ones do" (small: SmallModel) {
  lattice = small.build()
  expect neighbor_energy(Hamiltonian(lattice), small.start)
    == plain.neighbor_energy(lattice, small.start)
}

test "a torus of 64 sites needs only four groups" {
  torus = Hamiltonian(model_file.parse("particles bosons\nstart {"10".repeat(32)}\ntorus 8 1 0.5"))
  expect torus.groups.size == 4
  expect neighbor_energy(torus, u64.max_value()) == 64.0
}

test "no level is above the ceiling" (small: SmallModel) {
  var lattice = small.build()

  // Each part's ceiling is also tried alone, so that slack in one can't hide a mistake in the
  // other.
  (hopping_scale, energy_scale) = each((1.0, 1.0), (1.0, 0.0), (0.0, 1.0))
  for edit bond in lattice.bonds {
    bond.hopping *= hopping_scale
    bond.energy *= energy_scale
  }

  expect plain.is_above_every_level(lattice, Hamiltonian(lattice).ceiling + 1e-9)
}

// A step favors the level that's furthest from the shift. The lowest is at or below any state's
// energy, so it wins if every level is below that energy's mirror image.
test "the shift never favors the highest level" (small: SmallModel, weights: [Quarters; 64]) {
  lattice = small.build()
  energy = plain.energy(lattice, generators.state_from(lattice, weights))
  shift = Hamiltonian(lattice).shift(energy)
  expect shift > energy and plain.is_above_every_level(lattice, 2.0 * shift - energy)
  expect shift == plain.shift_for(lattice, energy)
}

fn shift_of(text: Str, energy: F64) -> F64 { Hamiltonian(model_file.parse(text)).shift(energy) }

test "the shift has the values that were worked out by hand" {
  // Two bosons have two hops of 3 each, and can share one bond of 4. So the ceiling is 16.
  expect shift_of("particles bosons\nstart 1100\nring 3 4", -4.0).is_near(7.0, 1e-12)

  // The fermions' sites have norms of 3, 5 and 4, and a bond that attracts adds nothing.
  fermions = "particles fermions\nstart 110\nbond 0 1 3 -1\nbond 1 2 4 0"
  expect shift_of(fermions, -4.0).is_near(1.5, 1e-12)

  // At the ceiling, the shift still stands off by the largest strength, or by 1.
  expect shift_of(fermions, 6.0).is_near(8.2, 1e-12)
  expect shift_of("particles bosons\nstart 1", 0.0) == 0.55
}
