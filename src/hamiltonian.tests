import ./model_file
import ./plain { SmallModel }
import ./reference { neighbor_energy }

test "grouped bonds give the energy that single ones do" (small: SmallModel) {
  lattice = small.build()
  expect neighbor_energy(Hamiltonian(lattice), lattice.start)
    == plain.neighbor_energy(lattice, lattice.start)
}

test "a torus of 64 sites needs only four groups" {
  torus = Hamiltonian(model_file.parse("particles bosons\nstart {"10".repeat(32)}\ntorus 8 1 0.5"))
  expect torus.groups.size == 4
  expect neighbor_energy(torus, u64.max_value()) == 64.0
}

test "no level is above the ceiling" (small: SmallModel) {
  var lattice = small.build()

  // Each part's ceiling is also tried alone, so that slack in one can't hide a mistake in the
  // other.
  (hopping_scale, energy_scale) = each((1.0, 1.0), (1.0, 0.0), (0.0, 1.0))
  for edit bond in lattice.bonds {
    bond.hopping *= hopping_scale
    bond.energy *= energy_scale
  }

  expect plain.is_above_every_level(lattice, Hamiltonian(lattice).ceiling + 1e-9)
}
