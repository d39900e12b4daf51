import ./model { Bond }
import ./plain { SmallModel }

test "no stirred energy is below the true lowest, whether or not it's pruned" (small: SmallModel) {
  var lattice = small.build()

  // Bosons whose hops all have the same sign usually get the perfect hash.
  if each(false, true) {
    lattice = Model {
      ..lattice,
      statistics: :bosons,
      bonds: lattice.bonds.map(bond => Bond { ..bond, hopping: bond.hopping.abs() }),
    }
  }

  var state = Engine(lattice, each(416, 1 << 20), none)
  for step in 0..8 {
    energy = state.step(stirs: 1 <= step <= 5).energy
    expect not plain.is_below_every_level(lattice, energy + 1e-9)
  }
}
