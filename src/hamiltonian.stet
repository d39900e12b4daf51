// A model in the form that the inner loops need.
import ./arrangement { Arrangement, Hop, Site, site_bit }
import ./model { Bond, Model }
import ./sharding

pub data Hopping {
  hop: Hop,
  strength: F64,
  code: Int,  // What the hop does to the hash that picks a shard.
}

// Bonds that have the same length and energy, so that one shift tests them all. A regular lattice
// has only a few such groups.
type BondGroup { length: Site, energy: F64, low_ends: u64 }

pub type Hamiltonian {
  pub readonly hoppings: List<Hopping>,
  groups: List<BondGroup>,
  ceiling: F64,  // No state has a higher energy.
  unit: F64,     // The largest strength in the model, or 1 if they're all 0.
}
  claim every hopping in @hoppings { hopping.code == sharding.code_of(hopping.hop.ends) }

pub fn Hamiltonian.new(lattice: Model) -> Hamiltonian {
  var hoppings = List<Hopping>(), strongest = 0.0
  for bond in lattice.bonds {
    strongest = max(strongest, max(bond.hopping.abs(), bond.energy.abs()))
    if bond.hopping == 0.0 { continue }
    hop = Hop(bond.low, bond.high, lattice.statistics)
    hoppings.push(Hopping { hop, strength: bond.hopping, code: sharding.code_of(hop.ends) })
  }

  Hamiltonian {
    hoppings,
    groups: group_bonds(lattice.bonds),
    ceiling: hopping_ceiling(lattice) + neighbor_ceiling(lattice),
    unit: if strongest > 0.0 { strongest } else { 1.0 },
  }
}

// For each arrangement, adds up the energies of the bonds that have a particle at both ends.
pub inline fn Hamiltonian.neighbor_energies(self, occupied: [Arrangement], edit totals: [F64]) {
  require occupied.size == totals.size

  totals.fill(0.0)
  for group in @groups {
    for at, pattern in occupied {
      pairs = pattern & (pattern >> group.length) & group.low_ends
      totals[at] += group.energy * F64(pairs.count_ones())
    }
  }
}

// A step multiplies the state by shift - H, which favors the level that's furthest from the shift.
// That's the lowest one if the shift is above the middle of the spectrum. A state's energy is never
// below the lowest level, so more than half of the way from there to the ceiling is enough, and a
// higher shift would only converge more slowly.
pub fn Hamiltonian.shift(self, energy: F64) -> F64 { energy + 0.55 * max(@ceiling - energy, @unit) }

fn group_bonds(bonds: [Bond]) -> List<BondGroup> {
  var groups = List<BondGroup>()
  for bond in bonds {
    if bond.energy == 0.0 { continue }
    length = bond.high - bond.low
    match groups.find_where(group => group.length == length and group.energy == bond.energy) {
      some(at) => groups[at].low_ends |= site_bit(bond.low)
      none => groups.push(BondGroup { length, energy: bond.energy, low_ends: site_bit(bond.low) })
    }
  }

  groups
}

// Every hop starts at a particle and ends at a hole, so the best-connected sites for whichever are
// fewer limit the sum of a row of H, and so its levels.
fn hopping_ceiling(lattice: Model) -> F64 {
  by_site = strengths_by_site(lattice, bond => bond.hopping.abs())
  movers = min(lattice.particles(), lattice.sites - lattice.particles())
  row_limit = sum_of_largest(by_site.map(strengths => strengths.sum()), movers)
  match lattice.statistics {
    :bosons => row_limit
    // For fermions, all the bonds at one site act as a single bond whose strength is their
    // Euclidean norm. Each bond is at two sites.
    :fermions => min(row_limit, by_site.sum(strengths => strengths.sum(t => t * t).sqrt()) / 2.0)
  }
}

// At worst, each particle has all the others on its most repulsive bonds. Two share each bond.
fn neighbor_ceiling(lattice: Model) -> F64 {
  by_site = strengths_by_site(lattice, bond => max(bond.energy, 0.0))
  worst = by_site.map(energies => sum_of_largest(energies, lattice.particles() - 1))
  sum_of_largest(worst, lattice.particles()) / 2.0
}

fn strengths_by_site(lattice: Model, strength: fn(Bond) -> F64) -> List<List<F64>> {
  var by_site = List.filled(lattice.sites, List<F64>())
  for bond in lattice.bonds {
    by_site[bond.low].push(strength(bond))
    by_site[bond.high].push(strength(bond))
  }

  by_site
}

fn sum_of_largest(values: [F64], count: Int) -> F64 {
  values.sorted_by(value => -value).first_items(count).sum()
}
