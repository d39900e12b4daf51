// The physics in its slow and obvious form, for the other tests to compare with. It works a site at
// a time, and calls none of the program's code.
import ./arrangement { Statistics }
import ./model { Bond, Model }
import ./ranking { Entry }

pub type State = Map<u64, F64>

// The start of a model that begins from one arrangement.
pub fn only(arrangement: u64) -> List<Entry> { [Entry { arrangement, weight: 1.0 }] }

pub fn start_of(lattice: Model) -> State {
  Map.of(lattice.start, entry => (entry.arrangement, entry.weight))
}

pub fn particles_in(lattice: Model) -> Int { lattice.start[0].arrangement.count_ones() }

fn is_occupied(pattern: u64, site: Int) -> Bool { (pattern >> site) & 1 == 1 }

// Adding or removing a fermion flips the sign once for each particle on an earlier site.
fn operator_sign(lattice: Model, pattern: u64, site: Int) -> F64 {
  var sign = 1.0
  for earlier in 0..site {
    if lattice.statistics == :fermions and is_occupied(pattern, earlier) { sign = -sign }
  }

  sign
}

pub fn neighbor_energy(lattice: Model, pattern: u64) -> F64 {
  lattice.bonds
    .filter(bond => is_occupied(pattern, bond.low) and is_occupied(pattern, bond.high))
    .sum(bond => bond.energy)
}

// Returns H times the state.
pub fn apply(lattice: Model, state: State) -> State {
  var product = Map<u64, F64>()
  for pattern, weight in state {
    product.get_or_insert(pattern, 0.0) += neighbor_energy(lattice, pattern) * weight
    for bond in lattice.bonds {
      for (from, to) in [(bond.low, bond.high), (bond.high, bond.low)] {
        if bond.hopping == 0.0 or not is_occupied(pattern, from) or is_occupied(pattern, to) {
          continue
        }

        without = pattern - (u64(1) << from)
        sign = operator_sign(lattice, pattern, from) * operator_sign(lattice, without, to)
        product.get_or_insert(without + (u64(1) << to), 0.0) -= bond.hopping * sign * weight
      }
    }
  }

  product
}

// All the arrangements that any number of hops lead to from the start.
pub fn reachable(lattice: Model) -> Set<u64> {
  var state = start_of(lattice)
  loop {
    next = apply(lattice, Map.of(state.keys(), pattern => (pattern, 1.0)))
    if next.size == state.size { return Set.of(next.keys()) }
    state = next
  }
}

// Of equal magnitudes, the higher bit pattern comes first.
pub fn largest(state: State, count: Int) -> State {
  ranked = state
    .map((pattern, weight) => (pattern, weight))
    .filter(((_, weight)) => weight != 0.0)
    .sorted_by(((pattern, weight)) => (weight.abs(), pattern))
  Map.of_pairs(ranked.last_items(count).list())
}

pub fn stirs_in(step: Int) -> Bool { 1 <= step <= 5 }

pub fn factor(pattern: u64) -> F64 { 1.0 + F64(Int(37 * i128(pattern) % 101)) / 100.0 }

pub fn stirred(state: State) -> State {
  Map.of_pairs(state.map((pattern, weight) => (pattern, weight * factor(pattern))))
}

pub fn dot(left: State, right: State) -> F64 {
  left.map((pattern, weight) => weight * (right.get(pattern) else 0.0)).sum()
}

pub fn energy(lattice: Model, state: State) -> F64 {
  dot(state, apply(lattice, state)) / dot(state, state)
}

// It's <H²> - <H>² as that's written, so it's only good to about 1e-16 of <H²>.
pub fn variance(lattice: Model, state: State) -> F64 {
  product = apply(lattice, state)
  dot(product, product) / dot(state, state) - energy(lattice, state).powi(2)
}

fn top_total(values: [F64], count: Int) -> F64 {
  values.sorted_by(value => value).reversed().first_items(count).sum()
}

// A bound on the highest level, from the bonds at each site.
fn ceiling(lattice: Model) -> F64 {
  particles = particles_in(lattice)
  var hop_totals = List<F64>(), repulsions = List<F64>(), fermion_limit = 0.0
  for site in 0..lattice.sites {
    bonds = lattice.bonds.filter(bond => site == bond.low or site == bond.high)
    hop_totals.push(bonds.sum(bond => bond.hopping.abs()))
    repulsions.push(top_total(bonds.map(bond => max(bond.energy, 0.0)), particles - 1))
    fermion_limit += bonds.sum(bond => bond.hopping * bond.hopping).sqrt() / 2.0
  }

  var hops = top_total(hop_totals, min(particles, lattice.sites - particles))
  if lattice.statistics == :fermions { hops = min(hops, fermion_limit) }
  hops + top_total(repulsions, particles) / 2.0
}

// It's 55% of the way from the energy to the ceiling, or 55% of the largest strength if that's
// more.
pub fn shift_for(lattice: Model, energy: F64) -> F64 {
  strongest = lattice.bonds.map(bond => max(bond.hopping.abs(), bond.energy.abs())).max() else 0.0
  energy + 0.55 * max(ceiling(lattice) - energy, if strongest == 0.0 { 1.0 } else { strongest })
}

// Returns (shift - H) times the normalized state.
pub fn stepped(lattice: Model, state: State) -> State {
  norm = dot(state, state).sqrt()
  shift = shift_for(lattice, energy(lattice, state))
  var sums = Map<u64, F64>()
  for pattern, weight in apply(lattice, state) {
    sums[pattern] = (shift * (state.get(pattern) else 0.0) - weight) / norm
  }

  sums
}

// Says whether every level of H is on one side of a bound: above it if `side` is 1, and below if
// it's -1. That's so just when Gaussian elimination of side * (H - bound) has only positive pivots.
fn are_levels_beyond(lattice: Model, bound: F64, side: F64) -> Bool {
  basis = List
    .filled_by(1 << lattice.sites, pattern => u64(pattern))
    .filter(pattern => pattern.count_ones() == particles_in(lattice))
  var matrix = basis.map(pattern => {
    var row = apply(lattice, Map.of_pairs([(pattern, 1.0)]))
    row[pattern] -= bound
    basis.map(other => side * (row.get(other) else 0.0))
  })

  for pivot in 0..basis.size {
    if not (matrix[pivot][pivot] > 0.0) { return false }
    for row in pivot + 1..basis.size {
      factor = matrix[row][pivot] / matrix[pivot][pivot]
      for column in pivot..basis.size { matrix[row][column] -= factor * matrix[pivot][column] }
    }
  }

  true
}

pub fn is_below_every_level(lattice: Model, bound: F64) -> Bool {
  are_levels_beyond(lattice, bound, 1.0)
}

pub fn is_above_every_level(lattice: Model, bound: F64) -> Bool {
  are_levels_beyond(lattice, bound, -1.0)
}

test "two particles on a triangle have the textbook levels" {
  bonds =
    [(0, 1), (1, 2), (0, 2)].map(((low, high)) => Bond { low, high, hopping: 1.0, energy: 0.0 })
  (statistics, lowest, highest) =
    each((Statistics.bosons, -2.0, 1.0), (Statistics.fermions, -1.0, 2.0))
  triangle = Model { statistics, sites: 3, start: only(0b011), bonds }
  expect is_below_every_level(triangle, lowest - 1e-9)
  expect not is_below_every_level(triangle, lowest + 1e-9)
  expect is_above_every_level(triangle, highest + 1e-9)
  expect not is_above_every_level(triangle, highest - 1e-9)
}
