// A quicker stepper, for a model that's kept whole and whose contributions never cancel. Nothing
// there hangs on how a sum is rounded, so it can use a perfect hash, and add in any order.
import math
import parallel
import ./census { Census }
import ./hamiltonian { Hamiltonian }
import ./layout { Layout }
import ./limits { Limits }
import ./model { Bond, Model }
import ./reach { Reach }
import ./sharding
import ./stepper { Report }
import ./stirring
import ./sweep { Sweep }
import ./variance { Variance }

// The perfect hash sweeps every arrangement, reached or not, but at best ten times as quickly.
const max_swept_ratio = 10

// If a hop is far weaker than another strength, what it adds can be lost in that one's rounding.
const max_strength_ratio = 1e4

// The product of two numbers above this can't underflow.
const min_safe_weight = 1e-150

const chunk_size = 4096

pub type WholeStepper {
  operator: Hamiltonian,
  pub readonly hops: Sweep,
  weakest_hop: F64,
  plan: Layout,
  weights: List<F64>,
  sums: List<F64>,
  summary: Summary,
  reached: Int,
}
  claim @weights.size == @sums.size == @hops.slots.size

// Describes the weights that aren't zero.
type Summary { count: Int, norm: F64, has_faint: Bool }

// Whether a run should use the perfect hash. Only a lone start can, as the parts of a mix can
// cancel each other even if the hops' signs can't.
pub fn suits(lattice: Model, plan: Layout, limits: Limits) -> Bool {
  claim if result { lattice.start.size == 1 }

  all = lattice.arrangement_count()
  lattice.start.size == 1
    and limits.allow_keeping(all)
    and all.ceil_div(max_swept_ratio) <= Reach(lattice).count
    and never_cancels(lattice)
    and is_never_pruned(lattice, plan)
}

// No contribution can cancel another, or be lost in its rounding.
fn never_cancels(lattice: Model) -> Bool {
  strongest = lattice.bonds.map(bond => max(bond.hopping.abs(), bond.energy.abs())).max() else 0.0
  strongest <= max_strength_ratio * weakest_hop(lattice) and is_sign_free(lattice)
}

// The other stepper would never prune, and this one's tables take no more memory than that one's.
fn is_never_pruned(lattice: Model, plan: Layout) -> Bool {
  plan.max_kept >= lattice.arrangement_count()
    and bytes_needed(lattice) <= plan.bytes()
    and sharding.full_sizes(lattice, plan.shard_count).all(size => size <= plan.shard_capacity())
}

// Counts the two tables, the patterns, and a column's energy and its hop along each bond.
fn bytes_needed(lattice: Model) -> Int {
  census.block_shapes(lattice).sum(((rows, columns)) => {
    8 * (2 * rows * columns + 4 * rows + columns * (2 + lattice.bonds.size))
  })
}

fn weakest_hop(lattice: Model) -> F64 {
  lattice.bonds.map(bond => bond.hopping.abs()).filter(hop => hop > 0.0).min() else F64.infinity()
}

// Says whether each site can be given a sign that makes every hop positive. All the paths between
// two arrangements then have the same sign, and the signs make no difference to what's printed.
fn is_sign_free(lattice: Model) -> Bool {
  // Sites that the bonds so far connect share a group.
  var groups = List.filled_by(lattice.sites, site => site)
  var is_negated = List.filled(lattice.sites, false)
  for bond in lattice.bonds {
    if bond.hopping == 0.0 { continue }
    is_negative = has_negative_hops(lattice, bond) else return false
    must_flip = (is_negated[bond.low] != is_negated[bond.high]) != is_negative
    (group, joining) = (groups[bond.low], groups[bond.high])
    if group == joining and must_flip { return false }
    for site in 0..lattice.sites {
      if groups[site] != joining { continue }
      groups[site] = group
      is_negated[site] = is_negated[site] != must_flip
    }
  }

  true
}

// Returns none if the sign depends on where the other particles are.
fn has_negative_hops(lattice: Model, bond: Bond) -> Bool? {
  is_negative = bond.hopping < 0.0
  if lattice.statistics is :bosons or bond.high == bond.low + 1 { return is_negative }
  passes_all = bond.high - bond.low == lattice.sites - 1
  if passes_all { is_negative != (lattice.particles() % 2 == 0) } else { none }
}

pub fn WholeStepper.new(lattice: Model, plan: Layout) -> WholeStepper {
  require lattice.start.size == 1
  claim result.hops.slots.particles == lattice.particles()

  slots = Census(lattice)
  var weights = List.filled(slots.size, 0.0)
  weights[slots.slot_of(lattice.start[0].arrangement)] = 1.0
  WholeStepper {
    operator: Hamiltonian(lattice),
    weakest_hop: weakest_hop(lattice),
    plan,
    weights,
    sums: List.filled(slots.size, 0.0),
    hops: Sweep(slots, lattice.bonds.map(bond => Bond { ..bond, hopping: bond.hopping.abs() })),
    summary: Summary { count: 1, norm: 1.0, has_faint: false },
    reached: 1,
  }
}

// The first call reports on the start itself.
pub fn WholeStepper.step(edit self, measures: Bool = false) -> Report {
  claim identical(@hops, old @hops)

  (reached, kept) = (@reached, @summary.count)
  scale = 1.0 / @summary.norm.sqrt()
  faintly_reached = @count_despite_underflow(scale)
  totals = @hops.spread(@weights, scale, edit @sums)
  @reached = faintly_reached else totals.reached

  energy = -totals.overlap
  measured = if measures { some(@variance(scale, energy)) } else { none }
  @add_shift(@operator.shift(energy), scale)
  Report {
    energy,
    reached,
    occupancy: @plan.occupancy(reached),
    kept,
    discarded: 0.0,
    variance: measured,
  }
}

// The sums have to be -H times the state. The signs that are left out vanish in the squares.
fn WholeStepper.variance(self, scale: F64, energy: F64) -> Variance {
  by_chunk = parallel.filled_by(@sums.size.ceil_div(chunk_size), index => {
    weights = @weights.chunk_up_to(index, chunk_size)
    variance.squared_residual(@sums.chunk_up_to(index, chunk_size), weights, scale, energy)
  })

  by_chunk.sum()
}

// Stirs the weights that the next step will report on. The factors are positive, so the signs that
// are left out make no difference, and at least 1, so no weight becomes faint.
pub fn WholeStepper.stir(edit self) {
  claim identical(@hops, old @hops)

  for block in @hops.slots.blocks {
    for at, row in block.rows {
      edit weights = @weights[block.start..].chunk(at, block.columns.size)
      for k, edit weight in weights { weight = stirring.stirred(weight, row | block.columns[k]) }
    }
  }

  @summary.norm = math.dot(@weights, @weights)
}

// An arrangement is reached even if its contribution rounds to zero. If one could, this counts them
// with weights of 1.
fn WholeStepper.count_despite_underflow(edit self, scale: F64) -> Int? {
  if not @summary.has_faint and @weakest_hop * scale > min_safe_weight { return none }
  ones = @weights.map(weight => F64(Int(weight != 0.0)))
  @hops.spread(ones, 1.0, edit @sums).reached
}

// Turns the weights into the next step's.
fn WholeStepper.add_shift(edit self, shift: F64, scale: F64) {
  // Nothing is discarded.
  claim every at, weight in @weights {
    is_shifted(weight, @sums[at], (old @weights)[at], shift, scale)
  }

  edit weights = @weights[..]
  sums = @sums[..]
  var parts = List.filled(sums.size.ceil_div(chunk_size), @summary)
  parallel.each_index(parts.size, index => {
    invariant every at, weight in weights {
      before = (old @weights)[at]
      if at < index * chunk_size {
        is_shifted(weight, sums[at], before, shift, scale)
      } else {
        identical(weight, before)
      }
    }

    edit chunk = weights.chunk_up_to(index, chunk_size)
    parts[index] = shift_chunk(edit chunk, sums.chunk_up_to(index, chunk_size), shift, scale)
  })

  @summary = Summary {
    count: parts.sum(part => part.count),
    norm: parts.sum(part => part.norm),
    has_faint: parts.any(part => part.has_faint),
  }
}

spec fn is_shifted(weight: F64, sum: F64, before: F64, shift: F64, scale: F64) -> Bool {
  identical(weight, sum + shift * (scale * before))
}

simd fn shift_chunk(edit weights: [F64], sums: [F64], shift: F64, scale: F64) -> Summary {
  require weights.size == sums.size
  claim every at, weight in weights {
    is_shifted(weight, sums[at], (old weights)[at], shift, scale)
  }

  var count = 0, faint = 0
  for at in 0..weights.size {
    weight = sums[at] + shift * (scale * weights[at])
    weights[at] = weight
    count += Int(weight != 0.0)
    faint += Int(weight.abs() < min_safe_weight)
  }

  Summary { count, norm: math.dot(weights, weights), has_faint: faint > weights.size - count }
}
