// Applies -H to a table that has a slot for every arrangement, for a model whose hops are all
// positive. It works on whole rows of a block, with vectors.
import math
import parallel
import ./arrangement { site_bit }
import ./census { Block, Census }
import ./model { Bond }
import ./patterns { Half }

const band_rows = 8

// A bond's hops between columns. If it joins the halves, each goes from this block to the next.
type ColumnHops { bond: Bond, pairs: List<ColumnPair> }

// The columns with and without a particle at the bond's low end.
type ColumnPair { filled: u32, emptied: u32 }

type BlockHops { within: List<ColumnHops>, across: List<ColumnHops>, column_energies: List<F64> }

// A few rows of a block, which one thread fills.
type Band { block: Int, first_row: Int }

pub type Sweep {
  pub readonly slots: Census,
  row_bonds: List<Bond>,
  hops: List<BlockHops>,
  bands: List<Band>,
  bounds: List<Int>,
}
  claim every bond in @row_bonds { @slots.low_sites <= bond.low and bond.high < @slots.sites() }
  claim @hops.size == @slots.blocks.size and every index, hops in @hops { hops.suit(@slots, index) }

// Rule 1: each pair of columns differs by one particle, which has moved along the pair's bond.
spec fn BlockHops.suit(self, slots: Census, index: Int) -> Bool {
  block = slots.blocks.get(index) else return false
  (every hop in @within {
    hop.bond.high < slots.low_sites
      and hop.joins(block.columns, block.columns, site_bit(hop.bond.high))
  })
    and every hop in @across {
      hop.bond.low < slots.low_sites <= hop.bond.high < slots.sites()
        and if slots.blocks.get(index + 1) is some(next) {
          hop.joins(block.columns, next.columns, 0)
        }
    }
}

// Taking the particle from the bond's low end to `landing` turns one column into the other.
spec fn ColumnHops.joins(self, filled: [u64], emptied: [u64], landing: u64) -> Bool {
  ends = site_bit(@bond.low) | landing
  every pair in @pairs {
    filled.get(pair.filled) is some(column)
      and column & ends == site_bit(@bond.low)
      and emptied.get(pair.emptied) == some(column ^ ends)
  }
}

pub data Totals { overlap: F64, reached: Int }

pub fn Sweep.new(take slots: Census, bonds: [Bond]) -> Sweep {
  require bonds.all(bond => bond.high < slots.sites())
  claim identical(result.slots, slots)

  hops = List.filled_by(slots.blocks.size, index => BlockHops(slots, index, bonds))
  var bands = List<Band>(), bounds = List<Int>()
  for index, block in slots.blocks {
    for first_row in 0..block.rows.size by band_rows {
      bands.push(Band { block: index, first_row })
      bounds.push(block.start + first_row * block.columns.size)
    }
  }

  bounds.push(slots.size)
  row_bonds = bonds.filter(bond => bond.low >= slots.low_sites)
  Sweep { slots, row_bonds, hops, bands, bounds }
}

fn BlockHops.new(slots: Census, index: Int, bonds: [Bond]) -> BlockHops {
  proved require every bond in bonds { bond.high < slots.sites() }
  claim result.suit(slots, index)

  columns = slots.blocks[index].columns
  column_bonds = bonds.filter(bond => bond.high < slots.low_sites)
  crossing_bonds = bonds.filter(bond => bond.low < slots.low_sites <= bond.high)
  BlockHops {
    within: column_bonds.map(bond => hops_within(slots, index, bond)),
    across: crossing_bonds.map(bond => hops_across(slots, index, bond)),
    column_energies: columns.map(column => energy_of(column, column_bonds)),
  }
}

fn hops_within(slots: Census, index: Int, bond: Bond) -> ColumnHops {
  require 0 <= index < slots.blocks.size, bond.high < slots.low_sites
  spec columns = slots.blocks[index].columns
  claim identical(result.bond, bond) and result.joins(columns, columns, site_bit(bond.high))

  spec ends = site_bit(bond.low) | site_bit(bond.high)
  prove every column in columns {
    if column & ends == site_bit(bond.low) {
      patterns.is_listed(columns, slots.low_sites, column ^ ends)
    }
  } by {
    a_hop_in_one_half_keeps_its_count(column, bond)
    prove column >> slots.low_sites == 0 and bond.low < bond.high < slots.low_sites
    prove (column ^ ends) >> slots.low_sites == 0 by bits
  }

  column_hops(
    slots.blocks[index],
    bond,
    site_bit(bond.high),
    proof_only(columns),
    proof_only(slots.low_sites),
  )
}

fn hops_across(slots: Census, index: Int, bond: Bond) -> ColumnHops {
  require 0 <= index < slots.blocks.size, bond.low < slots.low_sites
  spec columns = slots.blocks[index].columns
  claim identical(result.bond, bond)
  claim if slots.blocks.get(index + 1) is some(next) { result.joins(columns, next.columns, 0) }

  // The last block's hops lead nowhere, and only serve for the bond's energy.
  spec to = slots.blocks.get(index + 1)?.columns else []
  prove every column in columns {
    if index + 1 < slots.blocks.size and column & site_bit(bond.low) == site_bit(bond.low) {
      patterns.is_listed(to, slots.low_sites, column ^ site_bit(bond.low))
    }
  } by {
    prove arrangement.is_occupied(column, bond.low) by bits
    arrangement.flipping_a_site_changes_the_count(column, bond.low)
    prove column >> slots.low_sites == 0 and bond.low < slots.low_sites
    prove (column ^ site_bit(bond.low)) >> slots.low_sites == 0 by bits
  }

  column_hops(slots.blocks[index], bond, 0, proof_only(to), proof_only(slots.low_sites))
}

// `landing` is the bit that the particle moves to, or 0 if it leaves the low half.
fn column_hops(
  block: Block,
  bond: Bond,
  landing: u64,
  to: ProofOnly<List<u64>>,
  sites: ProofOnly<Half>,
) -> ColumnHops {
  spec are_listed = every column in block.columns {
    moved = site_bit(bond.low) | landing
    column & moved != site_bit(bond.low) or patterns.is_listed(to, sites, column ^ moved)
  }

  claim identical(result.bond, bond) and if are_listed { result.joins(block.columns, to, landing) }

  ends = site_bit(bond.low) | landing
  var pairs = List<ColumnPair>()
  for at, column in block.columns {
    if column & ends == site_bit(bond.low) {
      pairs.push(ColumnPair { filled: u32(at), emptied: u32(patterns.position(column ^ ends)) })
    }
  }

  pairs.shrink_to_fit()
  ColumnHops { bond, pairs }
}

proof fn a_hop_in_one_half_keeps_its_count(pattern: u64, bond: Bond) {
  spec ends = site_bit(bond.low) | site_bit(bond.high)

  require (pattern & ends).count_ones() == 1

  claim (pattern ^ ends).count_ones() == pattern.count_ones()

  prove arrangement.Hop(bond.low, bond.high, :bosons).is_open(pattern) by bits
  arrangement.an_open_hop_keeps_the_particle_count(
    arrangement.Hop(bond.low, bond.high, :bosons),
    pattern,
  )
}

inline fn energy_of(pattern: u64, bonds: [Bond]) -> F64 {
  bonds.sum(bond => bond.energy * F64((pattern >> bond.low) & (pattern >> bond.high) & 1))
}

// Fills `sums` with -H times the state, which is `weights` times `scale`.
pub fn Sweep.spread(self, weights: [F64], scale: F64, edit sums: [F64]) -> Totals {
  totals = parallel.map_parts(edit sums, @bounds, (index, edit band) => {
    own = weights[@bounds[index]..@bounds[index + 1]]
    @fill_band(@bands[index], own, weights, scale, edit band)
    Totals { overlap: scale * math.dot(own, band), reached: count_reached(own, band) }
  })

  Totals { overlap: totals.sum(band => band.overlap), reached: totals.sum(band => band.reached) }
}

simd fn Sweep.fill_band(
  self,
  band: Band,
  own: [F64],
  weights: [F64],
  scale: F64,
  edit sums: [F64],
) {
  block = @slots.blocks[band.block]
  hops = @hops[band.block]
  width = block.columns.size
  hop_between_columns(hops.within, width, own, scale, edit sums)
  for at in 0..sums.size / width {
    row = block.rows[band.first_row + at]
    edit to = sums.chunk(at, width)
    stay = own.chunk(at, width)
    subtract_energies(hops.column_energies, energy_of(row, @row_bonds), stay, scale, edit to)
    @hop_between_rows(band.block, row, weights, scale, edit to)
    @hop_between_halves(band.block, row, stay, weights, scale, edit to)
  }
}

// Starts a band's sums. The band is turned on its side, so that a hop moves a vector of weights.
inline fn hop_between_columns(
  hops: [ColumnHops],
  width: Int,
  weights: [F64],
  scale: F64,
  edit sums: [F64],
) {
  var from = List.filled(width, [0.0; band_rows]), to = List.filled(width, [0.0; band_rows])
  rows = sums.size / width
  each_cell(rows, width, (row, column) => { from[column][row] = weights[row * width + column] })
  for hop in hops {
    factor = hop.bond.hopping * scale
    for pair in hop.pairs {
      add_scaled(edit to[pair.filled], factor, from[pair.emptied])
      add_scaled(edit to[pair.emptied], factor, from[pair.filled])
    }
  }

  each_cell(rows, width, (row, column) => { sums[row * width + column] = to[column][row] })
}

// Nearly every band is full, and a constant count lets its loop be unrolled.
inline fn each_cell(rows: Int, width: Int, visit: fn(Int, Int)) {
  for column in 0..width {
    if rows == band_rows {
      for row in 0..band_rows { visit(row, column) }
    } else {
      for row in 0..rows { visit(row, column) }
    }
  }
}

inline fn add_scaled(edit to: [F64; band_rows], factor: F64, from: [F64; band_rows]) {
  for k in 0..band_rows { to[k] += factor * from[k] }
}

inline fn subtract_energies(
  by_column: [F64],
  of_row: F64,
  from: [F64],
  scale: F64,
  edit to: [F64],
) {
  require by_column.size == to.size, from.size == to.size

  for at in 0..to.size { to[at] -= (by_column[at] + of_row) * (scale * from[at]) }
}

inline fn Sweep.hop_between_rows(
  self,
  block: Int,
  row: u64,
  weights: [F64],
  scale: F64,
  edit to: [F64],
) {
  proved require @slots.has_row(block, row)

  for bond in @row_bonds {
    ends = site_bit(bond.low) | site_bit(bond.high)
    if (row & ends).count_ones() != 1 { continue }
    proof a_hop_in_one_half_keeps_its_count(row, bond)
    proof census.flipping_a_high_site(@slots, row, bond.low)
    proof census.flipping_a_high_site(@slots, row ^ site_bit(bond.low), bond.high)
    prove row ^ ends == (row ^ site_bit(bond.low)) ^ site_bit(bond.high) by bits
    from = weights[@slots.row_start(block, row ^ ends)..][..to.size]
    factor = bond.hopping * scale
    for at in 0..to.size { to[at] += factor * from[at] }
  }
}

// This also takes off the energies of the bonds that join the halves.
inline fn Sweep.hop_between_halves(
  self,
  block: Int,
  row: u64,
  stay: [F64],
  weights: [F64],
  scale: F64,
  edit to: [F64],
) {
  proved require @slots.has_row(block, row)

  for index, hop in @hops[block].across {
    high_end = site_bit(hop.bond.high)
    proof census.flipping_a_high_site(@slots, row, hop.bond.high)
    (factor, energy) = (hop.bond.hopping * scale, hop.bond.energy * scale)
    if row & high_end != 0 {
      for pair in hop.pairs { to[pair.filled] -= energy * stay[pair.filled] }
      if block == 0 { continue }
      from = weights[@slots.row_start(block - 1, row ^ high_end)..]
      for pair in @hops[block - 1].across[index].pairs {
        to[pair.emptied] += factor * from[pair.filled]
      }
    } else if block + 1 < @hops.size {
      from = weights[@slots.row_start(block + 1, row ^ high_end)..]
      for pair in hop.pairs { to[pair.filled] += factor * from[pair.emptied] }
    }
  }
}

simd fn count_reached(weights: [F64], sums: [F64]) -> Int {
  require weights.size == sums.size

  var count = 0
  for at in 0..sums.size { count += Int((weights[at] != 0.0) | (sums[at] != 0.0)) }
  count
}
