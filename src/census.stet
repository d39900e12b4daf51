// A perfect hash of all of a model's arrangements, so that a table needs no keys and no searches.
//
// The arrangements with the same number of particles in the high half of the sites form a block.
// The high half's pattern picks a row of it, and the low half's a column.
part proofs/census

import ./arrangement { Arrangement, Site, site_bit }
import ./model { Model }
import ./patterns { Half, choices, position, position_in }

pub data Block { start: Int, rows: List<Arrangement>, columns: List<Arrangement> }

pub type Census {
  pub readonly low_sites: Half,
  pub readonly high_sites: Half,
  pub readonly particles: Int,
  pub readonly fewest_high: Int,     // How many particles the first block has in the high half.
  pub readonly blocks: List<Block>,  // Each has one more there than the last.
  pub readonly size: Int,
}
  claim every index, block in @blocks {
    patterns.are_all(block.columns, @low_sites, @particles - @fewest_high - index)
      and are_rows(block.rows, @low_sites, @high_sites, @fewest_high + index)
  }
  // The blocks' slots follow on from each other.
  claim are_packed(@blocks, @size)

spec fn are_rows(rows: [Arrangement], low_sites: Half, high_sites: Half, particles: Int) -> Bool {
  (every at, row in rows {
    is_row(row, low_sites, high_sites, particles)
      and position_in(row >> low_sites, high_sites) == at
  })
    and every row: u64 {
      not is_row(row, low_sites, high_sites, particles)
        or rows.get(position_in(row >> low_sites, high_sites)) == some(row)
    }
}

spec fn is_row(row: Arrangement, low_sites: Half, high_sites: Half, particles: Int) -> Bool {
  row & (site_bit(low_sites) - 1) == 0
    and (row >> low_sites) >> high_sites == 0
    and row.count_ones() == particles
}

spec fn are_packed(blocks: [Block], size: Int) -> Bool {
  (blocks.first()?.start else size) == 0 and every index, block in blocks {
    block.start + block.rows.size * block.columns.size == (blocks.get(index + 1)?.start else size)
  }
}

pub fn Census.sites(self) -> Int { @low_sites + @high_sites }

// Says whether a pattern of the high half has the right number of particles for a block.
pub spec fn Census.has_row(self, index: Int, row: Arrangement) -> Bool {
  0 <= index < @blocks.size and is_row(row, @low_sites, @high_sites, @fewest_high + index)
}

// Rules 1 and 2: each slot stands for an arrangement with this many particles, and no other does.
pub spec fn Census.has_each_once(self, particles: Int) -> Bool {
  every index, block in @blocks {
    every r, row in block.rows {
      every c, column in block.columns {
        (row | column).count_ones() == particles and @has_only_at(row | column, index, r, c)
      }
    }
  }
}

spec fn Census.has_only_at(
  self,
  pattern: Arrangement,
  block_at: Int,
  row_at: Int,
  column_at: Int,
) -> Bool {
  every index, block in @blocks {
    every r, row in block.rows {
      every c, column in block.columns {
        row | column != pattern or (index == block_at and r == row_at and c == column_at)
      }
    }
  }
}

// The height and the width of each block, without the cost of listing their patterns.
pub fn block_shapes(lattice: Model) -> List<(Int, Int)> {
  (high_sites, low_sites) = (lattice.sites - lattice.sites / 2, lattice.sites / 2)
  (fewest, most) = high_counts(lattice)
  List.filled_by(most + 1 - fewest, index => {
    (choices[high_sites][fewest + index], choices[low_sites][lattice.particles() - fewest - index])
  })
}

// The fewest and the most particles that the high half can have.
fn high_counts(lattice: Model) -> (Int, Int) {
  low_sites = lattice.sites / 2
  (max(lattice.particles() - low_sites, 0), min(lattice.particles(), lattice.sites - low_sites))
}

pub fn Census.new(lattice: Model) -> Census {
  claim result.particles == lattice.particles()
  claim result.low_sites + result.high_sites == lattice.sites

  (high_sites, low_sites) = (lattice.sites - lattice.sites / 2, lattice.sites / 2)
  (particles, (fewest_high, most_high)) = (lattice.particles(), high_counts(lattice))
  var blocks = List<Block>(), size = 0
  while fewest_high + blocks.size <= most_high {
    high = fewest_high + blocks.size
    rows = list_rows(low_sites, high_sites, high)
    block = Block { start: size, rows, columns: patterns.all(low_sites, particles - high) }
    size += block.rows.size * block.columns.size
    blocks.push(block)
  }

  Census { low_sites, high_sites, particles, fewest_high, blocks, size }
}

fn list_rows(low_sites: Half, high_sites: Half, particles: Half) -> List<Arrangement> {
  claim are_rows(result, low_sites, high_sites, particles)

  halves = patterns.all(high_sites, particles)
  rows = halves.map(half => half <<% low_sites)
  prove every at, row in rows {
    is_row(row, low_sites, high_sites, particles) and row >> low_sites == halves[at]
  } by {
    half = halves[at]
    prove half >> high_sites == 0 and row == half <<% low_sites
    prove row & (site_bit(low_sites) - 1) == 0 and row >> low_sites == half by bits
    shifting_keeps_the_count(row, low_sites)
  }

  rows
}

// The slot where one of a block's rows starts. Every hop between rows is looked up here, so each
// has to be proved to keep the number of particles.
pub inline fn Census.row_start(self, index: Int, row: Arrangement) -> Int {
  proved require @has_row(index, row)
  claim any at, listed in @blocks[index].rows {
    listed == row and result == @blocks[index].start + at * @blocks[index].columns.size
  }

  block = @blocks[index]
  at = position(row >> @low_sites)
  block.start + at * block.columns.size
}

// A row's own pattern, with no particles in the low half, gives the slot where that row starts.
pub fn Census.slot_of(self, pattern: Arrangement) -> Int {
  high = pattern >> @low_sites
  block = @blocks[high.count_ones() - @fewest_high]
  block.start + position(high) * block.columns.size + position(pattern & (site_bit(@low_sites) - 1))
}
