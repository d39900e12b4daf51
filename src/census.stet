// A perfect hash of all of a model's arrangements, so that a table needs no keys and no searches.
//
// The arrangements with the same number of particles in the high half of the sites form a block.
// The high half's pattern picks a row of it, and the low half's a column.
import ./arrangement { Arrangement, site_bit }
import ./model { Model }
import ./patterns { choices, position }

pub data Block { start: Int, rows: List<Arrangement>, columns: List<Arrangement> }

pub type Census {
  pub readonly low_sites: Int,
  pub readonly blocks: List<Block>,  // Each has one more particle in the high half than the last.
  pub readonly size: Int,
}

// The height and the width of each block, without the cost of listing their patterns.
pub fn block_shapes(lattice: Model) -> List<(Int, Int)> {
  (high_sites, low_sites) = (lattice.sites - lattice.sites / 2, lattice.sites / 2)
  splits(lattice).map(((high, low)) => (choices[high_sites][high], choices[low_sites][low]))
}

// The ways to divide the particles between the high half and the low one.
fn splits(lattice: Model) -> List<(Int, Int)> {
  List
    .filled_by(lattice.particles() + 1, high => (high, lattice.particles() - high))
    .filter(((high, low)) => high <= lattice.sites - lattice.sites / 2 and low <= lattice.sites / 2)
}

pub fn Census.new(lattice: Model) -> Census {
  low_sites = lattice.sites / 2
  var blocks = List<Block>(), size = 0
  for (high, low) in splits(lattice) {
    rows = patterns.all(lattice.sites - low_sites, high).map(pattern => pattern << low_sites)
    block = Block { start: size, rows, columns: patterns.all(low_sites, low) }
    size += block.rows.size * block.columns.size
    blocks.push(block)
  }

  Census { low_sites, blocks, size }
}

// A row's own pattern, with no particles in the low half, gives the slot where that row starts.
pub inline fn Census.slot_of(self, pattern: Arrangement) -> Int {
  high = pattern >> @low_sites
  block = @blocks[high.count_ones() - @blocks[0].rows[0].count_ones()]
  block.start + position(high) * block.columns.size + position(pattern & (site_bit(@low_sites) - 1))
}
