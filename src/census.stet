// A perfect hash of all of a model's arrangements, so that a table needs no keys and no searches.
//
// The arrangements with the same number of particles in the high half of the sites form a block.
// The high half's pattern picks a row of it, and the low half's a column.
import ./arrangement { Arrangement, max_sites, site_bit }
import ./model { Model }

const max_half = max_sites / 2

// choices[n][k] is the number of ways to choose k of n sites.
const choices = pascals_triangle()

fn pascals_triangle() -> [[Int; max_half + 1]; max_half + 1] {
  var triangle = [[0; max_half + 1]; max_half + 1]
  for n in 0..=max_half {
    triangle[n][0] = 1
    for k in 1..=n { triangle[n][k] = triangle[n - 1][k - 1] + triangle[n - 1][k] }
  }

  triangle
}

pub data Block { start: Int, rows: List<Arrangement>, columns: List<Arrangement> }

pub type Census {
  pub readonly low_sites: Int,
  pub readonly blocks: List<Block>,  // Each has one more particle in the high half than the last.
  pub readonly size: Int,
}

// The height and the width of each block, without the cost of listing their patterns.
pub fn block_shapes(lattice: Model) -> List<(Int, Int)> {
  (high_sites, low_sites) = (lattice.sites - lattice.sites / 2, lattice.sites / 2)
  splits(lattice).map(((high, low)) => (choices[high_sites][high], choices[low_sites][low]))
}

// The ways to divide the particles between the high half and the low one.
fn splits(lattice: Model) -> List<(Int, Int)> {
  List
    .filled_by(lattice.particles() + 1, high => (high, lattice.particles() - high))
    .filter(((high, low)) => high <= lattice.sites - lattice.sites / 2 and low <= lattice.sites / 2)
}

pub fn Census.new(lattice: Model) -> Census {
  low_sites = lattice.sites / 2
  var blocks = List<Block>(), size = 0
  for (high, low) in splits(lattice) {
    rows = patterns(lattice.sites - low_sites, high).map(pattern => pattern << low_sites)
    block = Block { start: size, rows, columns: patterns(low_sites, low) }
    size += block.rows.size * block.columns.size
    blocks.push(block)
  }

  Census { low_sites, blocks, size }
}

// A row's own pattern, with no particles in the low half, gives the slot where that row starts.
pub inline fn Census.slot_of(self, pattern: Arrangement) -> Int {
  high = pattern >> @low_sites
  block = @blocks[high.count_ones() - @blocks[0].rows[0].count_ones()]
  block.start + position(high) * block.columns.size + position(pattern & (site_bit(@low_sites) - 1))
}

// How many smaller patterns have as many particles.
pub inline fn position(pattern: u64) -> Int {
  var rest = pattern, total = 0, placed = 0
  while rest != 0 {
    placed += 1
    total += choices[rest.trailing_zeros()][placed]
    rest &= rest - 1
  }

  total
}

// Lists them in rising order, by Gosper's method.
fn patterns(sites: Int, particles: Int) -> List<u64> {
  var pattern = site_bit(particles) - 1
  var all: List<u64> = [pattern]
  for _ in 1..choices[sites][particles] {
    lowest = pattern.trailing_zeros()
    carried = pattern + site_bit(lowest)
    pattern = carried | ((pattern ^ carried) >> (lowest + 2))
    all.push(pattern)
  }

  all
}
