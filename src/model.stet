// The lattice model that the user describes, whose Hamiltonian is a sum over bonds (i, j):
//
//     H = sum of  -hopping * (c†_i c_j + c†_j c_i) + energy * n_i n_j
import ./arrangement { Arrangement, Site, Statistics, max_sites }

pub type SiteCount = Int where 1 <= it <= max_sites

pub data Bond { low: Site, high: Site, hopping: F64, energy: F64 } where low < high

pub data Model {
  statistics: Statistics,
  sites: SiteCount,
  start: Arrangement,
  bonds: List<Bond>,  // There's at most one for each pair of sites.
} where start != 0, start.bit_width() <= sites, bonds.all(bond => bond.high < sites)

pub fn Model.particles(self) -> Int { @start.count_ones() }

// How many ways there are to place the particles. The most is 64 choose 32, which fits in an Int.
pub fn Model.arrangement_count(self) -> Int {
  var count = i128(1)
  for placed in 0..@particles() { count = count * (@sites - placed) / (placed + 1) }
  Int(count)
}
