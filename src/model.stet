// The lattice model that the user describes, whose Hamiltonian is a sum over bonds (i, j):
//
//     H = sum of  -hopping * (c†_i c_j + c†_j c_i) + energy * n_i n_j
import ./arrangement { Site, Statistics, max_sites }
import ./ranking { Entry }

pub type SiteCount = Int where 1 <= it <= max_sites

pub data Bond { low: Site, high: Site, hopping: F64, energy: F64 } where low < high

pub data Model {
  statistics: Statistics,
  sites: SiteCount,
  start: List<Entry>,            // The state that a run begins from. It has each arrangement once.
  bonds: List<Bond>,             // There's at most one for each pair of sites.
  last_start_line: Int? = none,  // For messages, if the model was read from text.
} where is_start(start, sites), bonds.all(bond => bond.high < sites)

// Rule 1: all of a start's arrangements have the same number of particles.
fn is_start(entries: [Entry], sites: SiteCount) -> Bool {
  first = entries.first() else return false
  first.arrangement != 0 and entries.all(entry => {
    entry.arrangement.count_ones() == first.arrangement.count_ones()
      and entry.arrangement.bit_width() <= sites
      and entry.weight != 0.0
  })
}

pub fn Model.particles(self) -> Int { @start[0].arrangement.count_ones() }
pub fn Model.is_mixed(self) -> Bool { @start.size > 1 }

// How many arrangements it has in all, whether or not hops can reach them.
pub fn Model.arrangement_count(self) -> Int { ways_to_place(@particles(), @sites) }

// The most is 64 choose 32, which fits in an Int.
pub fn ways_to_place(particles: Int, sites: SiteCount) -> Int {
  var count = i128(1)
  for placed in 0..particles { count = count * (sites - placed) / (placed + 1) }
  Int(count)
}
