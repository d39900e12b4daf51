// The arrangements that hops can reach from a model's start.
//
// A region is a set of sites that hopping bonds connect. No particle leaves its region, and hops
// can put a region's particles on any of its sites. So the arrangements with the same number in
// each region form a sector, all of which is reached if any of it is.
import ./arrangement { Arrangement, site_bit }
import ./model { Model }

// It has a bit for each of its sites.
type Region = u64

pub type Reach {
  regions: List<Region>,
  // The first of each, whose particles are on their regions' lowest sites.
  sectors: List<Arrangement>,
  pub readonly count: Int,
}

pub fn Reach.new(lattice: Model) -> Reach {
  regions = find_regions(lattice)
  sectors = Set.of(lattice.start.map(entry => first_in_sector(regions, entry.arrangement))).keys()
  Reach { regions, sectors, count: sectors.sum(first => sector_size(regions, first)) }
}

// A site with no hopping bond never changes, so it's left out.
fn find_regions(lattice: Model) -> List<Region> {
  var regions = List<Region>()
  for bond in lattice.bonds {
    if bond.hopping == 0.0 { continue }
    ends = site_bit(bond.low) | site_bit(bond.high)
    joined = ends | regions.filter(region => region & ends != 0).sum()
    regions.retain(region => region & ends == 0)
    regions.push(joined)
  }

  regions
}

fn first_in_sector(regions: [Region], pattern: Arrangement) -> Arrangement {
  var first = pattern
  for region in regions {
    first = (first & ~region) | lowest_sites(region, (pattern & region).count_ones())
  }

  first
}

fn sector_size(regions: [Region], pattern: Arrangement) -> Int {
  var size = 1
  for region in regions {
    size *= model.ways_to_place((pattern & region).count_ones(), region.count_ones())
  }

  size
}

fn lowest_sites(region: Region, count: Int) -> u64 {
  var higher = region
  for _ in 0..count { higher &= higher - 1 }
  region ^ higher
}

// Visits each arrangement once.
pub inline fn Reach.each_arrangement(self, visit: fn(Arrangement)) {
  for first in @sectors {
    // Nothing can move in a region that's empty or full.
    mobile = @regions.filter(region => 0 < first & region < region)
    var pattern = first
    loop {
      visit(pattern)
      pattern = next_in_sector(mobile, pattern)
      if pattern == first { break }
    }
  }
}

// The regions count as an odometer's wheels do, so the first arrangement follows the last.
fn next_in_sector(regions: [Region], from: Arrangement) -> Arrangement {
  var pattern = from
  for region in regions {
    // Adding the lowest particle's bit carries through its run of particles, to the region's next
    // hole if there is one. The particles that the carry clears go back to the lowest sites.
    held = pattern & region
    carried = ((held | ~region) +% (held & (~held +% 1))) & region
    cleared = held.count_ones() - carried.count_ones()
    pattern = (pattern & ~region) | carried | lowest_sites(region, cleared)
    if carried != 0 { break }
  }

  pattern
}
