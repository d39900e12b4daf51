// Particles on a lattice as the bits of one word, and the moves between such patterns.

pub const max_sites = 64

pub type Site = Int where 0 <= it < max_sites

// Bit i is set if site i holds a particle.
pub type Arrangement = u64

// Either kind allows one particle on a site. Exchanging two fermions flips a weight's sign.
pub type Statistics = fermions | bosons

// A particle's move between two sites, in either direction.
pub type Hop {
  pub readonly ends: u64,
  sign_sites: u64,  // Each particle on one of these sites flips the sign.
  sites: ProofOnly<(Site, Site)>,
}
  claim @sites.0 < @sites.1 and @ends == site_bit(@sites.0) | site_bit(@sites.1)

pub fn Hop.new(low: Site, high: Site, statistics: Statistics) -> Hop {
  require low < high

  between = (site_bit(high) - 1) & ~(site_bit(low + 1) - 1)
  Hop {
    ends: site_bit(low) | site_bit(high),
    sign_sites: match statistics {
      :fermions => between
      :bosons => 0
    },
    sites: proof_only((low, high)),
  }
}

pub inline fn site_bit(site: Site) -> u64 { u64(1) << site }

pub inline fn Hop.is_open(self, from: Arrangement) -> Bool {
  occupied = from & @ends
  (occupied != 0) & (occupied != @ends)  // `and` would cost a branch that can't be predicted.
}

pub inline fn Hop.apply(self, from: Arrangement) -> Arrangement { from ^ @ends }

pub fn Hop.is_signed(self) -> Bool { @sign_sites != 0 }

pub inline fn Hop.flips_sign(self, from: Arrangement) -> Bool {
  (from & @sign_sites).count_ones() & 1 == 1
}

pub spec fn is_occupied(arrangement: Arrangement, site: Int) -> Bool {
  0 <= site < 64 and (arrangement >> site) & 1 == 1
}

pub proof fn a_hop_needs_a_particle_and_a_hole(
  from: Arrangement,
  low: Site,
  high: Site,
  statistics: Statistics,
) {
  require low < high
  claim Hop(low, high, statistics).is_open(from)
    == (is_occupied(from, low) != is_occupied(from, high)) by bits
}

pub proof fn a_hop_changes_only_its_ends(
  from: Arrangement,
  low: Site,
  high: Site,
  statistics: Statistics,
  site: Site,
) {
  require low < high
  claim (is_occupied(Hop(low, high, statistics).apply(from), site) != is_occupied(from, site))
    == (site == low or site == high) by bits
}

pub proof fn an_open_hop_keeps_the_particle_count(hop: Hop, from: Arrangement) {
  require hop.is_open(from)
  claim hop.apply(from).count_ones() == from.count_ones()

  (low, high) = hop.sites
  prove is_occupied(from, low) != is_occupied(from, high) by bits
  prove is_occupied(from ^ site_bit(low), high) == is_occupied(from, high) by bits
  prove hop.apply(from) == (from ^ site_bit(low)) ^ site_bit(high) by bits
  flipping_a_site_changes_the_count(from ^ site_bit(low), high)
}

pub proof fn flipping_a_site_changes_the_count(from: Arrangement, site: Site) {
  claim (from ^ site_bit(site)).count_ones()
    == from.count_ones() + if is_occupied(from, site) { -1 } else { 1 } by bits
}
