// Lists the ways to place some particles on half of a lattice, and finds one in that list.
part proofs/patterns

import ./arrangement { is_occupied, max_sites, site_bit }

const max_half = max_sites / 2

pub type Half = Int where 0 <= it <= max_half

// choices[n][k] is the number of ways to choose k of n sites.
pub const choices = pascals_triangle()

fn pascals_triangle() -> [[Int; max_half + 1]; max_half + 1] {
  var triangle = [[0; max_half + 1]; max_half + 1]
  for n in 0..=max_half {
    triangle[n][0] = 1
    for k in 1..=n { triangle[n][k] = triangle[n - 1][k - 1] + triangle[n - 1][k] }
  }

  triangle
}

// The list has each pattern with this many particles just once, at its `position`.
pub spec fn are_all(list: [u64], sites: Half, particles: Int) -> Bool {
  (every at, pattern in list {
    fits(pattern, sites, particles) and position_in(pattern, sites) == at
  })
    and every pattern: u64 {
      not fits(pattern, sites, particles) or list.get(position_in(pattern, sites)) == some(pattern)
    }
}

pub spec fn is_listed(list: [u64], sites: Half, pattern: u64) -> Bool {
  pattern >> sites == 0 and list.get(position_in(pattern, sites)) == some(pattern)
}

pub spec fn fits(pattern: u64, sites: Half, particles: Int) -> Bool {
  pattern >> sites == 0 and pattern.count_ones() == particles
}

// They're in rising order: first those without a particle on the last site, and then those with.
pub fn all(sites: Half, particles: Half) -> List<u64> {
  claim result.size == choices[sites][particles] and are_all(result, sites, particles)

  proof pascals_rule(sites, particles)
  if particles > sites {
    proof too_many_never_fit(sites, particles)
    return []
  }

  if sites == 0 { return [0] }
  var list = all(sites - 1, particles)
  spec without = list
  if particles == 0 {
    proof one_more_site(without, [], list, sites, particles)
    return list
  }

  rest = all(sites - 1, particles - 1)
  list.extend(rest.map(pattern => pattern ^ site_bit(sites - 1)))
  proof one_more_site(without, rest, list, sites, particles)
  list
}

// How many smaller patterns have as many particles.
pub inline fn position(pattern: u64) -> Int {
  claim every sites: Half {
    pattern >> sites != 0 or result == position_in(pattern, sites)
  }

  var rest = pattern, total = 0, placed = 0
  spec var done: Half = 0
  while rest != 0 {
    invariant rest == pattern ^ below(pattern, done)
      and (done == 0 or is_occupied(pattern, done - 1))
    invariant placed == below(pattern, done).count_ones() and total == position_in(pattern, done)

    site = rest.trailing_zeros()
    if site >= max_half { panic("a pattern covers half of the sites") }
    proof the_next_particle(pattern, done, site)
    placed += 1
    total += choices[site][placed]
    rest &= rest - 1
    spec done = site + 1
  }

  prove every sites: Half {
    pattern >> sites != 0 or total == position_in(pattern, sites)
  } by {
    prove done <= sites by bits
    prove below(pattern, sites) == below(pattern, done) by bits
    empty_sites_add_nothing(pattern, done, sites)
  }

  total
}

spec fn below(pattern: u64, sites: Half) -> u64 { pattern & (site_bit(sites) - 1) }

// The position of a pattern's first sites.
pub spec fn position_in(pattern: u64, sites: Half) -> Int {
  if sites == 0 { return 0 }
  earlier = position_in(pattern, sites - 1)
  if not is_occupied(pattern, sites - 1) { return earlier }
  earlier + (choices[sites - 1].get(below(pattern, sites).count_ones()) else 0)
}
