// Lemmas about patterns' positions.
part of patterns

proof fn pascals_rule(n: Half, k: Half) {
  claim choices[n][k]
    == if k == 0 { 1 } else if n == 0 { 0 } else { choices[n - 1][k] + choices[n - 1][k - 1] }
}

proof fn too_many_never_fit(sites: Half, particles: Half) {
  require particles > sites
  claim choices[sites][particles] == 0
  claim every pattern: u64 { not fits(pattern, sites, particles) } by bits
}

proof fn empty_sites_add_nothing(pattern: u64, from: Half, to: Half) {
  require from <= to, below(pattern, to) == below(pattern, from)
  claim position_in(pattern, to) == position_in(pattern, from)

  if from < to {
    prove not is_occupied(pattern, to - 1)
      and below(pattern, to - 1) == below(pattern, from) by bits
    empty_sites_add_nothing(pattern, from, to - 1)
  }
}

proof fn the_next_particle(pattern: u64, done: Half, site: Int) {
  spec rest = pattern ^ below(pattern, done)

  require rest != 0, site == rest.trailing_zeros(), site < max_half

  claim is_occupied(pattern, site)
    and rest & (rest - 1) == pattern ^ below(pattern, site + 1) by bits
  claim below(pattern, site + 1).count_ones() == below(pattern, done).count_ones() + 1
  claim position_in(pattern, site) == position_in(pattern, done)

  prove done <= site and below(pattern, site) == below(pattern, done) by bits
  prove below(pattern, site + 1) == below(pattern, done) ^ site_bit(site) by bits
  prove not is_occupied(below(pattern, done), site) by bits
  empty_sites_add_nothing(pattern, done, site)
}

proof fn later_sites_add_nothing(a: u64, b: u64, sites: Half) {
  require below(a, sites) == below(b, sites)
  claim position_in(a, sites) == position_in(b, sites)

  if sites > 0 {
    prove is_occupied(a, sites - 1) == is_occupied(b, sites - 1) by bits
    later_sites_add_nothing(a, b, sites - 1)
  }
}

// Compares a pattern that has no particle on the last site with the one that does.
proof fn filling_the_last_site(pattern: u64, sites: Half, particles: Half) {
  require sites > 0

  spec filled = pattern ^ site_bit(sites - 1)
  claim fits(pattern, sites - 1, particles)
    == (fits(pattern, sites, particles) and not is_occupied(pattern, sites - 1))
  claim fits(pattern, sites - 1, particles - 1)
    == (fits(filled, sites, particles) and is_occupied(filled, sites - 1))
  claim if fits(pattern, sites - 1, particles - 1) {
    position_in(filled, sites) == choices[sites - 1][particles] + position_in(pattern, sites - 1)
  }

  prove (pattern >> (sites - 1) == 0)
    == (pattern >> sites == 0 and not is_occupied(pattern, sites - 1)) by bits
  prove (pattern >> (sites - 1) == 0)
    == (filled >> sites == 0 and is_occupied(filled, sites - 1)) by bits
  prove filled >> sites != 0 or below(filled, sites) == filled by bits
  later_sites_add_nothing(pattern, filled, sites - 1)
}

proof fn one_more_site(without: [u64], rest: [u64], list: [u64], sites: Half, particles: Half) {
  require sites > 0, without.size == choices[sites - 1][particles]
  require are_all(without, sites - 1, particles), are_all(rest, sites - 1, particles - 1)
  require list == without + rest.map(pattern => pattern ^ site_bit(sites - 1))
  claim are_all(list, sites, particles)

  prove every at, pattern in list {
    fits(pattern, sites, particles) and position_in(pattern, sites) == at
  } by {
    filling_the_last_site(
      if at < without.size { pattern } else { rest[at - without.size] },
      sites,
      particles,
    )
  }

  prove every pattern: u64 {
    not fits(pattern, sites, particles) or list.get(position_in(pattern, sites)) == some(pattern)
  } by {
    emptied = pattern ^ site_bit(sites - 1)
    prove emptied ^ site_bit(sites - 1) == pattern by bits
    filling_the_last_site(pattern, sites, particles)
    filling_the_last_site(emptied, sites, particles)
  }
}
