test "a particle hops to an empty site, from either end" {
  hop = Hop(0, 2, :bosons)
  expect hop.is_open(0b011) and hop.apply(0b011) == 0b110
  expect hop.is_open(0b100) and hop.apply(0b100) == 0b001
  expect not hop.is_open(0b101) and not hop.is_open(0b010)
}

test "a hop can span the whole word" {
  hop = Hop(0, 63, :fermions)
  expect hop.apply(0b11) == 0x8000_0000_0000_0002
  expect hop.flips_sign(0b11) and not hop.flips_sign(0b111)
}

test "only a fermion that passes an odd number of others flips the sign" (
  from: Arrangement,
  a: Site,
  b: Site,
) {
  if a == b { return }
  (low, high) = (min(a, b), max(a, b))
  var passed = 0
  for site in low + 1..high { passed += Int((from >> site) & 1) }
  expect Hop(low, high, :fermions).flips_sign(from) == (passed % 2 == 1)
  expect not Hop(low, high, :bosons).flips_sign(from)
}
