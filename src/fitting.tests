import random
import ./engine { Engine }
import ./helpers/generators
import ./model_file
import ./plain
import ./ranking { Count }

fn runs_in(lattice: Model, memory_bytes: Int, keep: Count?) -> Bool {
  var state = Engine(lattice, Limits { memory_bytes, keep }) catch _ { return false }
  expect state.step(stirs: false).kept == lattice.start.size
  true
}

fn expect_least_memory(lattice: Model, refused_bytes: Int, keep: Count?) -> Int {
  bytes = least_memory(lattice, Limits { memory_bytes: refused_bytes, keep })
    else panic("some size would do")
  expect bytes > refused_bytes
  expect runs_in(lattice, bytes, keep) and not runs_in(lattice, bytes - 1, keep)
  bytes
}

test "the size is exact for a start that needs several shards" {
  set_time_limit(120s)
  var rng = random.new(1)
  bonds = each("torus 8 1 1", "chain 1 1\nbond 31 32 -1 0", "chain 0 1")
  lone = model_file.parse("particles fermions\nstart {"10".repeat(32)}\n{bonds}")
  lattice =
    generators.with_random_start(lone, if bonds == "chain 0 1" { 20_000 } else { 1000 }, edit rng)
  expect expect_least_memory(lattice, 0, each(none, some(lattice.start.size))) > 512 * 1024
}

test "a size is found even if all higher ones are refused" {
  set_time_limit(120s)

  // Its 20,000 sums fit in a lone shard. Past 512K there are two smaller ones, and one gets them
  // all.
  var lattice = generators.crowded_pairs(9, 2), rng = random.new(1), start = Set<u64>()
  mobile = lattice.bonds.sum(bond => (u64(1) << bond.low) | (u64(1) << bond.high))
  var idle = List.filled_by(64, site => u64(1) << site).filter(bit => bit & mobile == 0)
  while start.size < 2000 {
    rng.shuffle(edit idle)
    pattern = lattice.start[0].arrangement | idle[..10].sum()
    if sharding.shard_of(pattern, 2) == 0 { start.add(pattern) }
  }

  lattice.start = start.keys().flat_map(pattern => plain.only(pattern))
  expect expect_least_memory(lattice, 64, 2000) < 512 * 1024
  for refused_bytes in [1 << 20, Int.max_value()] {
    expect not runs_in(lattice, refused_bytes, 2000)
    expect least_memory(lattice, Limits { memory_bytes: refused_bytes, keep: 2000 }) is none
  }

  expect expect_least_memory(lattice, 512 * 1024 + 16, none) > 512 * 1024
}
