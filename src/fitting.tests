import random
import ./engine { Engine }
import ./helpers/generators { small_layout }
import ./model_file
import ./plain
import ./ranking { Count }
import ./reference { Reference }
import ./stepper { Stepper, checked_step }

fn runs_in(lattice: Model, memory_bytes: Int, keep: Count?) -> Bool {
  var state = Engine(lattice, Limits { memory_bytes, keep }) catch _ { return false }
  expect state.step(stirs: false).kept == lattice.start.size
  true
}

fn named_size(lattice: Model, memory_bytes: Int, keep: Count?) -> Int? {
  _ = layout_for(lattice, Limits { memory_bytes, keep }) catch refused {
    return refused.enough_bytes
  }

  panic("the limit is refused")
}

fn expect_least_memory(lattice: Model, refused_bytes: Int, keep: Count?) -> Int {
  bytes = named_size(lattice, refused_bytes, keep) else panic("some size would do")
  expect bytes > refused_bytes
  expect runs_in(lattice, bytes, keep) and not runs_in(lattice, bytes - 1, keep)
  bytes
}

test "the size is exact for a start that needs several shards" {
  set_time_limit(120s)
  var rng = random.new(1)
  bonds = each("torus 8 1 1", "chain 1 1\nbond 31 32 -1 0", "chain 0 1")
  lone = model_file.parse("particles fermions\nstart {"10".repeat(32)}\n{bonds}")
  lattice =
    generators.with_random_start(lone, if bonds == "chain 0 1" { 20_000 } else { 1000 }, edit rng)
  expect expect_least_memory(lattice, 0, each(none, some(lattice.start.size))) > 512 * 1024
}

test "a size is found even if all higher ones are refused" {
  set_time_limit(120s)

  // Its 20,000 sums fit in a lone shard. Past 512K there are two smaller ones, and one gets them
  // all.
  var lattice = generators.crowded_pairs(9, 2), rng = random.new(1), start = Set<u64>()
  mobile = lattice.bonds.sum(bond => (u64(1) << bond.low) | (u64(1) << bond.high))
  var idle = List.filled_by(64, site => u64(1) << site).filter(bit => bit & mobile == 0)
  while start.size < 2000 {
    rng.shuffle(edit idle)
    pattern = lattice.start[0].arrangement | idle[..10].sum()
    if sharding.shard_of(pattern, 2) == 0 { start.add(pattern) }
  }

  lattice.start = start.keys().flat_map(pattern => plain.only(pattern))
  expect expect_least_memory(lattice, 64, 2000) < 512 * 1024
  for refused_bytes in [1 << 20, Int.max_value()] {
    expect not runs_in(lattice, refused_bytes, 2000)
    expect named_size(lattice, refused_bytes, 2000) is none
  }

  expect expect_least_memory(lattice, 512 * 1024 + 16, none) > 512 * 1024
}

const plenty = Limits { memory_bytes: 1 << 30 }

fn has_room(plan: Layout, lattice: Model) -> Bool {
  var trials = Trials(lattice)
  trials.has_room_in(plan)
}

test "a start is refused just if the reference would prune it, and otherwise fits" (seed: u32) {
  var rng = random.new(seed)
  lattice =
    generators.with_random_start(generators.random_model(edit rng), 1 + rng.below(30), edit rng)
  plan = small_layout(1 << rng.below(4), 40 + rng.below(40))
  var slow = Reference(lattice, plan)
  is_whole = slow.step(stirs: false).kept == lattice.start.size
  expect has_room(plan, lattice) == is_whole
  if not is_whole { return }

  var state = Stepper(lattice, plan, plenty)
  expect checked_step(edit state, lattice, stirs: false).kept == lattice.start.size
  for _ in 0..2 { _ = checked_step(edit state, lattice, stirs: false) }
}

test "a start that crowds one shard is refused, though the table has room" {
  var lattice = model_file.parse("particles bosons\nstart 1{"0".repeat(63)}")
  shard = each(0, 1)
  crowd = List
    .filled_by(64, site => u64(1) << site)
    .filter(pattern => sharding.shard_of(pattern, 2) == shard)
  plan = Layout { ..small_layout(2, 9), max_kept: 12 }
  lattice.start = crowd[..6].flat_map(pattern => plain.only(pattern))
  var state = Stepper(lattice, plan, plenty)
  expect has_room(plan, lattice) and state.step().kept == 6

  lattice.start.extend(plain.only(crowd[6]))
  expect not has_room(plan, lattice)
}
