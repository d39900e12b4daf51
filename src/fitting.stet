// Step 0 reports on the whole start, so the tables have to hold all of it and all of its sums. This
// says whether they can, and if not, in how much memory they could.
import parallel
import ./arrangement { Arrangement }
import ./hamiltonian { Hamiltonian, Hopping }
import ./layout { Layout }
import ./limits { Limits }
import ./model { Model }
import ./reach { Reach }
import ./sharding { ShardCount }

pub fn holds_start(plan: Layout, lattice: Model) -> Bool {
  lattice.start.size <= plan.max_kept
    and fullest_shard(lattice, plan.shard_count) <= plan.shard_capacity()
}

// The most sums that step 0 makes in one shard. It stops counting once no shard could hold them.
fn fullest_shard(lattice: Model, shard_count: ShardCount) -> Int {
  hoppings = Hamiltonian(lattice).hoppings
  by_shard = lattice.start
    .map(entry => entry.arrangement)
    .group_by(pattern => sharding.shard_of(pattern, shard_count))
  var reached = Set.of(by_shard.keys())
  for shard, _ in by_shard {
    for hopping in hoppings { reached.add((shard ^ hopping.code) & (shard_count - 1)) }
  }

  shards = reached.keys()
  counts =
    parallel.filled_by(shards.size, at => count_sums(by_shard, hoppings, shards[at], shard_count))
  counts.max() else panic("a start has an arrangement")
}

fn count_sums(
  by_shard: Map<Int, List<Arrangement>>,
  hoppings: [Hopping],
  shard: Int,
  shard_count: ShardCount,
) -> Int {
  var sums = Set<Arrangement>()
  if by_shard.get(shard) is some(own) { sums.extend(own) }
  for hopping in hoppings {
    if sums.size > layout.max_shard_capacity { break }
    sources = by_shard.get((shard ^ hopping.code) & (shard_count - 1)) else continue
    for source in sources {
      if hopping.hop.is_open(source) { sums.add(hopping.hop.apply(source)) }
    }
  }

  sums.size
}

// Whether a run with these limits can begin.
pub spec fn fits(lattice: Model, limits: Limits) -> Bool {
  plan = layout.for_model(lattice, Reach(lattice), limits) catch _ { return false }
  not (limits.first_rung is some(first) and lattice.start.size > first)
    and holds_start(plan, lattice)
}

// Finds how far a limit that was refused has to be raised. Returns none if no higher one would do.
pub fn least_memory(lattice: Model, refused: Limits) -> Int? {
  proved require not fits(lattice, refused)

  // Rule 11: a size that's named is enough, and one byte less isn't.
  claim if result is some(bytes) {
    fits(lattice, refused.with_memory(bytes)) and not fits(lattice, refused.with_memory(bytes - 1))
  }

  if refused.first_rung is some(first) and lattice.start.size > first { return none }
  if refused.keep is some(most) and lattice.start.size > most { return none }

  // More memory can make things worse, when it splits the shards unevenly. That only happens just
  // past a power of two, so this tries each of those before it bisects.
  var trials = Trials { lattice, reachable: Reach(lattice) }
  var too_few = refused.memory_bytes, enough = next_power_of_two(too_few)
  while not trials.fits_in(refused.with_memory(enough)) {
    invariant identical(trials.lattice, lattice)
    invariant too_few <= enough and not fits(lattice, refused.with_memory(too_few))

    if enough == Int.max_value() { return none }
    (too_few, enough) = (enough, next_power_of_two(enough))
  }

  while enough - too_few > 1 {
    invariant identical(trials.lattice, lattice)
    invariant too_few < enough
      and not fits(lattice, refused.with_memory(too_few))
      and fits(lattice, refused.with_memory(enough))

    middle = too_few + (enough - too_few) / 2
    if trials.fits_in(refused.with_memory(middle)) { enough = middle } else { too_few = middle }
  }

  enough
}

// The highest limit stands in for the power that an Int can't hold.
fn next_power_of_two(bytes: Int) -> Int {
  require bytes >= 0

  if bytes >= 1 << 62 { Int.max_value() } else { 1 << u64(bytes).bit_width() }
}

// Counting a large start's sums is slow, so it's done just once for each number of shards.
type Trials { lattice: read Model, reachable: Reach, fullest: Map<ShardCount, Int> = Map() }
  claim identical(@reachable, Reach(@lattice))
  claim every shard_count, sums in @fullest { sums == fullest_shard(@lattice, shard_count) }

fn Trials.fits_in(edit self, limits: Limits) -> Bool {
  claim result == fits(@lattice, Limits { ..limits, first_rung: none })

  plan = layout.for_model(@lattice, @reachable, limits) catch _ { return false }
  if @lattice.start.size > plan.max_kept { return false }
  if not @fullest.has(plan.shard_count) {
    @fullest[plan.shard_count] = fullest_shard(@lattice, plan.shard_count)
  }

  @fullest[plan.shard_count] <= plan.shard_capacity()
}
