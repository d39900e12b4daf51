// Step 0 reports on the whole start, so the tables have to hold all of it and all of its sums. This
// decides whether they can, and if not, in how much memory they could.
import parallel
import ./hamiltonian { Hamiltonian }
import ./layout { Layout }
import ./limits { Limits }
import ./model { Model }
import ./reach { Reach }
import ./refusal { Cause, Refusal }
import ./sharding { ShardCount }
import ./sums

// Whether a run with these limits can begin.
pub spec fn fits(lattice: Model, limits: Limits) -> Bool {
  plan = layout.for_model(lattice, Reach(lattice), limits) else return false
  not (limits.first_rung is some(first) and lattice.start.size > first)
    and holds_start(plan, lattice)
}

pub spec fn holds_start(plan: Layout, lattice: Model) -> Bool {
  lattice.start.size <= plan.max_kept
    and fullest_shard(lattice, plan.shard_count) <= plan.shard_capacity()
}

// Rule 11: this size is enough, and one byte less isn't.
pub spec fn is_just_enough(lattice: Model, limits: Limits, bytes: Int) -> Bool {
  fits(lattice, Limits { ..limits, memory_bytes: bytes })
    and not fits(lattice, Limits { ..limits, memory_bytes: bytes - 1 })
}

// Returns the layout that a run begins in, or fails with a Refusal.
pub fn layout_for(lattice: Model, limits: Limits) -> Layout {
  claim succeeds == fits(lattice, limits)
  claim if succeeds { result.is_within(limits) and holds_start(result, lattice) }
  claim if fails Refusal { enough_bytes: some(bytes), .. } {
    is_just_enough(lattice, limits, bytes)
  }

  var trials = Trials(lattice)
  trials.decide(limits) catch cause {
    enough_bytes = if cause is :too_many_to_keep { none } else { trials.least_memory(limits) }
    fail Refusal { cause, enough_bytes, start_line: lattice.last_start_line }
  }
}

// Tries one model in several limits. Counting a large start's sums is slow, so it's done just once
// for each number of shards.
type Trials { lattice: read Model, reachable: Reach, fullest: Map<ShardCount, Int> = Map() }
  claim identical(@reachable, Reach(@lattice))
  claim every shard_count, count in @fullest { count == fullest_shard(@lattice, shard_count) }

fn Trials.new(lattice: Model) -> Trials { Trials { lattice, reachable: Reach(lattice) } }

fn Trials.decide(edit self, limits: Limits) -> Layout {
  claim succeeds == fits(@lattice, limits)
  claim if succeeds { result.is_within(limits) and holds_start(result, @lattice) }

  if not limits.allow_keeping(@lattice.start.size) { fail Cause.too_many_to_keep }
  plan = layout.for_model(@lattice, @reachable, limits) else fail Cause.no_room_for_tables
  if not @has_room_in(plan) { fail Cause.no_room_for_start }
  plan
}

fn Trials.has_room_in(edit self, plan: Layout) -> Bool {
  claim result == holds_start(plan, @lattice)

  if @lattice.start.size > plan.max_kept { return false }
  if not @fullest.has(plan.shard_count) {
    @fullest[plan.shard_count] = fullest_shard(@lattice, plan.shard_count)
  }

  @fullest[plan.shard_count] <= plan.shard_capacity()
}

fn Trials.accepts(edit self, limits: Limits) -> Bool {
  _ = @decide(limits) catch _ { return false }
  true
}

// Finds how far a limit that was refused has to be raised. Returns none if no higher one would do.
fn Trials.least_memory(edit self, refused: Limits) -> Int? {
  proved require not fits(@lattice, refused)
  claim if result is some(bytes) { is_just_enough(@lattice, refused, bytes) }

  // More memory can make things worse, when it splits the shards unevenly. That only happens just
  // past a power of two, so this tries each of those before it bisects.
  var too_few = refused.memory_bytes, enough = next_power_of_two(too_few)
  while not @accepts(refused.with_memory(enough)) {
    invariant too_few <= enough and not fits(@lattice, refused.with_memory(too_few))

    if enough == Int.max_value() { return none }
    (too_few, enough) = (enough, next_power_of_two(enough))
  }

  while enough - too_few > 1 {
    invariant too_few < enough
      and not fits(@lattice, refused.with_memory(too_few))
      and fits(@lattice, refused.with_memory(enough))

    middle = too_few + (enough - too_few) / 2
    if @accepts(refused.with_memory(middle)) { enough = middle } else { too_few = middle }
  }

  enough
}

// The highest limit stands in for the power that an Int can't hold.
fn next_power_of_two(bytes: Int) -> Int {
  require bytes >= 0

  if bytes >= 1 << 62 { Int.max_value() } else { 1 << u64(bytes).bit_width() }
}

// The most sums that step 0 makes in one shard. It stops counting once no shard could hold them.
fn fullest_shard(lattice: Model, shard_count: ShardCount) -> Int {
  operator = Hamiltonian(lattice)
  by_shard = lattice.start
    .map(entry => entry.arrangement)
    .group_by(pattern => sharding.shard_of(pattern, shard_count))
  var reached = Set.of(by_shard.keys())
  for shard, _ in by_shard {
    for hopping in operator.hoppings { reached.add((shard ^ hopping.code) & (shard_count - 1)) }
  }

  (shards, most) = (reached.keys(), layout.max_shard_capacity)
  counts = parallel.filled_by(shards.size, at => {
    sums.count_in_shard(operator, shards[at], shard_count, most, (shard, visit) => {
      patterns = by_shard.get(shard) else return
      for pattern in patterns { visit(pattern) }
    })
  })

  counts.max() else panic("a start has an arrangement")
}
