// The second table. It's summed a bucket at a time, in a core's cache. The sums of the roster's
// members are stored, and of the rest just enough to tell whether pruning has to see them again.
import parallel
import ./arrangement { Arrangement }
import ./chains
import ./crew
import ./hamiltonian { Hamiltonian }
import ./outsiders { Outsiders }
import ./patching { Patcher }
import ./ranking { Columns, Magnitude, Rank, Sharded, magnitude }
import ./roster { Bucket, Roster, lanes }
import ./router { Router }
import ./routes { Routes }
import ./sizes
import ./stage { Stage }
import ./variance { Moments, Variance }

// A shard was given more arrangements than its capacity.
pub data Overflow {}

// A bucket's leaders are only stored if they're no more than one in this many of its rows.
const max_leader_share = 16

// A cutoff seldom falls by more than this from one step to the next.
const watch_ratio = 0.95

// Bounds on the members' sums.
pub data Extremes { smallest_kept: Magnitude, largest_idle: Magnitude }

pub spec fn Extremes.are_true_of(self, sums: [F64], weights: [F64]) -> Bool {
  every id, sum in sums {
    is_kept = id < weights.size and weights[id] != 0.0
    if is_kept { magnitude(sum) >= @smallest_kept } else { magnitude(sum) <= @largest_idle }
  }
}

pub const unknown_extremes = Extremes { smallest_kept: 0, largest_idle: Int.max_value() }

pub data SumShard {
  sums: List<F64> = [],  // Indexed by a member's id.
  extremes: Extremes = unknown_extremes,
  outsiders: List<Outsiders> = [],  // For each bucket.
  reached: Int = 0,
  routes: List<Routes> = [],  // For as many of the first buckets as there's memory for.
}

pub fn SumShard.has_outsider_above(self, floor: Rank) -> Bool {
  @outsiders.any(bucket => ranking.might_survive(bucket.largest, floor))
}

pub fn SumShard.has_idle_above(self, floor: Rank) -> Bool {
  ranking.might_survive(@extremes.largest_idle, floor)
}

pub data MemberSums { members: read Roster, shards: [SumShard] }

pub MemberSums is Sharded {
  fn shard_count(self) -> Int { @shards.size }
  fn columns(self, index: Int) -> Columns {
    Columns { arrangements: @members.shards[index].arrangements, weights: @shards[index].sums }
  }
}

// What the sums are made from.
pub data Source {
  operator: Hamiltonian,
  members: Roster,
  norm: F64,                                   // The sum of the kept weights' squares.
  cutoff: Rank = ranking.lowest_nonzero_rank,  // What the kept weights last had to pass.
  shard_slots: Int,
}

// The state is the kept weights times this.
pub fn Source.scale(self) -> F64 { 1.0 / @norm.sqrt() }

// The next cutoff is unlikely to be below this.
fn Source.watch(self) -> Magnitude { magnitude(watch_ratio * ranking.threshold_weight(@cutoff)) }

pub fn Source.stage(self, shard: Int, nth: Int) -> Stage {
  Stage { operator: @operator, members: @members, bucket: @members.bucket_in(shard, nth) }
}

// One thread's space, which grows as it's needed.
pub type Workspace { router: Router, patcher: Patcher, values: List<F64>, row_sums: List<F64> }

pub fn Workspace.new(shard_slots: Int) -> Workspace {
  Workspace { router: Router(shard_slots), patcher: Patcher(shard_slots), values: [], row_sums: [] }
}

pub fn Workspace.route(edit self, from: Stage) -> Routes { @router.route(from) }

pub data SumTable { shards: List<SumShard>, spaces: List<Workspace> }

pub fn SumTable.new(shard_count: Int, shard_slots: Int) -> SumTable {
  claim result.shards.size == shard_count
  claim every shard in result.shards { shard.sums.size == 0 and shard.outsiders.size == 0 }

  SumTable {
    shards: List.filled(shard_count, SumShard {}),
    spaces: crew.new_pool(shard_count, Workspace(shard_slots)),
  }
}

// Calls `work` on every shard, on all cores. A shard's routes are lent apart from the rest of it,
// so that nothing else can change.
pub inline fn SumTable.map<T: Owned>(
  edit self,
  work: pure fn(Int, SumShard, edit List<Routes>, edit Workspace) -> T,
) -> List<T> {
  claim @has_sums_of(old @shards)

  var lent = List<List<Routes>>()
  for edit shard in @shards { lent.push(shard.routes.take()) }
  shards = @shards[..]
  answers = crew.map(
    edit lent,
    edit @spaces,
    (index, edit routes, edit space) => work(index, shards[index], edit routes, edit space),
    _ => false,
  ) else panic("nothing ends the loop early")

  for index, edit shard in @shards { shard.routes = lent[index].take() }
  answers
}

pub spec fn SumTable.has_sums_of(self, others: [SumShard]) -> Bool {
  @shards.size == others.size and every index, shard in @shards {
    other = others[index]
    identical(shard.sums, other.sums)
      and identical(shard.outsiders, other.outsiders)
      and shard.extremes == other.extremes
  }
}

pub spec fn has_true_extremes(members: Roster, shards: [SumShard]) -> Bool {
  shards.size == members.shards.size and every index, shard in shards {
    shard.extremes.are_true_of(shard.sums, members.shards[index].weights)
  }
}

// Fills `row_sums` with a bucket of -H times the state.
fn Workspace.add_up(edit self, from: Stage, routed: Routes, scale: F64) {
  claim if routed.suit(from, @router.shard_slots) { @has_totals(from, routed) }

  if @values.is_empty() { @values = List.filled(stage.max_size, 0.0) }
  @row_sums.grow_to(routed.homes.size, 0.0)
  @row_sums.truncate(routed.homes.size)
  from.fill(routed.flips, scale, edit @values)
  routed.add_up(@values, edit @row_sums)
  prove if routed.suit(from, @router.shard_slots) { @has_totals(from, routed) } by {
    routes.rows_add_up_to_totals(routed, from.aims(), @router.shard_slots, @values, @row_sums)
  }
}

// Each row has the total for its arrangement, or nothing if it has none.
spec fn Workspace.has_totals(self, from: Stage, routed: Routes) -> Bool {
  routed.are_totals(@row_sums, @values, from.aims())
}

// Stores the sums of a bucket's members. Returns how many of them were reached, and the outsiders.
fn Workspace.sum_bucket(
  edit self,
  from: Stage,
  routed: Routes,
  scale: F64,
  watch: Magnitude,
  edit member_sums: [F64],
) -> (Int, Outsiders) {
  claim if routed.suit(from, @router.shard_slots) {
    has_every_total(from, @values, member_sums, result.1)
  }

  @add_up(from, routed, scale)
  spec totals = @row_sums
  reached = take_members(edit @row_sums, routed.member_rows, edit member_sums)
  spec rest = @row_sums
  others = Outsiders(edit @row_sums, watch, routed.homes.size / max_leader_share)
  prove if routed.suit(from, @router.shard_slots) {
    has_every_total(from, @values, member_sums, others)
  } by {
    stage.own_members_come_first(from, from.members.buckets)
    prove routed.member_rows.all_distinct(row => row)
    aims = from.aims()
    prove every position, target in aims {
      target == 0 or any row in 0..totals.size { routed.is_row_of(row, aims, target) }
    }
  }

  (reached, others)
}

// Rule 3: each arrangement that's aimed at has the total of all its contributions, as a member's
// sum or as an outsider's.
spec fn has_every_total(from: Stage, values: [F64], member_sums: [F64], others: Outsiders) -> Bool {
  (aims, members) = (from.aims(), from.own_size(from.members.buckets))
  members <= min(member_sums.size, aims.size - lanes)
    and (every at in 0..members {
      identical(member_sums[at], chains.total(values, aims, aims[lanes + at], aims.size))
    })
    and every target in aims {
      target == 0
        or (any at in 0..members { aims[lanes + at] == target })
        or others.has(chains.total(values, aims, target, aims.size))
    }
}

// Returns a bucket's outsiders with all those of at least this magnitude listed. If the stored ones
// don't go that low, it sums the bucket again.
pub fn Workspace.outsiders_from(
  edit self,
  source: Source,
  from: Stage,
  routed: Routes,
  stored: Outsiders,
  least: Magnitude,
) -> Outsiders {
  claim result.listed_from <= least
  claim if stored.listed_from <= least { identical(result, stored) }

  if stored.listed_from <= least { return stored }

  @add_up(from, routed, source.scale())
  for row in routed.member_rows { @row_sums[row] = stage.nothing }
  Outsiders(edit @row_sums, least, @row_sums.size)
}

// Fills the table with (shift - H) times the state, and returns the state's energy, with its
// variance if it `measures`. It never drops a contribution to make room, and fails instead.
pub fn SumTable.spread(edit self, source: Source, route_bytes: Int, measures: Bool) -> Moments {
  require source.members.shards.size == @shards.size, source.members.is_grouped()
  claim if succeeds {
    @is_complete_for(source.members) and has_true_extremes(source.members, @shards)
  }

  claim if succeeds { (result.variance is not none) == measures }

  (scale, shard_bytes) = (source.scale(), route_bytes / @shards.size)
  overlaps = crew.map(
    edit @shards,
    edit @spaces,
    (index, edit shard, edit space) => shard.fill(source, index, shard_bytes, edit space),
    overlap => overlap is none,
  ) else fail Overflow {}

  // No proof can follow a shard through the crew, so this repeats the claim of `fill`.
  if not @is_complete_for(source.members) { panic("the crew fills every shard") }

  // So far, the sums are -H times the state. The shift comes last, since it depends on the energy.
  energy = -overlaps.map(overlap => overlap else panic("no shard overflowed")).sum()
  moments = Moments { energy, variance: if measures { @variance(source, energy) } else { none } }
  shift = source.operator.shift(energy)
  @shards.parallel_each((index, edit shard) => {
    weights = source.members.shards[index].weights[..shard.sums.size]
    shard.extremes = add_shift(edit shard.sums, weights, shift, scale)
  })

  moments
}

// The sums have to be -H times the state. An outsider has no weight, so its sum is its residual.
fn SumTable.variance(self, source: Source, energy: F64) -> Variance {
  by_shard = parallel.filled_by(@shards.size, index => {
    shard = @shards[index]
    weights = source.members.shards[index].weights[..shard.sums.size]
    variance.squared_residual(shard.sums, weights, source.scale(), energy)
      + shard.outsiders.sum(bucket => bucket.squares())
  })

  by_shard.sum()
}

// Every bucket of every shard has been summed.
pub fn SumTable.is_complete_for(self, members: Roster) -> Bool {
  claim result
    == (@shards.size == members.shards.size
      and every shard in @shards { shard.is_complete_for(members) })

  @shards.size == members.shards.size and @shards.all(shard => shard.is_complete_for(members))
}

fn SumShard.is_complete_for(self, members: Roster) -> Bool {
  members.shards.size > 0 and @outsiders.size == members.buckets_per_shard()
}

// Returns the shard's part of the state's overlap with the sums, or none if it overflows.
fn SumShard.fill(
  edit self,
  source: Source,
  index: Int,
  route_bytes: Int,
  edit space: Workspace,
) -> F64? {
  claim if result is not none { @is_complete_for(source.members) }
  claim routes.bytes_of(@routes) <= max(route_bytes, routes.bytes_of(old @routes))

  kept = source.members.shards[index]
  scale = source.scale()
  if @sums.size < kept.size() { @sums = List.filled(kept.size(), 0.0) }
  @sums.truncate(kept.size())
  (@reached, @outsiders) = (0, [])
  var spare_bytes = route_bytes - @route_bytes()
  for nth in 0..source.members.buckets_per_shard() {
    invariant @outsiders.size == nth and spare_bytes <= route_bytes - routes.bytes_of(@routes)
    invariant routes.bytes_of(@routes) <= max(route_bytes, routes.bytes_of(old @routes))

    from = source.stage(index, nth)
    is_new = nth >= @routes.size
    if is_new { @routes.push(space.route(from)) }
    routed = @routes[min(nth, @routes.size - 1)]
    if is_new { spare_bytes -= routed.bytes() }

    edit own = @sums[source.members.buckets[from.bucket].first..]
    (members_reached, others) = space.sum_bucket(from, routed, scale, source.watch(), edit own)
    @reached += members_reached + others.reached
    @outsiders.push(others)
    if is_new and spare_bytes < 0 { @routes.pop() }
    if @reached > sizes.capacity(source.shard_slots) { return none }
  }

  kept.by_slot.sum(id => (scale * kept.weights[id]) * @sums[id])
}

// Brings the stored routes up to date, after members have joined the buckets that were `before`.
pub fn SumTable.patch_routes(edit self, source: Source, before: [Bucket], route_bytes: Int) {
  shard_bytes = route_bytes / source.members.shards.size
  _ = @map((index, _, edit stored, edit space) => {
    patch_shard(source, index, before, shard_bytes, edit stored, edit space.patcher)
  })
}

// Drops the routes from the first that can't be patched, or that no longer fits.
fn patch_shard(
  source: Source,
  index: Int,
  before: [Bucket],
  route_bytes: Int,
  edit stored: List<Routes>,
  edit patcher: Patcher,
) {
  claim routes.bytes_of(stored) <= max(route_bytes, 0)

  var spare_bytes = route_bytes, patched = 0
  while patched < stored.size {
    invariant spare_bytes == route_bytes - routes.bytes_of(stored[..patched])

    if not patcher.patch(edit stored[patched], source.stage(index, patched), before) { break }
    if stored[patched].bytes() > spare_bytes { break }
    spare_bytes -= stored[patched].bytes()
    patched += 1
  }

  stored.truncate(patched)
}

pub fn SumShard.route_bytes(self) -> Int {
  claim result == routes.bytes_of(@routes)

  @routes.sum(routed => routed.bytes())
}

spec fn are_taken(before: [F64], rows: [u16], after: [F64], taken: [F64]) -> Bool {
  after.size == before.size
    and rows.size <= taken.size
    and (every row, sum in before {
      identical(after[row], sum) or any moved in rows { moved == row }
    })
    and every at, row in rows {
      row < before.size and (identical(taken[at], before[row]) or any i in 0..at { rows[i] == row })
    }
}

// Moves the members' sums out of their rows, and returns how many were reached.
fn take_members(edit row_sums: [F64], member_rows: [u16], edit member_sums: [F64]) -> Int {
  claim are_taken(old row_sums, member_rows, row_sums, member_sums)

  var reached = 0
  for at, row in member_rows {
    sum = replace(edit row_sums[row], stage.nothing)
    member_sums[at] = sum
    reached += Int(stage.is_something(sum))
  }

  reached
}

simd fn add_shift(edit sums: [F64], weights: [F64], shift: F64, scale: F64) -> Extremes {
  require sums.size == weights.size
  claim result.are_true_of(sums, weights)

  var smallest_kept: Magnitude = Int.max_value(), largest_idle: Magnitude = 0
  for at in 0..sums.size {
    sum = sums[at] + shift * (scale * weights[at])
    sums[at] = sum
    is_kept = weights[at] != 0.0
    smallest_kept = min(smallest_kept, if is_kept { magnitude(sum) } else { Int.max_value() })
    largest_idle = max(largest_idle, if is_kept { 0 } else { magnitude(sum) })
  }

  Extremes { smallest_kept, largest_idle }
}

// Says whether `spread` would overflow a shard. The roster needn't be grouped.
pub fn shard_overflows(operator: Hamiltonian, members: Roster, index: Int, capacity: Int) -> Bool {
  count = count_in_shard(operator, index, members.shards.size, capacity, (shard, visit) => {
    from = members.shards[shard]
    for id in from.by_slot { visit(from.arrangements[id]) }
  })

  count > capacity
}

// How many sums `spread` would make in one shard, from a state whose arrangements `each_kept`
// visits a shard at a time. It stops counting once there are more than `most`.
pub inline fn count_in_shard(
  operator: Hamiltonian,
  shard: Int,
  shard_count: Int,
  most: Int,
  each_kept: fn(Int, fn(Arrangement)),
) -> Int {
  var reached = Set<Arrangement>()
  each_kept(shard, pattern => { reached.add(pattern) })
  for hopping in operator.hoppings {
    if reached.size > most { break }
    each_kept((shard ^ hopping.code) & (shard_count - 1), pattern => {
      if hopping.hop.is_open(pattern) { reached.add(hopping.hop.apply(pattern)) }
    })
  }

  reached.size
}
