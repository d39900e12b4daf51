// The first table. Its members are the kept arrangements, and idle ones that were kept earlier. A
// member keeps its id from step to step, until the roster is regrouped.
import parallel
import ./arrangement { Arrangement }
import ./ranking { Entry, Rank }
import ./scanning { each_index_where }
import ./seating { Arrival, Id, Seat }
import ./sizes
import ./sharding { ShardCount }
import ./stirring

// Members are read this many at a time, so lists of them end in as many zeros.
pub const lanes = 8

// The slot of a member that isn't kept.
pub const no_slot: u16 = 0xffff

// Which arrangements belong in a shard.
pub data Scope { particles: Int, shard: Int, shard_count: Int }

pub fn Scope.has(self, pattern: Arrangement) -> Bool {
  pattern.count_ones() == @particles and sharding.shard_of(pattern, @shard_count) == @shard
}

// The first three lists are indexed by id. A member that isn't kept has a weight of 0, and a spare
// id also has the empty arrangement.
pub type Shard {
  pub readonly scope: Scope,
  pub readonly arrangements: List<Arrangement>,
  pub readonly weights: List<F64>,
  pub readonly slots: List<u16>,
  pub readonly by_slot: List<Id> = [],  // The kept members.
  by_arrival: List<Id> = [],  // The same, in the order of the slots that they were pruned from.

  // Keeping the same members again would leave them in the same slots.
  pub readonly is_settled: Bool = false,
}
  claim @arrangements.size == @weights.size == @slots.size + lanes
  claim every id in @slots.size..@arrangements.size { @arrangements[id] == 0 }
  claim every member in @arrangements { member == 0 or @scope.has(member) }
  claim every id, weight in @weights { weight == 0.0 or @arrangements[id] != 0 }
  claim has_no_repeats(@arrangements)

// Empty arrangements don't count.
pub spec fn has_no_repeats(patterns: [Arrangement]) -> Bool {
  every j in 0..patterns.size {
    every i in 0..j { patterns[i] == 0 or patterns[i] != patterns[j] }
  }
}

fn Shard.new(scope: Scope, spare_ids: Size) -> Shard {
  Shard {
    scope,
    arrangements: List.filled(spare_ids + lanes, Arrangement(0)),
    weights: List.filled(spare_ids + lanes, 0.0),
    slots: List.filled(spare_ids, no_slot),
  }
}

// The members of a shard that share some more bits of its hash. They're next to each other, with
// spare ids after them up to `room`.
pub data Bucket { first: Id, size: u16, room: u16 } where size <= room

pub data Roster {
  shards: List<Shard>,
  buckets: List<Bucket>,  // Indexed by the hash. It's empty while the roster awaits `regroup`.
}

// Each shard has its own share of the arrangements with this many particles.
pub spec fn Roster.is_for(self, particles: Int) -> Bool {
  every index, shard in @shards {
    shard.scope.particles == particles
      and shard.scope.shard == index
      and shard.scope.shard_count == @shards.size
  }
}

// Rules 1 and 2: every member has this many particles, and has no other id in any shard.
pub spec fn Roster.has_each_once(self, particles: Int) -> Bool {
  every index, shard in @shards {
    every id, member in shard.arrangements {
      member == 0
        or (member.count_ones() == particles and every other_index, other in @shards {
          every other_id, rival in other.arrangements {
            rival != member or (other_index == index and other_id == id)
          }
        })
    }
  }
}

pub proof fn scopes_keep_members_apart(members: Roster, particles: Int) {
  require members.is_for(particles)
  claim members.has_each_once(particles)
}

pub proof fn moving_members_changes_no_rule(before: Roster, after: Roster, cutoff: Rank) {
  require after.keeps_the_same_as(before), before.keeps_only_above(cutoff)
  claim after.keeps_only_above(cutoff) and after.has_scopes_of(before)
}

pub spec fn Roster.member_of(self, bucket: Int, at: Int) -> Arrangement {
  shard = @shards.get(bucket & (@shards.size - 1)) else return 0
  shard.arrangements.get((@buckets.get(bucket)?.first else 0) + at) else 0
}

// That regrouping and admitting bring this about is only tested.
pub spec fn Roster.are_in_their_buckets(self) -> Bool {
  every index, bucket in @buckets {
    every at in 0..bucket.size {
      sharding.shard_of(@member_of(index, at), @buckets.size) == index
    }
  }
}

pub spec fn Roster.has_scopes_of(self, other: Roster) -> Bool {
  @shards.size == other.shards.size
    and every index, shard in @shards { shard.scope == other.shards[index].scope }
}

pub spec fn Roster.keeps_the_same_as(self, other: Roster) -> Bool {
  @has_scopes_of(other)
    and every index, shard in @shards { shard.keeps_the_same_as(other.shards[index]) }
}

pub spec fn Roster.keeps(self, entry: Entry) -> Bool {
  shard = @shards.get(sharding.shard_of(entry.arrangement, @shards.size)) else return false
  shard.keeps(entry)
}

pub spec fn Shard.keeps(self, entry: Entry) -> Bool {
  any id, weight in @weights {
    @arrangements[id] == entry.arrangement and identical(weight, entry.weight)
  }
}

pub spec fn Roster.keeps_only_above(self, cutoff: Rank) -> Bool {
  every shard in @shards {
    every id, weight in shard.weights {
      weight == 0.0
        or ranking.survives(Entry { arrangement: shard.arrangements[id], weight }, cutoff)
    }
  }
}

pub fn Roster.new(particles: Int, shard_count: ShardCount) -> Roster {
  claim result.is_for(particles) and result.shards.size == shard_count and result.buckets.size == 0
  claim every shard in result.shards { shard.size() == 0 }

  shards = List.filled_by(shard_count, shard => Shard(Scope { particles, shard, shard_count }, 0))
  Roster { shards, buckets: [] }
}

pub fn Shard.size(self) -> Int { @slots.size }
pub fn Roster.size(self) -> Int { @shards.sum(shard => shard.size()) }
pub fn Roster.kept_count(self) -> Int { @shards.sum(shard => shard.by_slot.size) }
pub fn Roster.is_grouped(self) -> Bool { not @buckets.is_empty() }
pub fn Roster.buckets_per_shard(self) -> Int { @buckets.size / @shards.size }
pub fn Roster.bucket_in(self, shard: Int, nth: Int) -> Int { nth * @shards.size + shard }

pub fn Roster.has_recruits(self) -> Bool { @size() > @buckets.sum(bucket => Int(bucket.room)) }

pub inline fn Roster.shard_with(self, bucket: Int) -> read Shard {
  @shards[bucket & (@shards.size - 1)]
}

// Gives ids to arrangements that aren't members, but doesn't put them in buckets. This is the only
// way in. Recruits come from a parallel loop that no proof can follow, so they're checked here.
pub fn Shard.enroll(edit self, recruits: [Arrangement]) {
  claim @scope == old @scope and @size() == old @size() + recruits.size
  claim every at, recruit in recruits { @arrangements[old @size() + at] == recruit }

  if not @can_enroll(recruits) { panic("recruits are new, and belong in their shard") }

  size = @size() + recruits.size
  @arrangements.truncate(@size())
  @arrangements.reserve_exact(recruits.size + lanes)
  @arrangements.extend(recruits)
  @arrangements.grow_by(lanes, 0)
  @weights.reserve_exact(recruits.size)
  @weights.grow_to(size + lanes, 0.0)
  @slots.reserve_exact(recruits.size)
  @slots.grow_to(size, no_slot)
}

fn Shard.can_enroll(self, recruits: [Arrangement]) -> Bool {
  claim if result {
    recruits.all_distinct(recruit => recruit)
      and every recruit in recruits { @scope.has(recruit) and not @arrangements.has(recruit) }
  }

  if recruits.is_empty() { return true }
  newcomers = Set.of(recruits)
  newcomers.size == recruits.size
    and recruits.all(recruit => @scope.has(recruit))
    and not @arrangements.any(member => newcomers.has(member))
}

// Each member whose sum passes the cutoff has that as its weight, and the others have 0.
pub spec fn Shard.has_kept(self, sums: [F64], cutoff: Rank) -> Bool {
  sums.size == @slots.size and every id, weight in sums {
    entry = Entry { arrangement: @arrangements[id], weight }
    if entry.arrangement != 0 and ranking.survives(entry, cutoff) {
      identical(@weights[id], weight)
    } else {
      @weights[id] == 0.0
    }
  }
}

// Keeps the members whose sums pass the cutoff, and returns the sum of their squared weights. The
// candidates are seats in the table that's being pruned, and include all of those.
pub simd fn Shard.keep(edit self, candidates: [Seat], sums: [F64], cutoff: Rank) -> F64 {
  require sums.size == @size()
  claim @scope == old @scope and @arrangements == old @arrangements and @has_kept(sums, cutoff)

  survivors = copy_survivors(@arrangements[..@size()], sums, cutoff, edit @weights[..@size()])
  @slots.fill(no_slot)
  var arrivals = List.filled(candidates.size, Arrival { id: 0, home: 0, turn: 0 }), count = 0
  var norm = 0.0
  for Seat { id, slot } in candidates {
    weight = @weights[id]
    norm += weight * weight
    arrivals[count] = Arrival { id, home: 0, turn: slot }
    count += Int(weight != 0.0)
  }

  if count != survivors { panic("every survivor is a candidate") }
  arrivals.truncate(count)
  slot_count = sizes.slots_for(count)
  for edit arrival in arrivals {
    arrival.home = u16(seating.home_slot(slot_count, @arrangements[arrival.id]))
  }

  seats = seating.seat(arrivals, slot_count)
  for seat in seats { @slots[seat.id] = seat.slot }
  @by_slot = seats.map(seat => seat.id)
  @by_arrival = arrivals.map(arrival => arrival.id)
  @is_settled = false
  norm
}

// Gives every other member a weight of 0, and returns how many survived.
inline fn copy_survivors(
  members: [Arrangement],
  sums: [F64],
  cutoff: Rank,
  edit weights: [F64],
) -> Int {
  require members.size == weights.size == sums.size

  var count = 0
  for id, arrangement in members {
    survives =
      (arrangement != 0) & ranking.survives(Entry { arrangement, weight: sums[id] }, cutoff)
    weights[id] = if survives { sums[id] } else { 0.0 }
    count += Int(weights[id] != 0.0)
  }

  count
}

// The same as `keep`, for candidates from the second table.
pub fn Shard.keep_sums(edit self, candidates: [Seat], sums: [F64], cutoff: Rank) -> F64 {
  claim @scope == old @scope and @has_kept(sums, cutoff)

  before = @by_slot.take()
  norm = @keep(candidates, sums, cutoff)
  @is_settled = @by_slot == before
  norm
}

// A shortcut for `keep_sums`, if the survivors are just those that were kept.
pub simd fn Shard.keep_again(edit self, sums: [F64]) -> F64 {
  require @is_settled, sums.size == @size()
  claim @scope == old @scope and @arrangements == old @arrangements
  claim every id, sum in sums {
    identical(@weights[id], if (old @weights)[id] == 0.0 { 0.0 } else { sum })
  }

  edit weights = @weights[..sums.size]
  for id, sum in sums {
    weights[id] = if weights[id] == 0.0 { 0.0 } else { sum }
  }

  @by_arrival.sum(id => sums[id] * sums[id])
}

// It has the same members, and each weight has been multiplied just once, by its own factor.
pub spec fn Roster.is_stirred_from(self, other: Roster) -> Bool {
  @has_scopes_of(other)
    and every index, shard in @shards { shard.is_stirred_from(other.shards[index]) }
}

spec fn Shard.is_stirred_from(self, other: Shard) -> Bool {
  @scope == other.scope and @arrangements == other.arrangements and every id, weight in @weights {
    identical(weight, stirring.stirred(other.weights[id], @arrangements[id]))
  }
}

// Multiplies each weight by its factor, and returns the sum of their squares.
pub fn Roster.stir(edit self) -> F64 {
  claim @is_stirred_from(old self)

  edit shards = @shards[..]
  var norms = List.filled(shards.size, 0.0)
  parallel.each_index(shards.size, index => { norms[index] = shards[index].stir() })
  norms.sum()
}

fn Shard.stir(edit self) -> F64 {
  claim @is_stirred_from(old self)

  for id, edit weight in @weights { weight = stirring.stirred(weight, @arrangements[id]) }

  @by_slot.sum(id => @weights[id] * @weights[id])
}

// The kept members, on their way into an empty table.
pub simd fn Shard.arrivals(self, slot_count: Int) -> List<Arrival> {
  @by_slot.map(id => {
    Arrival { id, home: u16(seating.home_slot(slot_count, @arrangements[id])), turn: @slots[id] }
  })
}

// Sorts the kept members into buckets, and drops the rest.
pub inline fn Roster.regroup(edit self, per_shard: Int, room_for: pure fn(Int) -> Int) {
  require per_shard.is_power_of_two()
  claim @keeps_the_same_as(old self)

  shard_count = @shards.size
  edit shards = @shards[..]
  var by_shard = List.filled(shard_count, List<Bucket>())
  parallel.each_index(shard_count, index => {
    edit shard = shards[index]
    ids = shard.kept_ids()
    groups = ids.map(id => nth_bucket(shard.arrangements[id], shard_count, per_shard))
    var counts = List.filled(per_shard, 0), size = 0
    for nth in groups { counts[nth] += 1 }
    for count in counts {
      by_shard[index].push(Bucket { first: Id(size), size: 0, room: u16(room_for(count)) })
      size += room_for(count)
    }

    shard = shard.sorted_into(ids, groups, edit by_shard[index], size)
  })

  @set_buckets(by_shard)
}

inline fn nth_bucket(member: Arrangement, shard_count: Int, per_shard: Int) -> Int {
  (sharding.code_of(member) >> shard_count.trailing_zeros()) & (per_shard - 1)
}

fn Roster.set_buckets(edit self, by_shard: [List<Bucket>]) {
  count = by_shard.size
  @buckets = List.filled_by(count * by_shard[0].size, at => by_shard[at % count][at / count])
}

// In rising order.
fn Shard.kept_ids(self) -> List<Id> {
  claim @are_kept_ids(result)

  var ids = List<Id>()
  ids.reserve_exact(@by_slot.size)
  each_index_where(@weights, weight => weight != 0.0, id => { ids.push(Id(id)) })

  ids
}

spec fn Shard.are_kept_ids(self, ids: [Id]) -> Bool {
  ids.all_distinct(id => id)
    and (every id in ids { id < @weights.size and @weights[id] != 0.0 })
    and every id, weight in @weights {
      weight == 0.0 or any listed in ids { listed == id }
    }
}

// If `other` keeps a member at `old_id`, this has the same arrangement and weight at `id`.
spec fn Shard.has_at(self, other: Shard, old_id: Int, id: Int) -> Bool {
  0 <= old_id < other.weights.size
    and if other.weights[old_id] != 0.0 {
      0 <= id < @weights.size
        and @arrangements[id] == other.arrangements[old_id]
        and identical(@weights[id], other.weights[old_id])
    }
}

pub spec fn Shard.keeps_the_same_as(self, other: Shard) -> Bool {
  @scope == other.scope and @keeps_all_of(other) and other.keeps_all_of(self)
}

spec fn Shard.keeps_all_of(self, other: Shard) -> Bool {
  every old_id in 0..other.weights.size {
    any id in 0..@weights.size { @has_at(other, old_id, id) }
  }
}

// `groups` has the bucket of each member in `ids`.
fn Shard.sorted_into(self, ids: [Id], groups: [Int], edit buckets: [Bucket], size: Int) -> Shard {
  proved require @are_kept_ids(ids)
  claim result.keeps_the_same_as(self)

  var sorted = Shard(@scope, size), new_ids = List.filled(@size(), Id(0))
  for at, id in ids {
    invariant every i in 0..at { sorted.has_at(self, ids[i], new_ids[ids[i]]) }
    invariant every i in at..ids.size { not sorted.arrangements.has(@arrangements[ids[i]]) }

    new_ids[id] = buckets[groups[at]].next_id()
    sorted.put(new_ids[id], @member(id))
  }

  sorted.by_slot = @by_slot.map(id => new_ids[id])
  sorted.by_arrival = @by_arrival.map(id => new_ids[id])
  sorted.is_settled = @is_settled
  sorted
}

inline fn Bucket.next_id(edit self) -> Id {
  require @size < @room

  @size += 1
  @first + @size - 1
}

type Member { arrangement: Arrangement, weight: F64, slot: u16 }

inline fn Shard.member(self, id: Int) -> Member {
  Member { arrangement: @arrangements[id], weight: @weights[id], slot: @slots[id] }
}

inline fn Shard.vacate(edit self, id: Int) {
  @arrangements[id] = 0
  @weights[id] = 0.0
}

inline fn Shard.put(edit self, id: Int, member: Member) {
  require @arrangements[id] == 0
  proved require member.arrangement != 0 and @scope.has(member.arrangement)
  proved require not @arrangements.has(member.arrangement)

  @arrangements[id] = member.arrangement
  @weights[id] = member.weight
  @slots[id] = member.slot
}

// Moves the enrolled arrangements that are kept into their buckets' spare ids, and drops the rest.
// If a bucket has too few, it returns false, and the roster has to be regrouped.
pub fn Roster.admit(edit self) -> Bool {
  claim @keeps_the_same_as(old self)

  (shard_count, per_shard) = (@shards.size, @buckets_per_shard())
  var by_shard = List.filled_by(shard_count, index => {
    List.filled_by(per_shard, nth => @buckets[@bucket_in(index, nth)])
  })

  edit shards = @shards[..]
  var fitted = List.filled(shard_count, false)
  parallel.each_index(shard_count, index => {
    fitted[index] = shards[index].admit(edit by_shard[index], shard_count)
  })

  if fitted.has(false) { @buckets = [] } else { @set_buckets(by_shard) }
  @is_grouped()
}

fn Shard.admit(edit self, edit buckets: [Bucket], shard_count: Int) -> Bool {
  claim @keeps_the_same_as(old self)

  size = buckets.sum(bucket => Int(bucket.room))
  if @size() == size { return true }

  // Nothing moves until every recruit is known to fit.
  var new_ids = List.filled_by(@size(), id => Id(id))
  for id in size..@size() {
    if @weights[id] == 0.0 { continue }
    edit bucket = buckets[nth_bucket(@arrangements[id], shard_count, buckets.size)]
    if bucket.size == bucket.room { return false }
    new_ids[id] = bucket.next_id()
  }

  for id in size..new_ids.size {
    invariant @scope == old @scope and @slots.size == new_ids.size and (old self).keeps_all_of(self)
    invariant every moved in size..id { @arrangements[moved] == 0 }
    invariant every i in 0..new_ids.size {
      @has_at(old self, i, if size <= i < id { new_ids[i] } else { i })
        and (not (size <= i < id) or (old @weights)[i] == 0.0 or new_ids[i] < size)
    }

    member = @member(id)
    @vacate(id)
    if member.weight == 0.0 { continue }
    if new_ids[id] >= size { panic("the buckets take the first ids") }
    @put(new_ids[id], member)
  }

  for edit id in @by_slot { id = new_ids[id] }
  for edit id in @by_arrival { id = new_ids[id] }
  @arrangements.truncate(size + lanes)
  @weights.truncate(size + lanes)
  @slots.truncate(size)
  true
}
