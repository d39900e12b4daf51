// The first table. Its members are the kept arrangements, and idle ones that were kept earlier. A
// member keeps its id from step to step, until the roster is regrouped.
import parallel
import ./arrangement { Arrangement }
import ./ranking { Entry, Rank }
import ./seating { Arrival, Id, Seat }
import ./sizes
import ./sharding { ShardCount }

// Members are read this many at a time, so lists of them end in as many zeros.
pub const lanes = 8

// The slot of a member that isn't kept.
pub const no_slot: u16 = 0xffff

// The first three lists are indexed by id. A member that isn't kept has a weight of 0, and a spare
// id also has the empty arrangement.
pub type Shard {
  pub readonly arrangements: List<Arrangement> = List.filled(lanes, u64(0)),
  pub readonly weights: List<F64> = List.filled(lanes, 0.0),
  pub readonly slots: List<u16> = [],
  pub readonly by_slot: List<Id> = [],  // The kept members.
  by_arrival: List<Id> = [],  // The same, in the order of the slots that they were pruned from.

  // Keeping the same members again would leave them in the same slots.
  pub readonly is_settled: Bool = false,
}

// The members of a shard that share some more bits of its hash. They're next to each other, with
// spare ids after them up to `room`.
pub data Bucket { first: Id, size: u16, room: u16 }

pub data Roster {
  shards: List<Shard>,
  buckets: List<Bucket>,  // Indexed by the hash. It's empty while the roster awaits `regroup`.
}

pub fn Roster.new(shard_count: ShardCount) -> Roster {
  Roster { shards: List.filled(shard_count, Shard {}), buckets: [] }
}

pub fn Shard.size(self) -> Int { @slots.size }
pub fn Roster.size(self) -> Int { @shards.sum(shard => shard.size()) }
pub fn Roster.kept_count(self) -> Int { @shards.sum(shard => shard.by_slot.size) }
pub fn Roster.is_grouped(self) -> Bool { not @buckets.is_empty() }
pub fn Roster.buckets_per_shard(self) -> Int { @buckets.size / @shards.size }
pub fn Roster.bucket_in(self, shard: Int, nth: Int) -> Int { nth * @shards.size + shard }

pub fn Roster.has_recruits(self) -> Bool { @size() > @buckets.sum(bucket => Int(bucket.room)) }

pub inline fn Roster.shard_with(self, bucket: Int) -> read Shard {
  @shards[bucket & (@shards.size - 1)]
}

// Gives ids to arrangements that aren't members, but doesn't put them in buckets.
pub fn Shard.enroll(edit self, recruits: [Arrangement]) {
  size = @size() + recruits.size
  @arrangements.truncate(@size())
  @arrangements.reserve_exact(recruits.size + lanes)
  @arrangements.extend(recruits)
  @arrangements.grow_by(lanes, 0)
  @weights.reserve_exact(recruits.size)
  @weights.grow_to(size + lanes, 0.0)
  @slots.reserve_exact(recruits.size)
  @slots.grow_to(size, no_slot)
}

// Keeps the candidates whose sums pass the cutoff, and returns the sum of their squared weights.
// The candidates are seats in the table that's being pruned, and include all that were kept.
pub simd fn Shard.keep(edit self, candidates: [Seat], sums: [F64], cutoff: Rank) -> F64 {
  var arrivals = List.filled(candidates.size, Arrival { id: 0, home: 0, turn: 0 }), count = 0
  var norm = 0.0
  for Seat { id, slot } in candidates {
    // Multiplying by 0 or 1 avoids a branch that can't be predicted.
    entry = Entry { arrangement: @arrangements[id], weight: sums[id] }
    survivor = Int(ranking.survives(entry, cutoff))
    weight = entry.weight * F64(survivor)
    @weights[id] = weight
    @slots[id] = no_slot
    norm += weight * weight
    arrivals[count] = Arrival { id, home: 0, turn: slot }
    count += survivor
  }

  arrivals.truncate(count)
  slot_count = sizes.slots_for(count)
  for edit arrival in arrivals {
    arrival.home = u16(seating.home_slot(slot_count, @arrangements[arrival.id]))
  }

  seats = seating.seat(arrivals, slot_count)
  for seat in seats { @slots[seat.id] = seat.slot }
  @by_slot = seats.map(seat => seat.id)
  @by_arrival = arrivals.map(arrival => arrival.id)
  @is_settled = false
  norm
}

// The same as `keep`, for candidates from the second table.
pub fn Shard.keep_sums(edit self, candidates: [Seat], sums: [F64], cutoff: Rank) -> F64 {
  before = @by_slot.take()
  norm = @keep(candidates, sums, cutoff)
  @is_settled = @by_slot == before
  norm
}

// A shortcut for `keep_sums`, if the survivors are just those that were kept.
pub simd fn Shard.keep_again(edit self, sums: [F64]) -> F64 {
  require @is_settled

  edit weights = @weights[..sums.size]
  for id, sum in sums {
    weights[id] = if weights[id] == 0.0 { 0.0 } else { sum }
  }

  @by_arrival.sum(id => sums[id] * sums[id])
}

// The kept members, on their way into an empty table.
pub simd fn Shard.arrivals(self, slot_count: Int) -> List<Arrival> {
  @by_slot.map(id => {
    Arrival { id, home: u16(seating.home_slot(slot_count, @arrangements[id])), turn: @slots[id] }
  })
}

// Sorts the kept members into buckets, and drops the rest.
pub inline fn Roster.regroup(edit self, per_shard: Int, room_for: pure fn(Int) -> Int) {
  require per_shard.is_power_of_two()

  shard_count = @shards.size
  edit shards = @shards[..]
  var by_shard = List.filled(shard_count, List<Bucket>())
  parallel.each_index(shard_count, index => {
    edit shard = shards[index]
    groups = shard.by_slot.map(id => nth_bucket(shard.arrangements[id], shard_count, per_shard))
    var counts = List.filled(per_shard, 0), size = 0
    for nth in groups { counts[nth] += 1 }
    for count in counts {
      by_shard[index].push(Bucket { first: Id(size), size: 0, room: u16(room_for(count)) })
      size += room_for(count)
    }

    shard = shard.sorted_into(groups, edit by_shard[index], size)
  })

  @set_buckets(by_shard)
}

inline fn nth_bucket(member: Arrangement, shard_count: Int, per_shard: Int) -> Int {
  (sharding.code_of(member) >> shard_count.trailing_zeros()) & (per_shard - 1)
}

fn Roster.set_buckets(edit self, by_shard: [List<Bucket>]) {
  count = by_shard.size
  @buckets = List.filled_by(count * by_shard[0].size, at => by_shard[at % count][at / count])
}

// `groups` has the bucket of each member in `by_slot`.
fn Shard.sorted_into(self, groups: [Int], edit buckets: [Bucket], size: Int) -> Shard {
  var sorted = Shard { is_settled: @is_settled }, new_ids = List.filled(@size(), Id(0))
  sorted.enroll(List.filled(size, Arrangement(0)))
  for at, id in @by_slot {
    new_ids[id] = sorted.add_to(edit buckets[groups[at]], @member(id))
  }

  sorted.by_slot = @by_slot.map(id => new_ids[id])
  sorted.by_arrival = @by_arrival.map(id => new_ids[id])
  sorted
}

type Member { arrangement: Arrangement, weight: F64, slot: u16 }

inline fn Shard.member(self, id: Int) -> Member {
  Member { arrangement: @arrangements[id], weight: @weights[id], slot: @slots[id] }
}

inline fn Shard.add_to(edit self, edit bucket: Bucket, member: Member) -> Id {
  require bucket.size < bucket.room

  id = bucket.first + bucket.size
  bucket.size += 1
  @arrangements[id] = member.arrangement
  @weights[id] = member.weight
  @slots[id] = member.slot
  id
}

// Moves the enrolled arrangements that are kept into their buckets' spare ids, and drops the rest.
// If a bucket has too few, it returns false, and the roster has to be regrouped.
pub fn Roster.admit(edit self) -> Bool {
  (shard_count, per_shard) = (@shards.size, @buckets_per_shard())
  var by_shard = List.filled_by(shard_count, index => {
    List.filled_by(per_shard, nth => @buckets[@bucket_in(index, nth)])
  })

  edit shards = @shards[..]
  var fitted = List.filled(shard_count, false)
  parallel.each_index(shard_count, index => {
    fitted[index] = shards[index].admit(edit by_shard[index], shard_count)
  })

  if fitted.has(false) { @buckets = [] } else { @set_buckets(by_shard) }
  @is_grouped()
}

fn Shard.admit(edit self, edit buckets: [Bucket], shard_count: Int) -> Bool {
  size = buckets.sum(bucket => Int(bucket.room))
  if @size() == size { return true }

  var new_ids = List.filled_by(@size(), id => Id(id))
  for id in size..@size() {
    member = @member(id)
    if member.slot == no_slot { continue }
    edit bucket = buckets[nth_bucket(member.arrangement, shard_count, buckets.size)]
    if bucket.size == bucket.room { return false }
    new_ids[id] = @add_to(edit bucket, member)
  }

  for edit id in @by_slot { id = new_ids[id] }
  for edit id in @by_arrival { id = new_ids[id] }
  @arrangements.truncate(size)
  @arrangements.grow_by(lanes, 0)
  @weights.truncate(size)
  @weights.grow_by(lanes, 0.0)
  @slots.truncate(size)
  true
}
