// The first table. Its members are the kept arrangements, and a reserve of those that nearly were.
// A member keeps its id from step to step, until the roster is regrouped.
import parallel
import ./arrangement { Arrangement }
import ./ranking { Entry, Rank }
import ./seating { Arrival, Id, Seat }
import ./shard as sizes
import ./sharding { ShardCount }

// Members are read this many at a time, so lists of them end in as many zeros.
pub const lanes = 8

pub type Shard {
  pub readonly arrangements: List<Arrangement> = List.filled(lanes, u64(0)),
  pub readonly weights: List<F64> = List.filled(lanes, 0.0),  // It's 0 unless the member is kept.
  pub readonly slots: List<u16> = [],  // Each kept member's slot.
  pub readonly by_slot: List<Id> = [],  // The kept members.
  by_arrival: List<Id> = [],  // The same, in the order of the slots that they were pruned from.

  // Keeping the same members again would leave them in the same slots.
  pub readonly is_settled: Bool = false,
}

// The members of a shard that share some more bits of its hash. They're next to each other.
pub data Bucket { first: Id, size: u16 }

pub data Roster {
  shards: List<Shard>,
  buckets: List<Bucket>,  // Indexed by the hash. It's empty from when members join until `regroup`.
}

pub fn Roster.new(shard_count: ShardCount) -> Roster {
  Roster { shards: List.filled(shard_count, Shard {}), buckets: [] }
}

pub fn Shard.size(self) -> Int { @slots.size }
pub fn Roster.size(self) -> Int { @shards.sum(shard => shard.size()) }
pub fn Roster.kept_count(self) -> Int { @shards.sum(shard => shard.by_slot.size) }
pub fn Roster.is_grouped(self) -> Bool { not @buckets.is_empty() }
pub fn Roster.buckets_per_shard(self) -> Int { @buckets.size / @shards.size }
pub fn Roster.bucket_in(self, shard: Int, nth: Int) -> Int { nth * @shards.size + shard }

pub inline fn Roster.shard_with(self, bucket: Int) -> read Shard {
  @shards[bucket & (@shards.size - 1)]
}

// They mustn't be members already.
pub fn Shard.enroll(edit self, recruits: [Arrangement]) {
  size = @size() + recruits.size
  @arrangements.truncate(@size())
  @arrangements.reserve_exact(recruits.size + lanes)
  @arrangements.extend(recruits)
  @arrangements.grow_by(lanes, 0)
  @weights.reserve_exact(recruits.size)
  @weights.grow_to(size + lanes, 0.0)
  @slots.reserve_exact(recruits.size)
  @slots.grow_to(size, 0)
}

// Keeps the candidates whose sums pass the cutoff, and returns the sum of their squared weights.
// The candidates are seats in the table that's being pruned, and include all that were kept.
pub fn Shard.keep(edit self, candidates: [Seat], sums: [F64], cutoff: Rank) -> F64 {
  var arrivals = List.filled(candidates.size, Arrival { id: 0, home: 0, turn: 0 }), count = 0
  var norm = 0.0
  for Seat { id, slot } in candidates {
    // Multiplying by 0 or 1 avoids a branch that can't be predicted.
    entry = Entry { arrangement: @arrangements[id], weight: sums[id] }
    survivor = Int(ranking.survives(entry, cutoff))
    weight = entry.weight * F64(survivor)
    @weights[id] = weight
    norm += weight * weight
    arrivals[count] = Arrival { id, home: 0, turn: slot }
    count += survivor
  }

  arrivals.truncate(count)
  slot_count = sizes.slots_for(count)
  for edit arrival in arrivals {
    arrival.home = u16(seating.home_slot(slot_count, @arrangements[arrival.id]))
  }

  seats = seating.seat(arrivals, slot_count)
  for seat in seats { @slots[seat.id] = seat.slot }
  @by_slot = seats.map(seat => seat.id)
  @by_arrival = arrivals.map(arrival => arrival.id)
  @is_settled = false
  norm
}

// The same as `keep`, for candidates from the second table.
pub fn Shard.keep_sums(edit self, candidates: [Seat], sums: [F64], cutoff: Rank) -> F64 {
  before = @by_slot.take()
  norm = @keep(candidates, sums, cutoff)
  @is_settled = @by_slot == before
  norm
}

// A shortcut for `keep_sums`, if the survivors are just those that were kept.
pub simd fn Shard.keep_again(edit self, sums: [F64]) -> F64 {
  require @is_settled

  edit weights = @weights[..sums.size]
  for id, sum in sums {
    weights[id] = if weights[id] == 0.0 { 0.0 } else { sum }
  }

  @by_arrival.sum(id => sums[id] * sums[id])
}

// The kept members, on their way into an empty table.
pub fn Shard.arrivals(self, slot_count: Int) -> List<Arrival> {
  @by_slot.map(id => {
    Arrival { id, home: u16(seating.home_slot(slot_count, @arrangements[id])), turn: @slots[id] }
  })
}

// Sorts the members into buckets. One that isn't kept is dropped unless `stays(shard, id)`.
pub inline fn Roster.regroup(
  edit self,
  per_shard: Int,
  stays: pure fn(Int, Arrangement, Int) -> Bool,
) {
  require per_shard.is_power_of_two()

  shard_count = @shards.size
  edit shards = @shards[..]
  var by_shard = List.filled(shard_count, List<Bucket>())
  parallel.each_index(shard_count, index => {
    edit shard = shards[index]
    groups = List.filled_by(shard.size(), id => {
      member = shard.arrangements[id]
      nth = (sharding.code_of(member) >> shard_count.trailing_zeros()) & (per_shard - 1)
      if (shard.weights[id] != 0.0) | stays(index, member, id) { nth } else { per_shard }
    })

    by_shard[index] = shard.sort_into(groups, per_shard)
  })

  @buckets =
    List.filled_by(per_shard * shard_count, at => by_shard[at % shard_count][at / shard_count])
}

// A counting sort, which drops the members whose group is `count`.
fn Shard.sort_into(edit self, groups: [Int], count: Int) -> List<Bucket> {
  var buckets = List.filled(count + 1, Bucket { first: 0, size: 0 })
  for group in groups { buckets[group].size += 1 }
  for at in 0..count { buckets[at + 1].first = buckets[at].first + buckets[at].size }
  var next_ids = buckets.map(bucket => bucket.first)
  var new_ids = List.filled(groups.size, Id(0)), old_ids = List.filled(groups.size, Id(0))
  for id, group in groups {
    new_ids[id] = next_ids[group]
    old_ids[next_ids[group]] = Id(id)
    next_ids[group] += 1
  }

  staying = old_ids[..buckets[count].first]
  @arrangements = padded(staying, @arrangements, 0)
  @weights = padded(staying, @weights, 0.0)
  @slots = staying.map(id => @slots[id])
  for edit id in @by_slot { id = new_ids[id] }
  for edit id in @by_arrival { id = new_ids[id] }
  buckets.truncate(count)
  buckets
}

fn padded<T: Plain>(ids: [Id], values: [T], zero: T) -> List<T> {
  var picked = List.filled(ids.size + lanes, zero)
  for at, id in ids { picked[at] = values[id] }
  picked
}
