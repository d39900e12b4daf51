// Divides the memory limit between the two tables, which settles how much each of them may hold.
import ./arrangement { max_sites }
import ./limits { Limits }
import ./model { Model }
import ./ranking { Count }
import ./reach { Reach }
import ./sharding { ShardCount }
import ./sizes { slot_bytes }

const max_shard_slots = 32_768  // That's 512 KB, which fits in a core's own cache.
pub const max_shard_capacity = sizes.capacity(max_shard_slots)

// A model that's cut off from some of its arrangements is first laid out as if it reached this many
// times as many. That leaves each shard a few hundred, which is enough to be worth a visit.
const spread = 32

// The most arrangements that one can send weight to: itself, and one for each bond.
pub type FanOut = Int where 1 <= it <= 1 + max_sites * (max_sites - 1) / 2

pub data Demand {
  arrangements: Count,  // How many the tables could ever be given.
  fan_out: FanOut,
}

pub data Layout {
  shard_count: ShardCount,
  kept_slots: Int,
  sum_slots: Int,
  max_kept: Count,
  spare_capacity: Int = 0,  // What the shards can hold just because the sums were spread out.
}

pub fn Layout.bytes(self) -> Int { (@kept_slots + @sum_slots) * slot_bytes }
pub fn Layout.shard_slots(self) -> Int { @sum_slots / @shard_count }
pub fn Layout.shard_capacity(self) -> Int { sizes.capacity(@shard_slots()) }

// What occupancy is a share of.
pub fn Layout.capacity(self) -> Int { @shard_capacity() * @shard_count - @spare_capacity }

// What may be kept, and the capacity, go by how many arrangements hops can reach. If there's room
// for all their sums, more shards only change the rounding. Those keep more cores busy, and take in
// a model that the hash divides unevenly.
pub fn for_model(lattice: Model, reachable: Reach, limits: Limits) -> Layout? {
  claim if result is some(planned) { planned.is_within(limits) }
  claim if limits.memory_bytes >= 64 * 1024 { result is not none }

  fan_out = 1 + lattice.bonds.count(bond => bond.hopping != 0.0)
  var demand = Demand { arrangements: reachable.count, fan_out }
  snug = try plan(demand, limits)
  if snug.capacity() < reachable.count { return snug }

  all = lattice.arrangement_count()
  widest = try plan(Demand { ..demand, arrangements: all }, limits)
  demand.arrangements = Int(min(i128(reachable.count) * spread, i128(all)))
  loop {
    wider = try plan(demand, limits)
    if wider.max_kept < snug.max_kept { return snug }
    if wider == widest or wider.holds_all_sums(reachable) {
      return Layout { ..wider, spare_capacity: wider.capacity() - snug.capacity() }
    }

    demand.arrangements = min(2 * demand.arrangements, all)
  }
}

fn Layout.holds_all_sums(self, reachable: Reach) -> Bool {
  var counts = List.filled(@shard_count, 0)
  reachable.each_arrangement(pattern => { counts[sharding.shard_of(pattern, @shard_count)] += 1 })
  counts.all(count => count <= @shard_capacity())
}

pub spec fn Layout.is_within(self, limits: Limits) -> Bool {
  (@kept_slots + @sum_slots) * 16 <= limits.memory_bytes
    // As many members as may be kept leave a fifth of the limit free.
    and 5 * @max_kept * sizes.member_bytes <= 4 * limits.memory_bytes
    and not (limits.keep is some(most) and @max_kept > most)
}

// A small model gets only the memory that it can use. Returns none if there's no room for one
// arrangement and all that it sends.
pub fn plan(demand: Demand, limits: Limits) -> Layout? {
  claim if result is some(planned) { planned.is_within(limits) }
  claim if limits.memory_bytes >= 64 * 1024 { result is not none }

  // Keeping fewer arrangements always ends an overflow, as one shard has room for all that one
  // sends.
  claim if result is some(planned) {
    sizes.capacity(planned.sum_slots / planned.shard_count) >= demand.fan_out
  }

  min_kept_slots = sizes.slots_for(1)
  min_sum_slots = sizes.slots_for(demand.fan_out)
  slots = limits.memory_bytes / slot_bytes
  if slots < min_kept_slots + min_sum_slots { return none }

  most_kept = min(min(limits.keep else slots, slots), demand.arrangements)
  most_sums = Int(min(i128(most_kept) * demand.fan_out, i128(min(demand.arrangements, slots))))

  // The sums are quickest in a table that's half empty. A snug one just allows for uneven shards.
  roomy_slots = max(2 * most_sums, min_sum_slots)
  snug_slots = most_sums * 7 / 5 + 2
  shard_count = shard_count_for(min(roomy_slots, slots))

  // When memory is short, the sums get three quarters, as they far outnumber what's kept.
  offered_slots = max(slots / 4, slots - snug_slots).clamp(min_kept_slots, slots - min_sum_slots)

  // A kept entry takes 4/3 of a slot, and a shard's rounding and spare slot take up to 5/3.
  kept_slots = min((4 * most_kept + 5 * shard_count).ceil_div(3), offered_slots)
  Layout {
    shard_count,
    kept_slots,
    sum_slots: min(roomy_slots, slots - kept_slots),
    max_kept: (3 * kept_slots - 5 * shard_count) / 4,
  }
}

fn shard_count_for(slots: Int) -> ShardCount {
  var count = 1
  while count * max_shard_slots < slots { count *= 2 }
  count
}
