// Divides the memory limit between the two tables, which settles how much each of them may hold.
import ./arrangement { max_sites }
import ./limits { Limits }
import ./model { Model }
import ./ranking { Count }
import ./reach { Reach }
import ./sharding { ShardCount }
import ./sizes { slot_bytes }

const max_shard_slots = 32_768  // That's 512 KB, which fits in a core's own cache.
pub const max_shard_capacity = sizes.capacity(max_shard_slots)

// A model that's cut off from some of its arrangements is first widened as if it reached this many
// times as many. That leaves each shard a few hundred, which is enough to be worth a visit.
const first_widening = 32

// The most arrangements that one can send weight to: itself, and one for each bond.
pub type FanOut = Int where 1 <= it <= 1 + max_sites * (max_sites - 1) / 2

pub data Demand {
  arrangements: Count,  // How many the tables could ever be given.
  fan_out: FanOut,
}

fn Demand.new(lattice: Model, arrangements: Count) -> Demand {
  Demand { arrangements, fan_out: 1 + lattice.bonds.count(bond => bond.hopping != 0.0) }
}

pub data Layout {
  shard_count: ShardCount,
  kept_slots: Int,
  sum_slots: Int,
  max_kept: Count,
  full_occupancy: Int,  // How many sums make an occupancy of 1. Widening doesn't add to it.
}

pub fn Layout.bytes(self) -> Int { (@kept_slots + @sum_slots) * slot_bytes }
pub fn Layout.shard_slots(self) -> Int { @sum_slots / @shard_count }
pub fn Layout.shard_capacity(self) -> Int { sizes.capacity(@shard_slots()) }
fn Layout.capacity(self) -> Int { @shard_capacity() * @shard_count }
pub fn Layout.occupancy(self, reached: Int) -> F64 { F64(reached) / F64(@full_occupancy) }

// Occupancy and what may be kept go by how many arrangements hops can reach. Returns none if the
// limits have no room for the tables.
pub fn for_model(lattice: Model, reachable: Reach, limits: Limits) -> Layout? {
  claim if result is some(planned) { planned.is_within(limits) }
  claim if limits.memory_bytes >= 64 * 1024 { result is not none }

  basic = try plan(Demand(lattice, reachable.count), limits)
  basic.widened(lattice, reachable, limits) else basic
}

// If a layout has room for all the sums that hops can reach, more shards only change the rounding.
// They keep more cores busy, and take in a model that the hash divides unevenly. So this plans for
// more and more arrangements, until no shard can overflow. Returns none if memory isn't spare.
fn Layout.widened(self, lattice: Model, reachable: Reach, limits: Limits) -> Layout? {
  claim if result is some(wider) { wider.is_within(limits) }

  if @capacity() < reachable.count { return none }

  all = lattice.arrangement_count()
  widest = try plan(Demand(lattice, all), limits)
  var demand = Demand(lattice, Int(min(i128(reachable.count) * first_widening, i128(all))))
  loop {
    wider = try plan(demand, limits)
    if wider.max_kept < @max_kept { return none }
    if wider == widest or wider.holds_all_sums(reachable) {
      return Layout { ..wider, full_occupancy: @full_occupancy }
    }

    demand.arrangements = min(2 * demand.arrangements, all)
  }
}

fn Layout.holds_all_sums(self, reachable: Reach) -> Bool {
  var counts = List.filled(@shard_count, 0)
  reachable.each_arrangement(pattern => { counts[sharding.shard_of(pattern, @shard_count)] += 1 })
  counts.all(count => count <= @shard_capacity())
}

pub spec fn Layout.is_within(self, limits: Limits) -> Bool {
  (@kept_slots + @sum_slots) * 16 <= limits.memory_bytes
    // As many members as may be kept leave a fifth of the limit free.
    and 5 * @max_kept * sizes.member_bytes <= 4 * limits.memory_bytes
    and not (limits.keep is some(most) and @max_kept > most)
}

// A small model gets only the memory that it can use. Returns none if there's no room for one
// arrangement and all that it sends.
pub fn plan(demand: Demand, limits: Limits) -> Layout? {
  claim if result is some(planned) { planned.is_within(limits) }
  claim if limits.memory_bytes >= 64 * 1024 { result is not none }

  // Keeping fewer arrangements always ends an overflow, as one shard has room for all that one
  // sends.
  claim if result is some(planned) {
    sizes.capacity(planned.sum_slots / planned.shard_count) >= demand.fan_out
  }

  min_kept_slots = sizes.slots_for(1)
  min_sum_slots = sizes.slots_for(demand.fan_out)
  slots = limits.memory_bytes / slot_bytes
  if slots < min_kept_slots + min_sum_slots { return none }

  most_kept = min(min(limits.keep else slots, slots), demand.arrangements)
  most_sums = Int(min(i128(most_kept) * demand.fan_out, i128(min(demand.arrangements, slots))))

  // The sums are quickest in a table that's half empty. A snug one just allows for uneven shards.
  roomy_slots = max(2 * most_sums, min_sum_slots)
  snug_slots = most_sums * 7 / 5 + 2
  shard_count = shard_count_for(min(roomy_slots, slots))

  // When memory is short, the sums get three quarters, as they far outnumber what's kept.
  offered_slots = max(slots / 4, slots - snug_slots).clamp(min_kept_slots, slots - min_sum_slots)

  // A kept entry takes 4/3 of a slot, and a shard's rounding and spare slot take up to 5/3.
  kept_slots = min((4 * most_kept + 5 * shard_count).ceil_div(3), offered_slots)
  sum_slots = min(roomy_slots, slots - kept_slots)
  Layout {
    shard_count,
    kept_slots,
    sum_slots,
    max_kept: (3 * kept_slots - 5 * shard_count) / 4,
    full_occupancy: sizes.capacity(sum_slots / shard_count) * shard_count,
  }
}

fn shard_count_for(slots: Int) -> ShardCount {
  var count = 1
  while count * max_shard_slots < slots { count *= 2 }
  count
}
