// Divides the memory limit between the two tables, which settles how much each of them may hold.
import ./arrangement { max_sites }
import ./model { Model }
import ./ranking { Quota }
import ./sizes { slot_bytes }
import ./sharding { ShardCount }

const max_shard_slots = 32_768  // That's 512 KB, which fits in a core's own cache.

// The most arrangements that one can send weight to: itself, and one for each bond.
pub type FanOut = Int where 1 <= it <= 1 + max_sites * (max_sites - 1) / 2

pub data Demand {
  arrangements: Quota,  // How many the model has in all.
  fan_out: FanOut,
  keep: Quota?,  // The user's limit on how many to keep.
}

pub fn Demand.of_model(lattice: Model, keep: Quota?) -> Demand {
  Demand {
    arrangements: lattice.arrangement_count(),
    fan_out: 1 + lattice.bonds.count(bond => bond.hopping != 0.0),
    keep,
  }
}

pub data Layout { shard_count: ShardCount, kept_slots: Int, sum_slots: Int, max_kept: Quota }

pub fn Layout.bytes(self) -> Int { (@kept_slots + @sum_slots) * slot_bytes }
pub fn Layout.shard_slots(self) -> Int { @sum_slots / @shard_count }
pub fn Layout.shard_capacity(self) -> Int { sizes.capacity(@shard_slots()) }
pub fn Layout.capacity(self) -> Int { @shard_capacity() * @shard_count }

pub data TooLittleMemory { needed_bytes: Int }

// A small model gets only the memory that it can use.
pub fn plan(demand: Demand, memory_bytes: Int) -> Layout {
  claim if succeeds { (result.kept_slots + result.sum_slots) * 16 <= memory_bytes }

  // As many members as may be kept leave a fifth of the limit free.
  claim if succeeds { 5 * result.max_kept * sizes.member_bytes <= 4 * memory_bytes }
  claim if succeeds and demand.keep is some(keep) { result.max_kept <= keep }
  claim if memory_bytes >= 64 * 1024 { succeeds }

  // Keeping fewer arrangements always ends an overflow, as one shard has room for all that one
  // sends.
  claim if succeeds {
    sizes.capacity(result.sum_slots / result.shard_count) >= demand.fan_out
  }

  min_kept_slots = sizes.slots_for(1)
  min_sum_slots = sizes.slots_for(demand.fan_out)
  slots = memory_bytes / slot_bytes
  if slots < min_kept_slots + min_sum_slots {
    fail TooLittleMemory { needed_bytes: (min_kept_slots + min_sum_slots) * slot_bytes }
  }

  most_kept = min(min(demand.keep else slots, slots), demand.arrangements)
  most_sums = Int(min(i128(most_kept) * demand.fan_out, i128(min(demand.arrangements, slots))))

  // The sums are quickest in a table that's half empty. A snug one just allows for uneven shards.
  roomy_slots = max(2 * most_sums, min_sum_slots)
  snug_slots = most_sums * 7 / 5 + 2
  shard_count = shard_count_for(min(roomy_slots, slots))

  // When memory is short, the sums get three quarters, as they far outnumber what's kept.
  offered_slots = max(slots / 4, slots - snug_slots).clamp(min_kept_slots, slots - min_sum_slots)

  // A kept entry takes 4/3 of a slot, and a shard's rounding and spare slot take up to 5/3.
  kept_slots = min((4 * most_kept + 5 * shard_count).ceil_div(3), offered_slots)
  Layout {
    shard_count,
    kept_slots,
    sum_slots: min(roomy_slots, slots - kept_slots),
    max_kept: (3 * kept_slots - 5 * shard_count) / 4,
  }
}

fn shard_count_for(slots: Int) -> ShardCount {
  var count = 1
  while count * max_shard_slots < slots { count *= 2 }
  count
}
