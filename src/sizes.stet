// The sizes of a shard: a run of slots that's a hash table by itself, with linear probing.

// What the memory limit is charged for a slot: an arrangement and its weight.
pub const slot_bytes = 16

// A member has an arrangement, a weight, a sum, a slot, two places in an order and at times a seat.
pub const member_bytes = 34

// How many entries a shard may hold. Searches slow down when it's over three quarters full.
pub fn capacity(slots: Int) -> Int { (slots - 1) * 3 / 4 }

pub fn slots_for(entries: Size) -> Int {
  claim capacity(result) == entries < result

  (entries * 4).ceil_div(3) + 1
}
