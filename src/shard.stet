// One shard of a table: a run of slots that's a hash table by itself, with linear probing.
import ./arrangement { Arrangement }

pub data Entry { arrangement: Arrangement, weight: F64 }

pub const slot_bytes = 16
const batch_size = 256

// A stored arrangement has at least one particle, so the one with none can mark a free slot.
pub const vacant = Entry { arrangement: 0, weight: 0.0 }

pub inline fn Entry.is_vacant(self) -> Bool { @arrangement == 0 }

// How many entries a shard may hold. Searches slow down when it's over three quarters full.
pub fn capacity(slots: Int) -> Int { (slots - 1) * 3 / 4 }

pub fn slots_for(entries: Size) -> Int {
  claim capacity(result) == entries < result

  (entries * 4).ceil_div(3) + 1
}

// Adds to the arrangement's weight, and returns whether it's new. The caller has to leave a slot
// vacant, or the search for a new arrangement would never end.
pub inline fn add(edit slots: [Entry], entry: Entry) -> Bool {
  at = find_slot(slots, entry.arrangement)
  found = slots[at]
  slots[at] = Entry { arrangement: entry.arrangement, weight: found.weight + entry.weight }
  found.is_vacant()
}

pub inline fn weight_of(slots: [Entry], wanted: Arrangement) -> F64 {
  slots[find_slot(slots, wanted)].weight
}

// Visits the slots that pass a test. It collects them a batch at a time without branching, since
// slots are in no useful order, and a branch on the test would often be mispredicted.
pub inline fn each_where<E>(slots: [Entry], test: fn(Entry) -> Bool, visit: fn(Entry) fails E) {
  var picked = [u8(0); batch_size]
  for batch in slots.chunks(batch_size) {
    var count = 0
    for at, entry in batch {
      picked[count] = u8(at)
      count += Int(test(entry))
    }

    for at in picked[..count] { visit(batch[at]) }
  }
}

pub inline fn each_entry<E>(slots: [Entry], visit: fn(Entry) fails E) {
  each_where(slots, entry => not entry.is_vacant(), visit)
}

// Returns the slot that holds the arrangement, or else the vacant one where it belongs.
inline fn find_slot(slots: [Entry], wanted: Arrangement) -> Int {
  var at = home_slot(slots.size, wanted)

  // Whether a search ends at a match or at a vacancy can't be predicted, so one test covers both.
  while min(slots[at].arrangement ^ wanted, slots[at].arrangement) != 0 {
    at = if at + 1 == slots.size { 0 } else { at + 1 }
  }

  at
}

// The factor is 2^64 over the golden ratio. Scaling the hash lets a shard have any size.
inline fn home_slot(slot_count: Size, wanted: Arrangement) -> Int {
  factor = u64(0x9e37_79b9_7f4a_7c15)
  hash = ((wanted *% factor) ^ wanted.mul_high(factor)) *% factor
  Int(hash.mul_high(u64(slot_count)))
}
