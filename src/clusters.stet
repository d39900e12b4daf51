// With linear probing, the runs of slots that searches cross don't depend on the order of arrival,
// and only arrangements whose homes are in the same run can get in each other's way.

// Each list has a bit for each slot.
pub type Clusters {
  slot_count: Int,
  taken: List<u64>,
  passed: List<u64>,  // Some search has gone on from it to the next slot.
}

pub fn Clusters.new(slot_count: Int) -> Clusters {
  var taken = List.filled(slot_count / 64 + 1, u64(0))
  taken[slot_count / 64] = u64.max_value() <<% (slot_count % 64)  // These slots don't exist.
  Clusters { slot_count, passed: List.filled(taken.size, u64(0)), taken }
}

// Adding a home's bit carries through the taken slots to the first vacant one, as a search would.
pub simd fn Clusters.add(edit self, homes: [u16]) {
  edit taken = @taken[..]
  edit passed = @passed[..taken.size]
  for home in homes {
    var at = Int(home / 64)
    if not carry(edit taken[at], edit passed[at], u64(1) << (home % 64)) { continue }
    for _ in 0..taken.size {
      at = if at + 1 == taken.size { 0 } else { at + 1 }
      if not carry(edit taken[at], edit passed[at], 1) { break }
    }
  }
}

// Returns true if the search runs off the end of the word.
inline fn carry(edit taken: u64, edit passed: u64, home: u64) -> Bool {
  sum = taken +% home
  passed |= taken & ~sum
  taken |= sum
  sum < home
}

// Marks the slots of the runs that contain these homes.
pub fn Clusters.around(self, homes: [u16]) -> List<Bool> {
  var is_near = List.filled(@slot_count, false)
  for home in homes {
    var slot = Int(home)
    while not replace(edit is_near[slot], true) and @is_passed(slot) {
      slot = if slot + 1 == @slot_count { 0 } else { slot + 1 }
    }

    slot = home
    loop {
      slot = if slot == 0 { @slot_count - 1 } else { slot - 1 }
      if not @is_passed(slot) or replace(edit is_near[slot], true) { break }
    }
  }

  is_near
}

inline fn Clusters.is_passed(self, slot: Size) -> Bool {
  (@passed[slot / 64] >> (slot % 64)) & 1 == 1
}
