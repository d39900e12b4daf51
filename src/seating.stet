// Finds the slots that arrangements take in one shard, which is a hash table with linear probing.
// Squared weights and energies are added up in slot order, so a change here changes their rounding.
import ./arrangement { Arrangement }
import ./scanning { each_index_where }

// The number that the caller knows an arrangement by.
pub type Id = u16

// The id of an arrangement that takes a slot, but whose own slot isn't wanted.
pub const bystander: Id = 0xfffe
const vacant: Id = 0xffff

// Arrivals whose turns differ only in this many low bits form a batch.
const batch_bits = 8

pub data Seat { id: Id, slot: u16 }
pub data Arrival { id: Id, home: u16, turn: u32 }

// The slot where a search starts. The factor is 2^64 over the golden ratio, and scaling the hash
// lets a shard have any size.
pub inline fn home_slot(slot_count: Size, wanted: Arrangement) -> Int {
  claim if slot_count > 0 { 0 <= result < slot_count }

  factor = u64(0x9e37_79b9_7f4a_7c15)
  hash = ((wanted *% factor) ^ wanted.mul_high(factor)) *% factor
  Int(hash.mul_high(u64(slot_count)))
}

// Takes different arrangements in the order of their turns, and returns their seats in slot order.
pub simd fn seat(arrivals: [Arrival], slot_count: Int) -> List<Seat> {
  require arrivals.size < slot_count <= 1 << 15

  if arrivals.is_empty() { return [] }
  var ids = List.filled(slot_count, vacant)
  var probes = [Probe(0); 1 << batch_bits], start = 0
  while start < arrivals.size {
    last_turn = arrivals[start].turn | ((1 << batch_bits) - 1)
    var count = 0
    for at, arrival in arrivals[start..].first_items(probes.size) {
      if arrival.turn > last_turn { break }
      probes[at] = (u32(arrival.id) << 16) | arrival.home
      count = at + 1
    }

    settle(edit ids, edit probes[..count])
    start += count
  }

  list_seats(ids)
}

// An id in the high half, and the slot that it will try next in the low half.
type Probe = u32

// The length of a search can't be predicted, so in place of a loop for each, every probe tries one
// slot in each round, and those that miss go on to the next round.
inline fn settle(edit ids: [Id], edit probes: [Probe]) {
  var waiting = probes.size
  while waiting > 0 {
    var missed = 0
    for index in 0..waiting {
      var probe = probes[index]
      if Int(probe & 0xffff) >= ids.size { probe &= 0xffff_0000 }

      found = ids[probe & 0xffff]
      is_taken = Int(found != vacant)
      ids[probe & 0xffff] = found & (Id(probe >> 16) | u16.wrap(-is_taken))
      probes[missed] = probe + 1
      missed += is_taken
    }

    waiting = missed
  }
}

inline fn list_seats(ids: [Id]) -> List<Seat> {
  var seats = List.filled(ids.count(id => id < bystander), Seat { id: 0, slot: 0 }), count = 0
  each_index_where(
    ids,
    id => id < bystander,
    at => {
      seats[count] = Seat { id: ids[at], slot: u16(at) }
      count += 1
    },
  )

  seats
}
