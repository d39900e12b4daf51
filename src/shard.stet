// One shard of a table: a run of slots that's a hash table by itself, with linear probing.
import ./arrangement { Arrangement }

pub data Entry { arrangement: Arrangement, weight: F64 }

pub const slot_bytes = 16
const batch_size = 256

// A stored arrangement has at least one particle, so the one with none can mark a free slot.
pub const vacant = Entry { arrangement: 0, weight: 0.0 }

pub inline fn Entry.is_vacant(self) -> Bool { @arrangement == 0 }

// How many entries a shard may hold. Searches slow down when it's over three quarters full.
pub fn capacity(slots: Int) -> Int { (slots - 1) * 3 / 4 }

pub fn slots_for(entries: Size) -> Int {
  claim capacity(result) == entries < result

  (entries * 4).ceil_div(3) + 1
}

// A shard was given more arrangements than its capacity.
pub data Overflow {}

// An entry on its way into a shard, and the slot that it will try next.
type Probe { entry: Entry, at: Int }

// For each slot of `from` that passes the test, adds its contribution to `to`, which holds
// `old_size` entries. Returns how many it holds then.
pub inline fn add_where(
  edit to: [Entry],
  old_size: Int,
  from: [Entry],
  test: fn(Entry) -> Bool,
  contribution: fn(Entry) -> Entry,
) -> Int {
  claim if is_searchable(old to) { is_searchable(to) }

  var size = old_size
  var picked = [u8(0); batch_size], probes = [Probe { entry: vacant, at: 0 }; batch_size]
  for batch in from.chunks(batch_size) {
    invariant if is_searchable(old to) { is_searchable(to) }

    count = pick(batch, edit picked, test)
    for index, at in picked[..count] {
      invariant every i in 0..index { is_on_track(to, probes[i]) }

      probes[index] = first_probe(to, contribution(batch[at]))
    }

    size = settle(edit to, size, edit probes[..count])
  }

  size
}

// Fills an empty shard that has room for what passes the test, and returns how many entries it
// holds.
pub inline fn fill_where(edit to: [Entry], from: [Entry], test: fn(Entry) -> Bool) -> Int {
  add_where(edit to, 0, from, test, entry => entry) catch Overflow {} {
    panic("the shard was sized for these entries")
  }
}

inline fn first_probe(slots: [Entry], entry: Entry) -> Probe {
  at = home_slot(slots.size, entry.arrangement)
  slots.prefetch(at)
  Probe { entry, at }
}

// Adds the probes' entries, and returns the shard's new size. This is the hot loop. The length of a
// search can't be predicted, so in place of a loop for each, every probe tries one slot in each
// round, and those that miss go on to the next round.
inline fn settle(edit slots: [Entry], old_size: Int, edit probes: [Probe]) -> Int {
  proved require every probe in probes { is_on_track(slots, probe) }
  claim if is_searchable(old slots) { is_searchable(slots) }

  var size = old_size, waiting = probes.size
  while waiting > 0 {
    var missed = 0
    for index in 0..waiting {
      invariant every i in 0..waiting { missed <= i < index or is_on_track(slots, probes[i]) }

      Probe { entry, at } = probes[index]
      found = slots[at]
      slots[at] = found.absorb(entry)
      size += Int(found.is_vacant())
      probes[missed] = Probe { entry, at: next_slot(slots.size, at) }
      missed += Int(not found.accepts(entry.arrangement))
    }

    if size > capacity(slots.size) { fail Overflow {} }
    waiting = missed
  }

  size
}

// Says whether a slot is vacant or holds this arrangement, in one test.
inline fn Entry.accepts(self, wanted: Arrangement) -> Bool {
  claim result == (@arrangement == 0 or @arrangement == wanted)

  min(@arrangement ^ wanted, @arrangement) == 0
}

// Returns the slot with the entry added if it accepts it, and otherwise as it was, without
// branching.
inline fn Entry.absorb(self, entry: Entry) -> Entry {
  claim result.arrangement == if @is_vacant() { entry.arrangement } else { @arrangement }

  accepted = Int(@accepts(entry.arrangement))
  Entry {
    arrangement: @arrangement | (entry.arrangement & u64.wrap(-accepted)),
    weight: @weight + entry.weight * F64(accepted),
  }
}

pub inline fn weight_of(slots: [Entry], wanted: Arrangement) -> F64 {
  slots[find_slot(slots, wanted)].weight
}

pub inline fn add_to_stored(edit slots: [Entry], stored: Arrangement, weight: F64) {
  edit entry = slots[find_slot(slots, stored)]
  if entry.is_vacant() { panic("the arrangement has to be in the shard already") }
  entry.weight += weight
}

pub inline fn each_where(slots: [Entry], test: fn(Entry) -> Bool, visit: fn(Entry)) {
  var picked = [u8(0); batch_size]
  for batch in slots.chunks(batch_size) {
    count = pick(batch, edit picked, test)
    for at in picked[..count] { visit(batch[at]) }
  }
}

pub inline fn each_entry(slots: [Entry], visit: fn(Entry)) {
  each_where(slots, entry => not entry.is_vacant(), visit)
}

// Lists the positions that pass a test, and returns how many there are. Slots are in no useful
// order, so a branch on the test would often be mispredicted.
inline fn pick(batch: [Entry], edit picked: [u8; batch_size], test: fn(Entry) -> Bool) -> Int {
  var count = 0
  for at, entry in batch {
    batch.prefetch(at + batch_size)  // This is in the next batch.
    picked[count] = u8(at)
    count += Int(test(entry))
  }

  count
}

// Returns the slot that holds the arrangement, or else the vacant one where it belongs.
inline fn find_slot(slots: [Entry], wanted: Arrangement) -> Int {
  var at = home_slot(slots.size, wanted)
  while not slots[at].accepts(wanted) { at = next_slot(slots.size, at) }
  at
}

inline fn next_slot(slot_count: Size, at: Int) -> Int {
  if at + 1 == slot_count { 0 } else { at + 1 }
}

// The factor is 2^64 over the golden ratio. Scaling the hash lets a shard have any size.
inline fn home_slot(slot_count: Size, wanted: Arrangement) -> Int {
  claim if slot_count > 0 { 0 <= result < slot_count }

  factor = u64(0x9e37_79b9_7f4a_7c15)
  hash = ((wanted *% factor) ^ wanted.mul_high(factor)) *% factor
  Int(hash.mul_high(u64(slot_count)))
}

// A search from `home` passes this slot on its way to `end`, wrapping around if it has to.
spec fn is_passed(slot: Int, home: Int, end: Int) -> Bool {
  if home <= end { home <= slot < end } else { slot >= home or slot < end }
}

// A search for the arrangement gets as far as `end`.
spec fn is_reached(slots: [Entry], wanted: Arrangement, end: Int) -> Bool {
  slots.size <= 1 << 48 and every slot in 0..slots.size {
    if is_passed(slot, home_slot(slots.size, wanted), end) {
      slots[slot].arrangement != 0 and slots[slot].arrangement != wanted
    }
  }
}

spec fn is_on_track(slots: [Entry], probe: Probe) -> Bool {
  is_reached(slots, probe.entry.arrangement, probe.at)
}

// Every entry is where a search for it ends. That's true of an empty shard.
pub spec fn is_searchable(slots: [Entry]) -> Bool {
  every at in 0..slots.size {
    slots[at].arrangement == 0 or is_reached(slots, slots[at].arrangement, at)
  }
}

pub proof fn no_arrangement_appears_twice(slots: [Entry], first: Int, second: Int) {
  require is_searchable(slots), 0 <= first < second < slots.size
  claim slots[first].is_vacant() or slots[first].arrangement != slots[second].arrangement
}
