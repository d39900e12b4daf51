// Orders entries for pruning, and finds the cutoff that leaves a given number of them.
import parallel
import sorted
import ./arrangement { Arrangement }
import ./scanning { each_index_where }

// How many there are of something, or may be, where that can't be 0.
pub type Count = Int where it >= 1

pub data Entry { arrangement: Arrangement, weight: F64 }

// Entries are ordered by magnitude, and then by bit pattern, so no two in a table have the same
// rank.
pub type Rank = i128 where it >= 0

pub const lowest_nonzero_rank = i128(1) << 64

// A float's bits without its sign, which are in the same order as its absolute value.
pub type Magnitude = Int where it >= 0

pub inline fn magnitude(weight: F64) -> Magnitude { Int(weight.bits() & 0x7fff_ffff_ffff_ffff) }

pub proof fn magnitudes_order_weights(a: F64, b: F64) {
  claim if magnitude(a) <= magnitude(b) { not (a.abs() > b.abs()) }
  claim (magnitude(a) == 0) == (a == 0.0)
}

pub inline fn rank(entry: Entry) -> Rank {
  claim result == magnitude(entry.weight) * lowest_nonzero_rank + entry.arrangement

  (i128(magnitude(entry.weight)) << 64) | i128(entry.arrangement)
}

pub inline fn survives(entry: Entry, cutoff: Rank) -> Bool { rank(entry) >= cutoff }

// Everything larger survives, and nothing smaller does.
pub inline fn threshold(cutoff: Rank) -> Magnitude { Int(cutoff >> 64) }

pub inline fn threshold_weight(cutoff: Rank) -> F64 { F64.from_bits(u64(threshold(cutoff))) }

// These two answer for a magnitude, whatever its arrangement.
pub fn might_survive(largest: Magnitude, cutoff: Rank) -> Bool {
  claim every entry: Entry {
    if magnitude(entry.weight) <= largest and survives(entry, cutoff) { result }
  }

  largest >= threshold(cutoff)
}

pub fn must_survive(smallest: Magnitude, cutoff: Rank) -> Bool {
  claim every entry: Entry {
    if result and magnitude(entry.weight) >= smallest { survives(entry, cutoff) }
  }

  lowest_rank_of(smallest) >= cutoff
}

pub fn lowest_rank_of(size: Magnitude) -> Rank { size * lowest_nonzero_rank }

pub proof fn no_cutoff_prefers_a_smaller_weight(kept: Entry, discarded: Entry, cutoff: Rank) {
  require not kept.weight.is_nan(), not discarded.weight.is_nan()
  claim if survives(kept, cutoff) and not survives(discarded, cutoff) {
    discarded.weight.abs() <= kept.weight.abs()
  }
}

// Some entries, as two lists of the same size.
pub data Columns { arrangements: [Arrangement], weights: [F64] }

pub trait Sharded {
  shard_count(self) -> Int
  columns(self, index: Int) -> Columns
}

// Returns the nth highest rank, or the lowest that isn't zero if there are fewer than n of those.
//
// Listing every rank would take too much memory. So a sample gives two ranks that the answer is
// nearly sure to lie between, and only those between are listed. If it doesn't, they move apart.
pub fn cutoff<T: Sharded>(table: T, n: Count, sample_size: Count = 8192) -> Rank {
  size = List.filled_by(table.shard_count(), index => table.columns(index).weights.size).sum()
  if n >= size { return lowest_nonzero_rank }

  var sample = sample_ranks(table, size.ceil_div(sample_size))
  var margin = 2 * sample.size.isqrt()
  expected = Int(i128(n) * sample.size / size)
  loop {
    high = max(nth_highest(edit sample, expected - margin), lowest_nonzero_rank)

    // Spare ids all have a rank of 0, and are too many to list.
    low = max(nth_highest(edit sample, expected + margin), lowest_nonzero_rank)
    windows =
      parallel.filled_by(table.shard_count(), index => window(table.columns(index), low, high))
    var inside = windows.flat_map(part => part.inside)
    position = n - windows.sum(part => part.above)
    if 1 <= position <= inside.size { return nth_highest(edit inside, position) }
    if position > inside.size and low == lowest_nonzero_rank { return low }
    margin *= 2
  }
}

pub fn count_passing<T: Sharded>(table: T, floor: Rank) -> Int {
  by_shard =
    parallel.filled_by(table.shard_count(), index => window(table.columns(index), floor, floor - 1))
  by_shard.sum(part => part.above)
}

pub fn ranks_passing<T: Sharded>(table: T, index: Int, floor: Rank) -> List<Rank> {
  window(table.columns(index), floor, i128.max_value()).inside
}

// Counts from 1. Beyond either end, it returns a rank that's beyond every entry's.
pub fn nth_highest(edit ranks: [Rank], n: Int) -> Rank {
  if n < 1 { return i128.max_value() }
  if n > ranks.size { return 0 }
  sorted.select_nth(edit ranks, n - 1, (a, b) => a > b)
  ranks[n - 1]
}

fn sample_ranks<T: Sharded>(table: T, stride: Count) -> List<Rank> {
  var ranks = List<Rank>(), at = 0
  for index in 0..table.shard_count() {
    Columns { arrangements, weights } = table.columns(index)
    while at < weights.size {
      ranks.push(rank(Entry { arrangement: arrangements[at], weight: weights[at] }))
      at += stride
    }

    at -= weights.size
  }

  ranks
}

type Window { above: Int, inside: List<Rank> }

simd fn window(columns: Columns, low: Rank, high: Rank) -> Window {
  weights = columns.weights
  arrangements = columns.arrangements[..weights.size]

  // Vectors can't compare ranks whole, so this compares their halves.
  (low_weight, low_pattern) = (threshold_weight(low), u64.wrap(low))
  (high_weight, high_pattern) = (threshold_weight(high), u64.wrap(high))
  var above = 0, is_inside = List.filled(weights.size, u8(0))
  for at in 0..weights.size {
    (weight, pattern) = (weights[at].abs(), arrangements[at])
    is_above = (weight > high_weight) | ((weight == high_weight) & (pattern > high_pattern))
    is_below = (weight < low_weight) | ((weight == low_weight) & (pattern < low_pattern))
    above += Int(is_above)
    is_inside[at] = if is_above | is_below { 0 } else { 1 }
  }

  var inside = List<Rank>()
  each_index_where(
    is_inside,
    flag => flag != 0,
    at => {
      inside.push(rank(Entry { arrangement: arrangements[at], weight: weights[at] }))
    },
  )

  Window { above, inside }
}
