// Copies the largest entries of one table into another.
import parallel
import sorted
import ./shard { Entry }
import ./table { Table }

pub type Quota = Int where it >= 1

// Sums of squared weights.
pub data Split { kept: F64, discarded: F64 }

// Entries are ordered by magnitude, and then by bit pattern, so no two in a table have the same
// rank.
type Rank = i128

const rank_bits = 127
const lowest_nonzero_rank = i128(1) << 64

const digit_bits = 12
const max_candidates = 16_384
const histogram_parts = 16
const prefetch_distance = 256

// Keeps the `quota` largest entries, or all of them if there are fewer. A weight that has cancelled
// to zero is never kept.
pub fn prune(sums: Table, edit kept: Table, quota: Quota) -> Split {
  require kept.shard_count() == sums.shard_count()

  cutoff = if sums.size() <= quota {
    lowest_nonzero_rank
  } else {
    max(nth_highest_rank(sums, quota, max_candidates), lowest_nonzero_rank)
  }

  tallies = parallel.filled_by(sums.shard_count(), index => tally(sums.shard(index), cutoff))
  kept.refill(
    index => shard.slots_for(tallies[index].survivors),
    (index, edit slots) => {
      shard.fill_where(edit slots, sums.shard(index), entry => survives(entry, cutoff))
    },
  )

  Split {
    kept: tallies.sum(part => part.weights.kept),
    discarded: tallies.sum(part => part.weights.discarded),
  }
}

// Without its sign, a float's bits are in the same order as its magnitude.
inline fn rank(entry: Entry) -> Rank {
  (i128(entry.weight.bits() & 0x7fff_ffff_ffff_ffff) << 64) | i128(entry.arrangement)
}

inline fn survives(entry: Entry, cutoff: Rank) -> Bool { rank(entry) >= cutoff }

pub proof fn no_cutoff_prefers_a_smaller_weight(kept: Entry, discarded: Entry, cutoff: i128) {
  require not kept.weight.is_nan(), not discarded.weight.is_nan()
  claim if survives(kept, cutoff) and not survives(discarded, cutoff) {
    discarded.weight.abs() <= kept.weight.abs()
  }
}

type Tally { survivors: Size, weights: Split }

fn tally(slots: [Entry], cutoff: Rank) -> Tally {
  var survivors = 0, kept = 0.0, discarded = 0.0
  for at, entry in slots {
    slots.prefetch(at + prefetch_distance)

    // Multiplying by 0 or 1 avoids a branch that can't be predicted.
    survivor = Int(survives(entry, cutoff))
    square = entry.weight * entry.weight
    survivors += survivor
    kept += square * F64(survivor)
    discarded += square * F64(1 - survivor)
  }

  Tally { survivors, weights: Split { kept, discarded } }
}

// The 2^bits ranks that start at `low`, which is a multiple of that number.
type Window { low: Rank, bits: Int where 0 <= it <= rank_bits }

inline fn Window.holds(self, entry: Entry) -> Bool {
  high = @low | (i128.max_value() >> (rank_bits - @bits))
  (rank(entry) >= max(@low, 1)) & (rank(entry) <= high)  // A vacant slot has rank 0.
}

// A radix selection. Listing every rank would take as much memory again as the table, so it narrows
// the window a digit at a time, until few enough are left to list.
fn nth_highest_rank(sums: Table, n: Quota, list_limit: Quota) -> Rank {
  require n <= sums.size()

  var window = Window { low: 0, bits: rank_bits }, inside = sums.size(), above = 0
  while inside > list_limit {
    bits = max(window.bits - digit_bits, 0)
    counts = count_digits(sums, window, bits)
    var digit = counts.size - 1
    while above + counts[digit] < n {
      above += counts[digit]
      digit -= 1
    }

    window = Window { low: window.low + (i128(digit) << bits), bits }
    inside = counts[digit]
  }

  var ranks =
    parallel.filled_by(sums.shard_count(), index => ranks_in(sums.shard(index), window)).flatten()
  position = n - above - 1
  sorted.select_nth(edit ranks, position, (a, b) => a > b)
  ranks[position]
}

// Counts the entries in each run of 2^bits ranks within the window.
fn count_digits(sums: Table, window: Window, bits: Int) -> List<Int> {
  parallel.fold(
    sums.shard_count(),
    histogram_parts,
    List.filled(1 << digit_bits, 0),
    (edit counts, index) => shard.each_where(
      sums.shard(index),
      entry => window.holds(entry),
      entry => { counts[Int((rank(entry) - window.low) >> bits)] += 1 },
    ),
    (edit counts, take more) => {
      for digit, count in more { counts[digit] += count }
    },
  )
}

fn ranks_in(slots: [Entry], window: Window) -> List<Rank> {
  var ranks = List<Rank>()
  shard.each_where(slots, entry => window.holds(entry), entry => ranks.push(rank(entry)))
  ranks
}
