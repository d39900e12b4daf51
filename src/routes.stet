// The outcome of hashing one bucket of the second table: which of its stage's positions make up
// each sum. While the roster's members stay the same, a step follows these and needs no searches.
import cpu/simd
import cpu/simd512
import ./roster { lanes }
import ./stage { Factors, Position }

const prefetch_distance = 128

// Each arrangement that the members can reach has a row. The rows are sorted by length, and a band
// of `lanes` rows is added up side by side. A row that's shorter than its band starts with blanks.
pub data Routes {
  factors: Factors,
  terms: List<[Position; lanes]>,
  band_ends: List<u16>,    // Where each band's terms end.
  homes: List<u16>,        // Each row's home slot in its shard.
  member_rows: List<u16>,  // The row of each of the bucket's own members.
}

pub fn Routes.bytes(self) -> Int {
  2 * (lanes * @terms.size + @band_ends.size + @homes.size + @member_rows.size)
    + 8 * @factors.energies.size
    + @factors.flips.size
}

// The last band may end in rows that are all blanks.
pub fn Routes.padded_rows(self) -> Int { @band_ends.size * lanes }

// Adds up each row of a filled stage, in the order of its positions. This is the hot loop.
pub simd fn Routes.add_up(self, values: [F64], edit sums: [F64]) {
  require values.size == stage.max_size

  simd.enable_gathers()
  simd512.enable()
  var start = 0
  for band, end in @band_ends {
    var totals = [stage.nothing; lanes]
    terms = @terms[start..end]
    for at, term in terms {
      terms.prefetch(at + prefetch_distance)
      for k in 0..lanes { totals[k] += values[term[k]] }
    }

    edit to = sums[band * lanes..][..lanes]
    for k in 0..lanes { to[k] = totals[k] }
    start = end
  }
}

pub inline fn Routes.last_position(self, row: Int) -> Position {
  @terms[@band_ends[row / lanes] - 1][row % lanes]
}

// Tries a row's positions in order, and returns the first answer.
pub inline fn Routes.find_in_row<T>(self, row: Int, answer: fn(Position) -> T?) -> T? {
  band = row / lanes
  for term in @terms[if band == 0 { 0 } else { @band_ends[band - 1] }..@band_ends[band]] {
    if answer(term[row % lanes]) is some(found) { return found }
  }

  none
}
