// The outcome of hashing one bucket of the second table: which of its stage's positions make up
// each sum. While the roster's members stay the same, a step follows these and needs no searches.
import ./roster { lanes }
import ./stage { Position }

const prefetch_distance = 128

// Each arrangement that the members can reach has a row. A band of `lanes` rows of similar length
// is added up side by side, and a row that's shorter than its band starts with blanks.
pub data Routes {
  flips: List<u8>,  // The signs that the stage is filled with.
  terms: List<[Position; lanes]> = [],
  band_ends: List<u16> = [],    // Where each band's terms end.
  homes: List<u16> = [],        // Each row's home slot in its shard.
  member_rows: List<u16> = [],  // The row of each of the bucket's own members.
  holes: List<ByHeight> = [],   // The rows that are all blanks.
}

// An index with a height, packed so that they sort by the height.
pub type ByHeight = u32

pub inline fn by_height(height: Int, index: Int) -> ByHeight { u32((height << 16) | index) }
pub inline fn height_in(packed: ByHeight) -> Int { packed >> 16 }
pub inline fn index_in(packed: ByHeight) -> Int { packed & 0xffff }

pub fn Routes.bytes(self) -> Int {
  2 * (lanes * @terms.size + @band_ends.size + @homes.size + @member_rows.size)
    + 4 * @holes.size
    + @flips.size
}

// Adds blank bands for `row_count` more rows. Those that are left over in the last band are holes.
pub fn Routes.add_bands(edit self, heights: [u16], row_count: Int) {
  require heights.size == row_count.ceil_div(lanes)

  var end = @terms.size
  @band_ends.reserve_exact(heights.size)
  for height in heights {
    end += height
    @band_ends.push(u16(end))
  }

  @terms.reserve_exact(end - @terms.size)
  @terms.grow_to(end, [Position(0); lanes])
  for row in @homes.size + row_count..@band_ends.size * lanes {
    @holes.push(by_height(heights[heights.size - 1], row))
  }

  @homes.reserve_exact(heights.size * lanes)
  @homes.grow_by(heights.size * lanes, 0)
}

// The row is lane `row % lanes` of these terms.
pub inline fn Routes.band_of(self, row: Size) -> edit [[Position; lanes]] {
  band = row / lanes
  @terms[if band == 0 { 0 } else { @band_ends[band - 1] }..@band_ends[band]]
}

// The rows whose home slots pass the test.
pub inline fn Routes.rows_where(self, test: fn(u16) -> Bool) -> List<u16> {
  var rows = List.filled(@homes.size, u16(0)), count = 0
  for row, home in @homes {
    rows[count] = u16(row)
    count += Int(test(home))
  }

  rows.truncate(count)
  rows
}

// Adds up each row of a filled stage, in the order of its positions. This is the hot loop.
pub simd fn Routes.add_up(self, values: [F64], edit sums: [F64]) {
  require values.size == stage.max_size

  var start = 0
  for band, end in @band_ends {
    var totals = [stage.nothing; lanes]
    terms = @terms[start..end]
    for at, term in terms {
      terms.prefetch(at + prefetch_distance)
      for k in 0..lanes { totals[k] += values[term[k]] }
    }

    edit to = sums[band * lanes..][..lanes]
    for k in 0..lanes { to[k] = totals[k] }
    start = end
  }
}

pub inline fn Routes.last_position(self, row: Size) -> Position {
  @terms[@band_ends[row / lanes] - 1][row % lanes]
}
