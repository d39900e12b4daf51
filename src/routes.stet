// The outcome of hashing one bucket of the second table: which of its stage's positions make up
// each sum. While the roster's members stay the same, a step follows these and needs no searches.
import ./arrangement { Arrangement }
import ./chains { is_last, is_route, lane_total }
import ./roster { lanes }
import ./seating
import ./stage { Position, Stage }

const prefetch_distance = 128

// Each arrangement that the members can reach has a row. A band of `lanes` rows of similar length
// is added up side by side, and a row that's shorter than its band starts with blanks.
pub data Routes {
  flips: List<u8>,  // The signs that the stage is filled with.
  terms: List<[Position; lanes]> = [],
  band_ends: List<u16> = [],    // Where each band's terms end.
  homes: List<u16> = [],        // Each row's home slot in its shard.
  member_rows: List<u16> = [],  // The row of each of the bucket's own members.
  holes: List<ByHeight> = [],   // The rows that are all blanks.
}

// Rules 2 and 3: each arrangement that's aimed at has just one row, which has all its positions.
pub spec fn Routes.are_right_for(self, aims: [Arrangement], shard_slots: Size) -> Bool {
  @has_rows_for(aims, shard_slots)
    and (every position in 0..aims.size {
      not is_last(aims, position) or any row in 0..@homes.size { @last_of(row) == position }
    })
    and every at, row in @member_rows {
      lanes + at < aims.size and @is_row_of(row, aims, aims[lanes + at])
    }
}

pub spec fn Routes.suit(self, from: Stage, shard_slots: Size) -> Bool {
  from.aims().size <= stage.max_size
    and @are_right_for(from.aims(), shard_slots)
    and @member_rows.size == from.own_size(from.members.buckets)
}

// Each row is blank, or is the route of an arrangement that no other row has.
pub spec fn Routes.has_rows_for(self, aims: [Arrangement], shard_slots: Size) -> Bool {
  @has_bands()
    and (every row in 0..@homes.size { @is_blank(row) or @is_right_row(row, aims, shard_slots) })
    and (every row in 0..@homes.size {
      every earlier in 0..row { @last_of(row) == 0 or @last_of(row) != @last_of(earlier) }
    })
    and @are_holes(@holes)
}

pub spec fn Routes.is_right_row(self, row: Int, aims: [Arrangement], shard_slots: Size) -> Bool {
  last = @last_of(row)
  0 <= row < @homes.size
    and is_last(aims, last)
    and is_route(@lane(row), aims, aims[last])
    and @homes[row] == seating.home_slot(shard_slots, aims[last])
}

pub spec fn Routes.is_row_of(self, row: Int, aims: [Arrangement], target: Arrangement) -> Bool {
  0 <= row < @homes.size and 0 < @last_of(row) < aims.size and aims[@last_of(row)] == target
}

pub spec fn Routes.has_row_of(self, aims: [Arrangement], target: Arrangement) -> Bool {
  any row in 0..@homes.size { @is_row_of(row, aims, target) }
}

pub spec fn Routes.are_holes(self, holes: [ByHeight]) -> Bool {
  holes.all_distinct(hole => index_in(hole))
    and every hole in holes { index_in(hole) < @homes.size and @is_blank(index_in(hole)) }
}

pub spec fn Routes.has_other_rows_of(self, other: Routes, changed: Int) -> Bool {
  @has_bands() and @homes.size == other.homes.size and every row, home in @homes {
    row == changed or (@lane(row) == other.lane(row) and home == other.homes[row])
  }
}

// It has the other's rows, and then only blank ones.
pub spec fn Routes.extends(self, other: Routes) -> Bool {
  @has_bands() and other.homes.is_prefix_of(@homes) and every row in 0..@homes.size {
    if row < other.homes.size { @lane(row) == other.lane(row) } else { @is_blank(row) }
  }
}

// The bands divide up the terms, and none is empty.
pub spec fn Routes.has_bands(self) -> Bool {
  @homes.size == lanes * @band_ends.size
    and @band_start(@band_ends.size) == @terms.size
    and every band, end in @band_ends {
      end > 0 and every earlier in 0..band { @band_ends[earlier] < end }
    }
}

pub spec fn Routes.band_start(self, band: Int) -> Int { @band_ends.get(band - 1) else 0 }

// A row's positions.
pub spec fn Routes.lane(self, row: Int) -> [Position] {
  opaque

  claim result.size
    == if row >= 0 and @band_start(row / lanes + 1) <= @terms.size {
      max(@band_start(row / lanes + 1) - @band_start(row / lanes), 0)
    } else {
      0
    }

  claim every at, position in result {
    position == @terms[@band_start(row / lanes) + at][row % lanes]
  }

  (start, end) = (@band_start(row / lanes), @band_start(row / lanes + 1))
  if row < 0 or not (start <= end <= @terms.size) { return [] }
  @terms[start..end].map(term => term[row % lanes])
}

pub spec fn Routes.last_of(self, row: Int) -> Int { @lane(row).last() else 0 }

pub spec fn Routes.is_blank(self, row: Int) -> Bool {
  every position in @lane(row) { position == 0 }
}

// An index with a height, packed so that they sort by the height.
pub type ByHeight = u32

pub inline fn by_height(height: Int, index: Int) -> ByHeight {
  require 0 <= index < 1 << 16
  claim index_in(result) == index

  u32((height << 16) | index)
}

pub inline fn height_in(packed: ByHeight) -> Int { packed >> 16 }
pub inline fn index_in(packed: ByHeight) -> Int { packed & 0xffff }

pub fn Routes.bytes(self) -> Int {
  2 * (lanes * @terms.size + @band_ends.size + @homes.size + @member_rows.size)
    + 4 * @holes.size
    + @flips.size
}

pub spec fn bytes_of(stored: [Routes]) -> Int { stored.sum(routed => routed.bytes()) }

// Adds blank bands for `row_count` more rows. Those that are left over in the last band are holes.
pub fn Routes.add_bands(edit self, heights: [u16], row_count: Int) {
  require row_count >= 0,
    heights.size == row_count.ceil_div(lanes),
    heights.all(height => height > 0)
  claim @homes.size == old @homes.size + lanes * heights.size
    and @homes[..old @homes.size] == old @homes
  claim if (old self).has_bands() {
    @has_bands()
      and (every row in 0..old @homes.size { @lane(row) == (old self).lane(row) })
      and every row in old @homes.size..@homes.size {
        @is_blank(row) and @lane(row).size == heights[(row - old @homes.size) / lanes]
      }
  }

  claim if (old self).has_bands() {
    old @holes.size <= @holes.size
      and @holes[..old @holes.size] == old @holes
      and @holes.size - old @holes.size == lanes * heights.size - row_count
      and every at in old @holes.size..@holes.size {
        index_in(@holes[at]) == old @homes.size + row_count + at - old @holes.size
      }
  }

  var end = @terms.size
  @band_ends.reserve_exact(heights.size)
  for band, height in heights {
    invariant @band_ends.size == old @band_ends.size + band
      and @band_ends[..old @band_ends.size] == old @band_ends
    invariant if (old self).has_bands() {
      end == @band_start(@band_ends.size)
        and (every at, own_end in @band_ends {
          0 < own_end <= end and every earlier in 0..at { @band_ends[earlier] < own_end }
        })
        and every at in old @band_ends.size..@band_ends.size {
          @band_ends[at] == @band_start(at) + heights[at - old @band_ends.size]
        }
    }

    end += height
    @band_ends.push(u16(end))
  }

  @terms.reserve_exact(end - @terms.size)
  @terms.grow_to(end, [Position(0); lanes])
  for row in @homes.size + row_count..@band_ends.size * lanes {
    @holes.push(by_height(heights[heights.size - 1], row))
  }

  @homes.reserve_exact(heights.size * lanes)
  @homes.grow_by(heights.size * lanes, 0)
}

// The row is lane `row % lanes` of these terms.
pub inline fn Routes.band_of(self, row: Size) -> edit [[Position; lanes]] {
  band = row / lanes
  @terms[if band == 0 { 0 } else { @band_ends[band - 1] }..@band_ends[band]]
}

// The rows whose home slots pass the test.
pub inline fn Routes.rows_where(self, test: fn(u16) -> Bool) -> List<u16> {
  claim result.all_distinct(row => row) and every row in result { row < @homes.size }
  claim every row, home in @homes {
    not test(home) or any listed in result { listed == row }
  }

  var rows = List.filled(@homes.size, u16(0)), count = 0
  for row, home in @homes {
    rows[count] = u16(row)
    count += Int(test(home))
  }

  rows.truncate(count)
  rows
}

pub spec fn Routes.are_sums(self, sums: [F64], values: [F64], count: Int) -> Bool {
  count <= sums.size and every row in 0..count {
    identical(sums[row], lane_total(values, @lane(row), @lane(row).size))
  }
}

// Adds up each row of a filled stage, in the order of its positions. This is the hot loop.
pub simd fn Routes.add_up(self, values: [F64], edit sums: [F64]) {
  require values.size == stage.max_size
  claim if @has_bands() { @are_sums(sums, values, @homes.size) }

  var start = 0
  for band, end in @band_ends {
    invariant start == @band_start(band)

    var totals = [stage.nothing; lanes]
    terms = @terms[start..end]
    for at, term in terms {
      invariant every k in 0..lanes {
        identical(totals[k], lane_total(values, @lane(band * lanes + k), at))
      }

      terms.prefetch(at + prefetch_distance)
      for k in 0..lanes { totals[k] += values[term[k]] }
    }

    edit to = sums[band * lanes..][..lanes]
    for k in 0..lanes { to[k] = totals[k] }
    start = end
  }
}

pub inline fn Routes.last_position(self, row: Size) -> Position {
  claim if @has_bands() { result == @last_of(row) }

  @terms[@band_ends[row / lanes] - 1][row % lanes]
}

// Each row has all that's aimed at its arrangement, or nothing if it's blank.
pub spec fn Routes.are_totals(self, sums: [F64], values: [F64], aims: [Arrangement]) -> Bool {
  sums.size == @homes.size and every row, sum in sums {
    last = @last_of(row)
    if last == 0 {
      identical(sum, stage.nothing)
    } else {
      last < aims.size and identical(sum, chains.total(values, aims, aims[last], aims.size))
    }
  }
}

pub proof fn rows_add_up_to_totals(
  routed: Routes,
  aims: [Arrangement],
  shard_slots: Size,
  values: [F64],
  sums: [F64],
) {
  require routed.has_rows_for(aims, shard_slots), sums.size == routed.homes.size
  require routed.are_sums(sums, values, sums.size)
  require 0 < aims.size <= values.size, identical(values[0], stage.nothing)
  claim routed.are_totals(sums, values, aims)

  prove every row, sum in sums {
    if routed.is_blank(row) { identical(sum, stage.nothing) }
  } by {
    chains.blanks_add_up_to_nothing(values, routed.lane(row), routed.lane(row).size)
  }

  prove every row, sum in sums {
    if not routed.is_blank(row) {
      identical(sum, chains.total(values, aims, aims[routed.last_of(row)], aims.size))
    }
  } by {
    lane = routed.lane(row)
    chains.a_route_adds_up_to_the_total(values, lane, aims, aims[routed.last_of(row)], lane.size)
  }
}
