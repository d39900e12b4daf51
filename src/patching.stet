// Adds a few new members' hops to a bucket's routes. Each row that grows is lifted out, which
// leaves a hole, and is put back in a hole that's tall enough or else in a new band.
import sorted/numbers
import ./arrangement { Arrangement }
import ./roster { Bucket, lanes }
import ./routes { Routes }
import ./seating
import ./stage { Position, Stage }

// A row that has been lifted out, or is new. Its positions are a chain, from the last to the first.
type Lifted { target: Arrangement, home: u16, same_home: u16, last: Position, length: u16 }

// Space that's used again for each bucket.
pub type Patcher {
  lifted: List<Lifted>,      // Index 0 stands for none.
  by_home: List<u16>,        // The latest of those that has each home slot.
  previous: List<Position>,  // The next link in each position's chain, or 0.
}

pub fn Patcher.new(shard_slots: Int) -> Patcher {
  Patcher {
    lifted: [Lifted { target: 0, home: 0, same_home: 0, last: 0, length: 0 }],
    by_home: List.filled(shard_slots, u16(0)),
    previous: [],
  }
}

// `before` has the buckets as they were when the routes were last right. Returns false if the rows
// or the terms might outgrow their 16-bit numbers, and the routes then have to be made afresh.
pub fn Patcher.patch(edit self, edit routed: Routes, from: Stage, before: [Bucket]) -> Bool {
  @previous.grow_to(stage.max_size, 0)
  @add_new_hops(edit routed, from, before)
  fits = routed.homes.size + @lifted.size + lanes <= 1 << 16 and routed.terms.size <= 1 << 15
  if fits and @lifted.size > 1 {
    @lift_old_rows(edit routed, from)
    @put_rows_back(edit routed)
  }

  for row in @lifted { @by_home[row.home] = 0 }
  @lifted.truncate(1)
  fits
}

simd fn Patcher.add_new_hops(edit self, edit routed: Routes, from: Stage, before: [Bucket]) {
  own = from.section(0)
  routed.member_rows.reserve_exact(own.size - routed.member_rows.size)
  routed.member_rows.grow_to(own.size, 0)
  for at in before[own.bucket].size..own.size {
    @add_term(own.arrangements[at], Position(lanes + at))
  }

  var start = lanes + own.room, flips_start = 0
  for index, hopping in from.operator.hoppings {
    (hop, section) = (hopping.hop, from.section(index + 1))
    for at in before[section.bucket].size..section.size {
      member = section.arrangements[at]
      if hop.is_open(member) { @add_term(hop.apply(member), Position(start + at)) }
      if hop.is_signed() {
        routed.flips[flips_start + at / lanes] |= u8(Int(hop.flips_sign(member))) << (at % lanes)
      }
    }

    if hop.is_signed() { flips_start += section.room / lanes }
    start += section.room
  }
}

inline fn Patcher.add_term(edit self, target: Arrangement, position: Position) {
  home = u16(seating.home_slot(@by_home.size, target))
  var index = @find(target, home)
  if index == 0 {
    index = u16(@lifted.size)
    @lifted.push(Lifted { target, home, same_home: @by_home[home], last: 0, length: 0 })
    @by_home[home] = index
  }

  edit row = @lifted[index]
  @previous[position] = replace(edit row.last, position)
  row.length += 1
}

inline fn Patcher.find(self, target: Arrangement, home: u16) -> u16 {
  var index = @by_home[home]
  while index != 0 and @lifted[index].target != target { index = @lifted[index].same_home }
  index
}

fn Patcher.lift_old_rows(edit self, edit routed: Routes, from: Stage) {
  positions = from.index()
  suspects = routed.rows_where(home => @by_home[home] != 0)

  // Separate passes let the cache misses of many rows overlap.
  lasts = suspects.map(row => routed.last_position(row))
  targets = lasts.map(last => if last == 0 { 0 } else { positions.target(last) })
  for at, row in suspects {
    index = @find(targets[at], routed.homes[row])
    if index == 0 { continue }
    edit band = routed.band_of(row)
    @merge(index, edit band, row % lanes)
    routed.holes.push(routes.by_height(band.size, row))
  }
}

// Moves a lane's positions into a lifted row's chain, in order.
inline fn Patcher.merge(edit self, index: u16, edit band: [[Position; lanes]], lane: Int) {
  edit row = @lifted[index]
  var later: Position = 0  // Position 0 is always blank, so it can serve as the chain's head.
  @previous[0] = row.last
  for at in reverse 0..band.size {
    position = replace(edit band[at][lane], 0)
    if position == 0 { break }
    while @previous[later] > position { later = @previous[later] }
    @previous[position] = replace(edit @previous[later], position)
    later = position
    row.length += 1
  }

  row.last = @previous[0]
}

fn Patcher.put_rows_back(self, edit routed: Routes) {
  var rows =
    List.filled_by(@lifted.size - 1, at => routes.by_height(@lifted[at + 1].length, at + 1))
  var holes = routed.holes.take(), next_hole = 0, homeless = List<Lifted>()
  numbers.sort_u32s(edit rows)
  numbers.sort_u32s(edit holes)
  for key in rows {
    row = @lifted[routes.index_in(key)]
    while holes.get(next_hole) is some(hole) and routes.height_in(hole) < row.length {
      routed.holes.push(hole)
      next_hole += 1
    }

    // A much taller hole is saved for a row that needs it.
    if holes.get(next_hole) is some(hole) and routes.height_in(hole) <= 2 * row.length {
      @write(row, edit routed, routes.index_in(hole))
      next_hole += 1
    } else {
      homeless.push(row)
    }
  }

  routed.holes.extend(holes[next_hole..])
  homeless.reverse()
  first = routed.homes.size
  routed.add_bands(homeless.chunks(lanes).map(band => band[0].length), homeless.size)
  for at, row in homeless { @write(row, edit routed, first + at) }
}

inline fn Patcher.write(self, row: Lifted, edit routed: Routes, hole: Int) {
  edit band = routed.band_of(hole)
  var position = row.last, first = row.last
  for at in reverse band.size - row.length..band.size {
    band[at][hole % lanes] = position
    first = replace(edit position, @previous[position])
  }

  routed.homes[hole] = row.home
  if first - lanes < routed.member_rows.size { routed.member_rows[first - lanes] = u16(hole) }
}
