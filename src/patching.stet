// Adds a few new members' hops to a bucket's routes. Each row that grows is lifted out, which
// leaves a hole, and is put back in a hole that's tall enough or else in a new band.
import sorted/numbers
import ./arrangement { Arrangement }
import ./lifting { Lifted, LiftedRows }
import ./roster { Bucket, lanes }
import ./routes { Routes }
import ./stage { Position, Stage }

// Space that's used again for each bucket.
pub type Patcher { lifted: LiftedRows }

pub fn Patcher.new(shard_slots: Int) -> Patcher { Patcher { lifted: LiftedRows(shard_slots) } }

// `before` has the buckets as they were when the routes were last right. Returns false if the rows
// or the terms might outgrow their 16-bit numbers, and the routes then have to be made afresh.
pub fn Patcher.patch(edit self, edit routed: Routes, from: Stage, before: [Bucket]) -> Bool {
  require from.size() <= stage.max_size

  @lifted.clear()
  @add_new_hops(edit routed, from, before)
  count = @lifted.rows.size
  if routed.homes.size + count + lanes > 1 << 16 or routed.terms.size > 1 << 15 { return false }
  if count > 1 {
    @lift_old_rows(edit routed, from)
    @put_rows_back(edit routed)
  }

  true
}

// The aims of the members that have joined since `before`, for the positions before `end`.
spec fn new_aims(from: Stage, before: [Bucket], end: Int) -> [Arrangement] {
  opaque

  claim result.size == from.aims().size and every position, aim in result {
    aim
      == if position < end and from.aims_with(before)[position] == 0 {
        from.aims()[position]
      } else {
        0
      }
  }

  range_list(0, from.aims().size).map(position => {
    if position < end and from.aims_with(before)[position] == 0 { from.aims()[position] } else { 0 }
  })
}

simd fn Patcher.add_new_hops(edit self, edit routed: Routes, from: Stage, before: [Bucket]) {
  proved require @lifted.rows.size == 1 and from.aims().size <= @lifted.previous.size
  claim @lifted.have_chains_of(new_aims(from, before, from.aims().size))
  claim @lifted.by_home.size == old @lifted.by_home.size
    and @lifted.previous.size == old @lifted.previous.size
  claim routed.member_rows.size == from.own_size(from.members.buckets)
    and (old routed.member_rows).is_prefix_of(routed.member_rows)
  claim every at in from.own_size(before)..routed.member_rows.size { from.member_of(0, at) != 0 }

  own = from.section(0)
  if routed.member_rows.size > own.size { panic("no member leaves between patches") }
  routed.member_rows.reserve_exact(own.size - routed.member_rows.size)
  routed.member_rows.grow_to(own.size, 0)
  @add_section(from, before, 0, lanes)

  var start = lanes + own.room, flips_start = 0
  for index, hopping in from.operator.hoppings {
    invariant start == from.start_of(index + 1)
      and @lifted.have_chains_of(new_aims(from, before, start))
    invariant @lifted.by_home.size == old @lifted.by_home.size
      and @lifted.previous.size == old @lifted.previous.size

    (hop, section) = (hopping.hop, from.section(index + 1))
    @add_section(from, before, index + 1, start)
    if hop.is_signed() {
      for at in before[section.bucket].size..section.size {
        flips = Int(hop.flips_sign(section.arrangements[at]))
        routed.flips[flips_start + at / lanes] |= u8(flips) << (at % lanes)
      }

      flips_start += section.room / lanes
    }

    start += section.room
  }
}

// Adds a term for each of a section's new members that sends weight.
inline fn Patcher.add_section(edit self, from: Stage, before: [Bucket], index: Int, start: Int) {
  proved require 0 <= index <= from.operator.hoppings.size and start == from.start_of(index)
  proved require @lifted.have_chains_of(new_aims(from, before, start))
    and from.aims().size <= @lifted.previous.size
  claim @lifted.have_chains_of(new_aims(from, before, from.start_of(index + 1)))
  claim @lifted.by_home.size == old @lifted.by_home.size
    and @lifted.previous.size == old @lifted.previous.size
  claim index > 0 or every at in from.own_size(before)..from.own_size(from.members.buckets) {
    from.member_of(0, at) != 0
  }

  section = from.section(index)
  first = min(Int(before[section.bucket].size), section.size)
  proof stage.aims_follow_sections(from, before, index, 1 + from.operator.hoppings.size)
  proof stage.aims_follow_sections(
    from,
    from.members.buckets,
    index,
    1 + from.operator.hoppings.size,
  )
  prove new_aims(from, before, start) == new_aims(from, before, start + first)
  for at in first..section.size {
    invariant @lifted.have_chains_of(new_aims(from, before, start + at))
    invariant @lifted.by_home.size == old @lifted.by_home.size
      and @lifted.previous.size == old @lifted.previous.size
    invariant index > 0 or every done in first..at { from.member_of(0, done) != 0 }

    member = section.arrangements[at]
    spec linked = new_aims(from, before, start + at)
    if index > 0 and not from.operator.hoppings[index - 1].hop.is_open(member) {
      prove new_aims(from, before, start + at + 1) == linked
      continue
    }

    target = if index == 0 { member } else { from.operator.hoppings[index - 1].hop.apply(member) }
    @lifted.add_term(target, Position(start + at), proof_only(linked))
    prove new_aims(from, before, start + at + 1) == linked.with_item_at(start + at, target)
  }

  prove new_aims(from, before, start + section.size)
    == new_aims(from, before, from.start_of(index + 1))
}

fn Patcher.lift_old_rows(edit self, edit routed: Routes, from: Stage) {
  positions = from.index()
  suspects = routed.rows_where(home => @lifted.by_home[home] != 0)

  // Separate passes let the cache misses of many rows overlap.
  lasts = suspects.map(row => routed.last_position(row))
  targets = lasts.map(last => if last == 0 { 0 } else { positions.target(last) })
  for at, row in suspects {
    index = @lifted.find(targets[at], routed.homes[row])
    if index == 0 { continue }
    edit band = routed.band_of(row)
    @lifted.merge(index, edit band, row % lanes, proof_only([]), proof_only([]))
    routed.holes.push(routes.by_height(band.size, row))
  }
}

fn Patcher.put_rows_back(self, edit routed: Routes) {
  var rows = List.filled_by(
    @lifted.rows.size - 1,
    at => routes.by_height(@lifted.rows[at + 1].length, at + 1),
  )
  var holes = routed.holes.take(), next_hole = 0, homeless = List<Lifted>()
  numbers.sort_u32s(edit rows)
  numbers.sort_u32s(edit holes)
  for key in rows {
    row = @lifted.rows[routes.index_in(key)]
    while holes.get(next_hole) is some(hole) and routes.height_in(hole) < row.length {
      routed.holes.push(hole)
      next_hole += 1
    }

    // A much taller hole is saved for a row that needs it.
    if holes.get(next_hole) is some(hole) and routes.height_in(hole) <= 2 * row.length {
      @write(row, edit routed, routes.index_in(hole))
      next_hole += 1
    } else {
      homeless.push(row)
    }
  }

  routed.holes.extend(holes[next_hole..])
  homeless.reverse()
  first = routed.homes.size
  routed.add_bands(homeless.chunks(lanes).map(band => band[0].length), homeless.size)
  for at, row in homeless { @write(row, edit routed, first + at) }
}

inline fn Patcher.write(self, row: Lifted, edit routed: Routes, hole: Int) {
  edit band = routed.band_of(hole)
  var position = row.last, first = row.last
  for at in reverse band.size - row.length..band.size {
    band[at][hole % lanes] = position
    first = replace(edit position, @lifted.previous[position])
  }

  routed.homes[hole] = row.home
  if first - lanes < routed.member_rows.size { routed.member_rows[first - lanes] = u16(hole) }
}
