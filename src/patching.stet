// Adds a few new members' hops to a bucket's routes. Each row that grows is lifted out, which
// leaves a hole, and is put back in a hole that's tall enough or else in a new band.
part proofs/patching

import sorted/numbers
import ./arrangement { Arrangement }
import ./lifting { Lifted, LiftedRows }
import ./roster { Bucket, lanes }
import ./routes { ByHeight, Routes }
import ./stage { Position, Stage }

// Space that's used again for each bucket.
pub type Patcher { lifted: LiftedRows }

pub fn Patcher.new(shard_slots: Int) -> Patcher { Patcher { lifted: LiftedRows(shard_slots) } }

spec fn Patcher.slots(self) -> Int { @lifted.by_home.size }

// The routes suited the members that `before` counts.
spec fn Patcher.were_right(self, routed: Routes, from: Stage, before: [Bucket]) -> Bool {
  routed.are_right_for(from.aims_with(before), @slots())
    and routed.member_rows.size == from.own_size(before)
}

// `before` has the buckets as they were when the routes were last right. Returns false if the rows
// or the terms might outgrow their 16-bit numbers, and the routes then have to be made afresh.
pub fn Patcher.patch(edit self, edit routed: Routes, from: Stage, before: [Bucket]) -> Bool {
  claim if result and @were_right(old routed, from, before) { routed.suit(from, @slots()) }

  if from.size() > stage.max_size { panic("regrouping makes every stage fit") }
  @lifted.clear()
  @add_new_hops(edit routed, from, before)
  spec is_sound = @were_right(old routed, from, before)
  proof if is_sound {
    right_routes_can_be_lifted(old routed, routed, from, before, @lifted)
  }

  count = @lifted.rows.size
  if routed.homes.size + count + lanes > 1 << 16 or routed.terms.size > 1 << 15 { return false }
  if count > 1 {
    @lift_old_rows(edit routed, from, proof_only(before))
    @put_rows_back(edit routed, proof_only(from.aims()))
  } else {
    prove if is_sound { from.aims() == from.aims_with(before) }
  }

  true
}

// The aims of the members that have joined since `before`, for the positions before `end`.
spec fn new_aims(from: Stage, before: [Bucket], end: Int) -> [Arrangement] {
  opaque

  claim result.size == from.aims().size and every position, aim in result {
    aim
      == if position < end and from.aims_with(before)[position] == 0 {
        from.aims()[position]
      } else {
        0
      }
  }

  range_list(0, from.aims().size).map(position => {
    if position < end and from.aims_with(before)[position] == 0 { from.aims()[position] } else { 0 }
  })
}

simd fn Patcher.add_new_hops(edit self, edit routed: Routes, from: Stage, before: [Bucket]) {
  proved require @lifted.rows.size == 1 and from.aims().size <= @lifted.previous.size
  claim @lifted.have_chains_of(new_aims(from, before, from.aims().size))
  claim @slots() == old @slots() and @lifted.previous.size == old @lifted.previous.size
  claim routed.member_rows.size == from.own_size(from.members.buckets)
    and (old routed.member_rows).is_prefix_of(routed.member_rows)
  claim every at in from.own_size(before)..routed.member_rows.size { from.member_of(0, at) != 0 }

  own = from.section(0)
  if routed.member_rows.size > own.size { panic("no member leaves between patches") }
  routed.member_rows.reserve_exact(own.size - routed.member_rows.size)
  routed.member_rows.grow_to(own.size, 0)
  @add_section(from, before, 0, lanes)

  var start = lanes + own.room, flips_start = 0
  for index, hopping in from.operator.hoppings {
    (hop, section) = (hopping.hop, from.section(index + 1))
    @add_section(from, before, index + 1, start)
    if hop.is_signed() {
      for at in before[section.bucket].size..section.size {
        flips = Int(hop.flips_sign(section.arrangements[at]))
        routed.flips[flips_start + at / lanes] |= u8(flips) << (at % lanes)
      }

      flips_start += section.room / lanes
    }

    start += section.room
  }
}

// Adds a term for each of a section's new members that sends weight.
inline fn Patcher.add_section(edit self, from: Stage, before: [Bucket], index: Int, start: Int) {
  proved require 0 <= index <= from.operator.hoppings.size and start == from.start_of(index)
  proved require @lifted.have_chains_of(new_aims(from, before, start))
    and from.aims().size <= @lifted.previous.size
  claim @lifted.have_chains_of(new_aims(from, before, from.start_of(index + 1)))
  claim @slots() == old @slots() and @lifted.previous.size == old @lifted.previous.size
  claim index > 0 or every at in from.own_size(before)..from.own_size(from.members.buckets) {
    from.member_of(0, at) != 0
  }

  section = from.section(index)
  first = Int(before[section.bucket].size)
  if first > section.size { panic("no member leaves between patches") }

  proof stage.aims_follow_sections(from, before, index, 1 + from.operator.hoppings.size)
  proof stage.aims_follow_sections(
    from,
    from.members.buckets,
    index,
    1 + from.operator.hoppings.size,
  )
  prove new_aims(from, before, start) == new_aims(from, before, start + first)
  for at in first..section.size {
    invariant index > 0 or every done in first..at { from.member_of(0, done) != 0 }

    member = section.arrangements[at]
    spec linked = new_aims(from, before, start + at)
    if index > 0 and not from.operator.hoppings[index - 1].hop.is_open(member) {
      prove new_aims(from, before, start + at + 1) == linked
      continue
    }

    target = if index == 0 { member } else { from.operator.hoppings[index - 1].hop.apply(member) }
    @lifted.add_term(target, Position(start + at), proof_only(linked))
    prove new_aims(from, before, start + at + 1) == linked.with_item_at(start + at, target)
  }

  prove new_aims(from, before, start + section.size)
    == new_aims(from, before, from.start_of(index + 1))
}

// Lifts out each row that a new member sends weight to.
fn Patcher.lift_old_rows(
  edit self,
  edit routed: Routes,
  from: Stage,
  before: ProofOnly<List<Bucket>>,
) {
  spec old_aims = from.aims_with(before)
  spec aims = from.aims()
  proved require @lifted.have_chains_of(new_aims(from, before, aims.size))
  claim @slots() == old @slots()
  claim if can_lift(old routed, old_aims, aims, old @lifted) { awaits(routed, @lifted, aims, 1) }

  positions = from.index()
  suspects = routed.rows_where(home => @lifted.by_home[home] != 0)

  // Separate passes let the cache misses of many rows overlap.
  lasts = suspects.map(row => routed.last_position(row))
  targets = lasts.map(last => if last == 0 { 0 } else { positions.target(last) })
  spec var linked = new_aims(from, before, aims.size)
  for at, row in suspects {
    invariant @lifted.by_home == old @lifted.by_home and @lifted.has_targets_of(old @lifted)
    invariant if can_lift(old routed, old_aims, aims, old @lifted) {
      is_lifting(routed, @lifted, old_aims, aims, linked) and every other in 0..routed.homes.size {
        is_lifted = (any done in 0..at { suspects[done] == other })
          and (old routed).last_of(other) != 0
          and @lifted.has(old_aims[(old routed).last_of(other)])
        if is_lifted {
          routed.is_blank(other)
        } else {
          routed.lane(other) == (old routed).lane(other)
        }
      }
    }

    index = @lifted.find(targets[at], routed.homes[row])
    if index == 0 { continue }
    @lift_row(edit routed, row, index, proof_only(old_aims), proof_only(aims), proof_only(linked))
    spec linked = lifting.joined(linked, old_aims, targets[at], 0)
  }

  proof {
    if can_lift(old routed, old_aims, aims, old @lifted) {
      lifted_rows_await_their_places(old routed, routed, @lifted, old_aims, aims, linked)
    }
  }
}

// Moves a row's positions to its chain, which leaves a hole.
inline fn Patcher.lift_row(
  edit self,
  edit routed: Routes,
  row: u16,
  index: u16,
  old_aims: ProofOnly<List<Arrangement>>,
  aims: ProofOnly<List<Arrangement>>,
  linked: ProofOnly<List<Arrangement>>,
) {
  require 0 < index < @lifted.rows.size
  spec target = (old @lifted.rows)[index].target
  claim @lifted.by_home == old @lifted.by_home and @lifted.has_targets_of(old @lifted)
  claim if is_lifting(old routed, old @lifted, old_aims, aims, linked)
      and (old routed).is_row_of(row, old_aims, target) {
    is_lifting(routed, @lifted, old_aims, aims, lifting.joined(linked, old_aims, target, 0))
      and routed.is_blank(row)
      and routed.has_other_rows_of(old routed, row)
  }

  edit band = routed.band_of(row)
  spec is_sound = is_lifting(old routed, old @lifted, old_aims, aims, linked)
    and (old routed).is_row_of(row, old_aims, (old @lifted.rows)[index].target)
  prove if is_sound {
    band.map(term => term[row % lanes]) == (old routed).lane(row)
  }

  @lifted.merge(index, edit band, row % lanes, old_aims, linked)
  routed.holes.push(routes.by_height(band.size, row))
  prove if is_sound {
    routed.is_blank(row) and routed.has_other_rows_of(old routed, row)
  }

  prove if is_sound { routed.has_rows_for(old_aims, @slots()) }
  proof if is_sound {
    only_one_target_changes(routed, old routed, old_aims, @slots(), row)
  }
}

fn Patcher.put_rows_back(self, edit routed: Routes, aims: ProofOnly<List<Arrangement>>) {
  claim if awaits(old routed, @lifted, aims, 1) { routed.are_right_for(aims, @slots()) }

  places = find_places(@lifted.rows, edit routed)
  spec is_sound = awaits(old routed, @lifted, aims, 1)
  for index in 1..@lifted.rows.size {
    invariant if is_sound {
      awaits(routed, @lifted, aims, index) and are_places(routed, places, index, routed.holes)
    }

    @write(index, edit routed, places[index] else panic("each row is given a place"), aims)
  }
}

// Takes a blank row for each lifted one, from the holes or from new bands.
fn find_places(rows: [Lifted], edit routed: Routes) -> List<u16?> {
  claim result.size == rows.size
  claim if (old routed).has_bands() and (old routed).are_holes(old routed.holes) {
    routed.extends(old routed)
      and routed.are_holes(routed.holes)
      and are_places(routed, result, 0, routed.holes)
  }

  spec is_sound = (old routed).has_bands() and (old routed).are_holes(old routed.holes)
  var by_length = List.filled_by(rows.size - 1, at => routes.by_height(rows[at + 1].length, at + 1))
  var holes = routed.holes.take(), next_hole = 0
  var places = List<u16?>.filled(rows.size, none), homeless = List<Int>()
  numbers.sort_u32s(edit by_length)
  numbers.sort_u32s(edit holes)
  proof permutation_distinct(holes, old routed.holes, hole => routes.index_in(hole))
  for key in by_length {
    invariant if is_sound { is_dealing(routed, places, holes, next_hole) }

    (index, length) = (routes.index_in(key), routes.height_in(key))
    while holes.get(next_hole) is some(hole) and routes.height_in(hole) < length {
      invariant if is_sound { is_dealing(routed, places, holes, next_hole) }

      routed.holes.push(hole)
      next_hole += 1
    }

    // A much taller hole is saved for a row that needs it.
    if holes.get(next_hole) is some(hole) and routes.height_in(hole) <= 2 * length {
      places[index] = u16(routes.index_in(hole))
      next_hole += 1
    } else {
      homeless.push(index)
    }
  }

  routed.holes.extend(holes[next_hole..])
  prove if is_sound {
    routed.are_holes(routed.holes) and are_places(routed, places, 0, routed.holes)
  }

  homeless.reverse()
  first = routed.homes.size
  routed.add_bands(homeless.chunks(lanes).map(band => rows[band[0]].length), homeless.size)
  for at, index in homeless {
    invariant if is_sound {
      are_places(routed, places, 0, routed.holes)
        and every place in places { (place else -1) < first + at }
    }

    places[index] = u16(first + at)
  }

  places
}

inline fn Patcher.write(
  self,
  index: Int,
  edit routed: Routes,
  hole: u16,
  aims: ProofOnly<List<Arrangement>>,
) {
  require 0 < index < @lifted.rows.size
  spec is_sound =
    awaits(old routed, @lifted, aims, index) and is_place(old routed, hole, old routed.holes)
  claim if is_sound {
    awaits(routed, @lifted, aims, index + 1) and routed.has_other_rows_of(old routed, hole)
  }

  row = @lifted.rows[index]
  edit band = routed.band_of(hole)
  prove if is_sound {
    band.map(term => term[hole % lanes]) == (old routed).lane(hole)
  }

  first = row.write(@lifted.previous, edit band, hole % lanes, aims)
  spec written = band.map(term => term[hole % lanes])
  routed.homes[hole] = row.home
  if first - lanes < routed.member_rows.size { routed.member_rows[first - lanes] = hole }
  prove if is_sound {
    routed.lane(hole) == written and routed.has_other_rows_of(old routed, hole)
  }

  prove if is_sound {
    routed.is_right_row(hole, aims, @slots()) and routed.is_row_of(hole, aims, row.target)
  }

  prove if is_sound { routed.has_rows_for(aims, @slots()) }
  proof if is_sound {
    one_less_row_awaits(old routed, routed, @lifted, aims, index, hole, first)
  }
}
