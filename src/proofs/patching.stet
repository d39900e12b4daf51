// What's true of the routes at each stage of a patch.
part of patching

import ../chains

proof fn new_members_only_add_aims(from: Stage, before: [Bucket]) {
  claim every position, aim in from.aims_with(before) { aim == 0 or aim == from.aims()[position] }

  count = 1 + from.operator.hoppings.size
  prove every position, aim in from.aims_with(before) {
    aim == 0 or aim == from.aims()[position]
  } by {
    section = from.section_at(position, count)
    stage.aims_follow_sections(from, before, section, count)
    stage.aims_follow_sections(from, from.members.buckets, section, count)
  }
}

// The bucket's own members have the first positions after the blanks.
spec fn has_members(aims: [Arrangement], count: Int) -> Bool {
  0 <= count
    and lanes + count <= aims.size
    and roster.has_no_repeats(aims[..lanes + count])
    and every position in 0..lanes + count { (aims[position] == 0) == (position < lanes) }
}

// Before any row is lifted. The routes are right for the old aims, apart from new members' rows.
spec fn can_lift(
  routed: Routes,
  old_aims: [Arrangement],
  aims: [Arrangement],
  lifted: LiftedRows,
) -> Bool {
  old_aims.size == aims.size
    and has_members(aims, routed.member_rows.size)
    and routed.has_rows_for(old_aims, lifted.by_home.size)
    and (every position, aim in old_aims {
      aim == 0 or (aim == aims[position] and routed.has_row_of(old_aims, aim))
    })
    and every at, row in routed.member_rows {
      old_aims[lanes + at] == 0 or routed.is_row_of(row, old_aims, aims[lanes + at])
    }
}

proof fn right_routes_can_be_lifted(
  stored: Routes,
  routed: Routes,
  from: Stage,
  before: [Bucket],
  lifted: LiftedRows,
) {
  spec old_aims = from.aims_with(before)

  require stored.are_right_for(old_aims, lifted.by_home.size)
  require stored.member_rows.size == from.own_size(before)
  require routed.terms == stored.terms, routed.band_ends == stored.band_ends
  require routed.homes == stored.homes, routed.holes == stored.holes
  require stored.member_rows.is_prefix_of(routed.member_rows)
  require routed.member_rows.size == from.own_size(from.members.buckets)
  require every at in from.own_size(before)..routed.member_rows.size { from.member_of(0, at) != 0 }

  claim can_lift(routed, old_aims, from.aims(), lifted)

  new_members_only_add_aims(from, before)
  stage.own_members_come_first(from, from.members.buckets)
  stage.aims_follow_sections(from, before, 0, 1 + from.operator.hoppings.size)
  prove every row in 0..routed.homes.size { routed.lane(row) == stored.lane(row) }
  prove routed.has_rows_for(old_aims, lifted.by_home.size)
  prove every aim in old_aims { aim == 0 or routed.has_row_of(old_aims, aim) } by {
    prove chains.is_last(old_aims, chains.latest(old_aims, aim, old_aims.size))
  }

  prove every at in stored.member_rows.size..routed.member_rows.size { old_aims[lanes + at] == 0 }
  prove every at, row in stored.member_rows {
    old_aims[lanes + at] != 0 and routed.is_row_of(row, old_aims, old_aims[lanes + at])
  }
}

// `filled` has one row more than `emptied`.
proof fn only_one_target_changes(
  emptied: Routes,
  filled: Routes,
  aims: [Arrangement],
  slots: Size,
  row: Int,
) {
  require emptied.has_other_rows_of(filled, row), filled.has_rows_for(aims, slots)
  require emptied.is_blank(row), filled.is_right_row(row, aims, slots)
  claim every aim in aims {
    emptied.has_row_of(aims, aim)
      == (filled.has_row_of(aims, aim) and aim != aims[filled.last_of(row)])
  }

  prove every other in 0..filled.homes.size {
    emptied.last_of(other) == if other == row { 0 } else { filled.last_of(other) }
  }
}

// While rows are lifted. Each position that has a target is either in a row or `linked`.
spec fn is_lifting(
  routed: Routes,
  lifted: LiftedRows,
  old_aims: [Arrangement],
  aims: [Arrangement],
  linked: [Arrangement],
) -> Bool {
  old_aims.size == aims.size == linked.size
    and lifted.have_chains_of(linked)
    and old_aims[0] == 0
    and routed.has_rows_for(old_aims, lifted.by_home.size)
    and every position, aim in old_aims {
      (aim == 0 or aim == aims[position])
        and linked[position]
          == if aim != 0 and routed.has_row_of(old_aims, aim) { 0 } else { aims[position] }
    }
}

// While rows are put back. Each target either has its row, or is among the lifted from `first` on.
spec fn awaits(routed: Routes, lifted: LiftedRows, aims: [Arrangement], first: Int) -> Bool {
  first >= 1
    and has_members(aims, routed.member_rows.size)
    and routed.has_rows_for(aims, lifted.by_home.size)
    and (every index in first..lifted.rows.size {
      lifted.rows[index].has_chain_of(aims, lifted.previous)
        and not routed.has_row_of(aims, lifted.rows[index].target)
    })
    and (every aim in aims {
      aim == 0 or is_waiting(lifted, first, aim) or routed.has_row_of(aims, aim)
    })
    and every at, row in routed.member_rows {
      is_waiting(lifted, first, aims[lanes + at]) or routed.is_row_of(row, aims, aims[lanes + at])
    }
}

spec fn is_waiting(lifted: LiftedRows, first: Int, target: Arrangement) -> Bool {
  any index in max(first, 0)..lifted.rows.size { lifted.rows[index].target == target }
}

proof fn lifted_rows_await_their_places(
  before: Routes,
  routed: Routes,
  lifted: LiftedRows,
  old_aims: [Arrangement],
  aims: [Arrangement],
  linked: [Arrangement],
) {
  require can_lift(before, old_aims, aims, lifted),
    is_lifting(routed, lifted, old_aims, aims, linked)
  require routed.member_rows == before.member_rows, routed.homes.size == before.homes.size
  require every row in 0..routed.homes.size {
    if before.last_of(row) != 0 and lifted.has(old_aims[before.last_of(row)]) {
      routed.is_blank(row)
    } else {
      routed.lane(row) == before.lane(row)
    }
  }

  claim awaits(routed, lifted, aims, 1)

  prove every index in 1..lifted.rows.size {
    not routed.has_row_of(old_aims, lifted.rows[index].target)
  }

  prove every row in 0..routed.homes.size {
    routed.is_blank(row) or routed.is_right_row(row, aims, lifted.by_home.size)
  } by {
    target = old_aims[routed.last_of(row)]
    chains.other_targets_do_not_matter(old_aims, aims, target)
  }

  prove every index in 1..lifted.rows.size {
    lifted.rows[index].has_chain_of(aims, lifted.previous)
  } by {
    chains.other_targets_do_not_matter(linked, aims, lifted.rows[index].target)
  }
}

proof fn one_less_row_awaits(
  before: Routes,
  routed: Routes,
  lifted: LiftedRows,
  aims: [Arrangement],
  index: Int,
  hole: u16,
  first: Int,
) {
  require 0 < index < lifted.rows.size, awaits(before, lifted, aims, index), before.is_blank(hole)

  spec target = lifted.rows[index].target

  require routed.has_other_rows_of(before, hole), routed.has_rows_for(aims, lifted.by_home.size)
  require routed.is_right_row(hole, aims, lifted.by_home.size), routed.is_row_of(hole, aims, target)
  require 0 < first < aims.size, aims[first] == target, chains.latest(aims, target, first) == 0
  require routed.member_rows.size == before.member_rows.size
  require every at, row in routed.member_rows {
    row == if lanes + at == first { hole } else { before.member_rows[at] }
  }

  claim awaits(routed, lifted, aims, index + 1)

  only_one_target_changes(before, routed, aims, lifted.by_home.size, hole)
}

spec fn is_place(routed: Routes, row: Int, holes: [ByHeight]) -> Bool {
  0 <= row < routed.homes.size
    and routed.is_blank(row)
    and every hole in holes { routes.index_in(hole) != row }
}

// The places from `first` on are different blank rows, and none is still listed as a hole.
spec fn are_places(routed: Routes, places: [u16?], first: Int, holes: [ByHeight]) -> Bool {
  first >= 0 and every index in first..places.size {
    if places[index] is some(place) {
      is_place(routed, place, holes)
        and every earlier in first..index { places[earlier] != some(place) }
    }
  }
}

// Each hole before `next` has been passed over, or else is one row's place.
spec fn is_dealing(routed: Routes, places: [u16?], holes: [ByHeight], next: Int) -> Bool {
  0 <= next <= holes.size
    and routed.are_holes(routed.holes)
    and routed.are_holes(holes)
    and are_places(routed, places, 0, routed.holes)
    and every at in next..holes.size {
      row = routes.index_in(holes[at])
      is_place(routed, row, routed.holes) and every place in places { (place else -1) != row }
    }
}
