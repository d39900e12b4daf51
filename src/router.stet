// Works out a bucket's routes, by sending each hop to a hash table that fits in a core's cache.
import ./arrangement { Arrangement, Hop }
import ./chains { follows, is_last, is_linked, tally }
import ./roster { lanes }
import ./row_order
import ./routes { Routes }
import ./scanning { each_index_where }
import ./seating
import ./stage { Position, Stage }

// Space that's used again for each bucket. Every list but `latest` has an item for each position.
pub type Router {
  pub readonly shard_slots: Size,
  targets: List<Arrangement>,  // Where each position's contribution goes, or 0 if it can't hop.
  previous: List<Position>,    // The position before it with the same target, or 0.
  lengths: List<u16>,          // If it's the last with its target, how many have that. Otherwise 0.
  latest: List<Position>,      // The hash table: the last position for each target, or 0 if vacant.
}

pub fn Router.new(shard_slots: Int) -> Router {
  Router { shard_slots, targets: [], previous: [], lengths: [], latest: [] }
}

pub simd fn Router.route(edit self, from: Stage) -> Routes {
  claim result.suit(from, @shard_slots) and @shard_slots == old @shard_slots

  size = from.size()
  @targets.grow_to(size, 0)
  @previous.grow_to(size, 0)
  @lengths.grow_to(size, 0)
  @latest.grow_to(3 * size, 0)
  edit targets = @targets[..size]
  edit previous = @previous[..size]
  edit lengths = @lengths[..size]
  flips = aim(from, edit targets)
  link(targets, edit @latest, edit previous, edit lengths)
  rows = row_order.sort_rows(lengths, from.section_count())
  var routed = lay_out(rows, targets, previous, lengths, @shard_slots)
  routed.flips = flips

  // The lengths have been used, so their list can now give the row that ends at each position.
  for row, last in rows {
    invariant lengths.size == size and every done in 0..row { lengths[rows[done]] == done }

    lengths[last] = u16(row)
  }

  own = from.section(0)
  proof stage.own_members_come_first(from, from.members.buckets)
  routed.member_rows = find_rows(own.arrangements[..own.size], @latest, targets, lengths)
  prove targets == from.aims() and own.size == from.own_size(from.members.buckets)
  prove every at, row in routed.member_rows {
    routed.is_row_of(row, targets, targets[lanes + at])
  } by {
    prove own.arrangements[at] == targets[lanes + at] and own.arrangements[at] != 0
    last = chains.latest(targets, own.arrangements[at], targets.size)
    prove is_last(targets, last) and lengths[last] == row
    prove any listed in rows { listed == last }
  }

  routed
}

// Gives each row a lane, in the order of `rows`.
inline fn lay_out(
  rows: [Position],
  targets: [Arrangement],
  previous: [Position],
  lengths: [u16],
  shard_slots: Size,
) -> Routes {
  proved require is_linked(targets, previous, targets.size)
    and previous.size > 0
    and previous[0] == 0
  proved require are_lengths(lengths, targets, targets.size) and row_order.are_rows(rows, lengths)
  claim result.are_right_for(targets, shard_slots) and rows.size <= result.homes.size
  claim every row, last in rows { result.last_of(row) == last }

  var routed = Routes { flips: [] }
  heights = List.filled_by(rows.size.ceil_div(lanes), band => lengths[rows[band * lanes]])
  routed.add_bands(heights, rows.size)
  list_terms(rows, previous, edit routed)
  for row, last in rows {
    invariant routed.homes.size == heights.size * lanes and every done in 0..row {
      routed.homes[done] == seating.home_slot(shard_slots, targets[rows[done]])
    }

    routed.homes[row] = u16(seating.home_slot(shard_slots, targets[last]))
  }

  prove every row, last in rows { routed.is_right_row(row, targets, shard_slots) } by {
    chains.tally_follows_latest(targets, targets[last], targets.size)
    prove lengths[last] <= heights[row / lanes]
    chains.links_give_a_route(routed.lane(row), previous, targets, last)
  }

  prove every row in rows.size..routed.homes.size { routed.is_blank(row) } by {
    chains.links_keep_a_blank(routed.lane(row), previous, routed.lane(row).size - 1)
  }

  routed
}

inline fn find_rows(
  members: [Arrangement],
  latest: [Position],
  targets: [Arrangement],
  row_at: [u16],
) -> List<u16> {
  require members.all(member => member != 0)
  proved require is_table_of(latest, targets, targets.size) and targets.size > 0 and targets[0] == 0
  claim result.size == members.size and every at, row in result {
    members[at] != 0 and row_at.get(chains.latest(targets, members[at], targets.size)) == some(row)
  }

  members.map(member => {
    slot = find_slot(latest, targets, member)
    row_at[latest[slot]]
  })
}

// Fills in the targets, and returns the stage's flips.
simd fn aim(from: Stage, edit targets: [Arrangement]) -> List<u8> {
  proved require targets.size == from.aims().size
  claim targets == from.aims()

  own = from.section(0)
  targets[..lanes].fill(0)
  targets[lanes..][..own.size].copy_from(own.arrangements[..own.size])
  targets[lanes + own.size..lanes + own.room].fill(0)
  var flips = List.filled(targets.size / lanes, u8(0)), flips_size = 0, start = lanes + own.room
  for index, hopping in from.operator.hoppings {
    invariant start <= targets.size
      and targets[..start] == from.aims_before(from.members.buckets, index + 1)

    section = from.section(index + 1)
    next = from.section(min(index + 2, from.operator.hoppings.size)).arrangements
    edit to = targets[start..][..section.arrangements.size]
    aim_section(hopping.hop, section.arrangements, next, edit to, edit flips[flips_size..])
    targets[start + section.size..start + section.room].fill(0)
    if hopping.hop.is_signed() { flips_size += section.room / lanes }
    start += section.room
  }

  copy flips[..flips_size]
}

inline fn aim_section(
  hop: Hop,
  from: [Arrangement],
  next: [Arrangement],
  edit to: [Arrangement],
  edit flips: [u8],
) {
  require from.size == to.size
  claim every at in 0..from.size / lanes * lanes {
    to[at] == if hop.is_open(from[at]) { hop.apply(from[at]) } else { 0 }
  }

  for vector in 0..from.size / lanes {
    next.prefetch(vector * lanes)
    var row = [Arrangement(0); lanes], flipped: u8 = 0
    for k in 0..lanes { row[k] = from[vector * lanes + k] }
    for k in 0..lanes {
      flipped |= if hop.flips_sign(row[k]) { u8(1) << k } else { 0 }
    }

    for k in 0..lanes {
      row[k] = if hop.is_open(row[k]) { hop.apply(row[k]) } else { 0 }
    }

    for k in 0..lanes { to[vector * lanes + k] = row[k] }
    flips[vector] = flipped
  }
}

// Chains together the positions that have the same target.
simd fn link(
  targets: [Arrangement],
  edit latest: [Position],
  edit previous: [Position],
  edit lengths: [u16],
) {
  require previous.size == targets.size,
    lengths.size == targets.size,
    targets.size <= stage.max_size
  proved require targets.size > 0 and targets[0] == 0
  claim is_table_of(latest, targets, targets.size) and is_linked(targets, previous, targets.size)
  claim previous[0] == 0 and are_lengths(lengths, targets, targets.size)

  previous[0] = 0
  latest.fill(0)
  lengths.fill(0)
  each_index_where(
    targets,
    target => target != 0,
    position => {
      // The table leads to the latest position so far of each target.
      invariant is_table_of(latest, targets, position)

      slot = find_slot(latest, targets, targets[position])
      before = latest[slot]
      proof a_search_finds_the_latest(latest, targets, position, targets[position], slot)
      proof chains.tally_follows_latest(targets, targets[position], position)
      latest[slot] = Position(position)
      previous[position] = before
      lengths[position] = lengths[before] + 1
      lengths[before] = 0
    },
  )
}

// The table has the latest position before `end` for each target, where a search for it ends.
spec fn is_table_of(latest: [Position], targets: [Arrangement], end: Int) -> Bool {
  0 <= end <= targets.size
    and latest.size <= 1 << 48
    and (every slot, position in latest {
      position == 0
        or (position < end
          and targets[position] != 0
          and position == chains.latest(targets, targets[position], end)
          and is_reached(latest, targets, targets[position], slot))
    })
    and every position in 1..end {
      targets[position] == 0
        or any found in latest { found < targets.size and targets[found] == targets[position] }
    }
}

// A search for the arrangement gets as far as `end`, wrapping around if it has to.
spec fn is_reached(
  latest: [Position],
  targets: [Arrangement],
  wanted: Arrangement,
  end: Int,
) -> Bool {
  latest.size <= 1 << 48 and every slot, position in latest {
    home = first_slot(latest.size, wanted)
    is_passed = if home <= end { home <= slot < end } else { slot >= home or slot < end }
    not is_passed
      or (position < targets.size and targets[position] != 0 and targets[position] != wanted)
  }
}

spec fn ends_search(
  latest: [Position],
  targets: [Arrangement],
  wanted: Arrangement,
  slot: Int,
) -> Bool {
  0 <= slot < latest.size
    and latest[slot] < targets.size
    and (targets[latest[slot]] == 0 or targets[latest[slot]] == wanted)
    and is_reached(latest, targets, wanted, slot)
}

proof fn a_search_finds_the_latest(
  latest: [Position],
  targets: [Arrangement],
  end: Int,
  wanted: Arrangement,
  slot: Int,
) {
  require is_table_of(latest, targets, end), ends_search(latest, targets, wanted, slot)
  require wanted != 0, targets[0] == 0
  claim latest[slot] == chains.latest(targets, wanted, end)
  claim every other, position in latest { other == slot or targets[position] != wanted }
}

// The latest position before `end` with each target has the count of them, and the others have 0.
spec fn are_lengths(lengths: [u16], targets: [Arrangement], end: Int) -> Bool {
  lengths.size == targets.size and every position, target in targets {
    is_latest = target != 0 and position > 0 and chains.latest(targets, target, end) == position
    lengths[position] == if is_latest { 1 + tally(targets, target, position) } else { 0 }
  }
}

inline fn first_slot(slot_count: Size, wanted: Arrangement) -> Int {
  Int((wanted *% 0x9e37_79b9_7f4a_7c15).mul_high(u64(slot_count)))
}

// Returns the slot that has this target, or else the vacant one where it belongs.
inline fn find_slot(latest: [Position], targets: [Arrangement], wanted: Arrangement) -> Int {
  claim ends_search(latest, targets, wanted, result)

  var slot = first_slot(latest.size, wanted)
  loop {
    invariant slot >= 0 and is_reached(latest, targets, wanted, slot)

    found = targets[latest[slot]]
    if min(found ^ wanted, found) == 0 { return slot }  // It's either, in one predictable test.
    slot = if slot + 1 == latest.size { 0 } else { slot + 1 }
  }
}

// Follows each chain back. One that has run out stays at position 0, which is a blank.
fn list_terms(rows: [Position], previous: [Position], edit routed: Routes) {
  proved require routed.has_bands() and rows.size <= routed.homes.size < rows.size + lanes
  claim routed.has_bands() and every row in 0..routed.homes.size {
    routed.lane(row).size == (old routed).lane(row).size
      and routed.last_of(row) == (rows.get(row) else 0)
      and follows(routed.lane(row), previous)
  }

  for index in 0..routed.band_ends.size {
    list_band(
      rows[index * lanes..].first_items(lanes),
      previous,
      edit routed.band_of(index * lanes),
    )
  }
}

inline fn list_band(lasts: [Position], previous: [Position], edit band: [[Position; lanes]]) {
  claim every k in 0..lanes { band[band.size - 1][k] == (lasts.get(k) else 0) }
  claim every at in 1..band.size {
    every k in 0..lanes {
      band[at][k] < previous.size and band[at - 1][k] == previous[band[at][k]]
    }
  }

  for k in 0..lanes { band[band.size - 1][k] = lasts.get(k) else 0 }
  for at in reverse 1..band.size {
    for k in 0..lanes { band[at - 1][k] = previous[band[at][k]] }
  }
}
