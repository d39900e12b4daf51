// The rows that a patch has lifted out of a bucket's routes, in a small hash table of their own.
import ./arrangement { Arrangement }
import ./chains { latest, tally }
import ./roster { lanes }
import ./seating
import ./stage { Position }

// A row that has been lifted out, or is new. Its positions are a chain, from the last to the first.
pub data Lifted { target: Arrangement, home: u16, same_home: u16, last: Position, length: u16 }

// Space that's used again for each bucket.
pub type LiftedRows {
  pub readonly rows: List<Lifted>,        // Index 0 stands for none.
  pub readonly by_home: List<u16>,        // The latest of those that has each home slot.
  pub readonly previous: List<Position>,  // The next link in each position's chain, or 0.
}
  // Rule 2: no arrangement has two rows.
  claim every index in 1..@rows.size {
    every earlier in 1..index { @rows[earlier].target != @rows[index].target }
  }
  claim are_found(@rows, @by_home)

// A search from each row's home comes to it.
spec fn are_found(rows: [Lifted], by_home: [u16]) -> Bool {
  rows.size > 0
    and by_home.size <= 1 << 48
    and (every home, index in by_home {
      index == 0 or (index < rows.size and rows[index].home == home)
    })
    and every index in 1..rows.size {
      row = rows[index]
      row.home == seating.home_slot(by_home.size, row.target)
        and row.home < by_home.size
        and index <= by_home[row.home]
        and (row.same_home == 0 or (row.same_home < index and rows[row.same_home].home == row.home))
        and every earlier in row.same_home + 1..index { rows[earlier].home != row.home }
    }
}

pub spec fn LiftedRows.has(self, target: Arrangement) -> Bool {
  any index in 1..@rows.size { @rows[index].target == target }
}

pub spec fn LiftedRows.has_targets_of(self, other: LiftedRows) -> Bool {
  @rows.size == other.rows.size and every at, row in @rows { row.target == other.rows[at].target }
}

// Each position that `linked` gives a target is on that target's chain, and no other position is.
pub spec fn LiftedRows.have_chains_of(self, linked: [Arrangement]) -> Bool {
  linked.size > 0
    and linked[0] == 0
    and (every index in 1..@rows.size { @rows[index].has_chain_of(linked, @previous) })
    and every target in linked { target == 0 or @has(target) }
}

pub spec fn Lifted.has_chain_of(self, aims: [Arrangement], previous: [Position]) -> Bool {
  @last != 0 and is_chain(aims, previous, @target, @last, @length)
}

spec fn is_chain(
  aims: [Arrangement],
  previous: [Position],
  target: Arrangement,
  last: Int,
  length: Int,
) -> Bool {
  target != 0
    and aims.size <= previous.size
    and last == latest(aims, target, aims.size)
    and length == tally(aims, target, aims.size)
    and every position in 1..aims.size {
      aims[position] != target or previous[position] == latest(aims, target, position)
    }
}

pub fn LiftedRows.new(shard_slots: Size) -> LiftedRows {
  LiftedRows {
    rows: [Lifted { target: 0, home: 0, same_home: 0, last: 0, length: 0 }],
    by_home: List.filled(shard_slots, u16(0)),
    previous: [],
  }
}

pub fn LiftedRows.clear(edit self) {
  claim @rows.size == 1 and @by_home.size == old @by_home.size and @previous.size >= stage.max_size

  @previous.grow_to(stage.max_size, 0)
  for index, row in @rows {
    invariant @by_home.size == old @by_home.size and every home, found in @by_home {
      found == 0 or (found >= index and found == (old @by_home)[home])
    }

    @by_home[row.home] = 0
  }

  @rows.truncate(1)
}

// Returns 0 if the target has no row. `home` has to be its home slot.
pub inline fn LiftedRows.find(self, target: Arrangement, home: u16) -> u16 {
  claim result == 0 or (result < @rows.size and @rows[result].target == target)
  claim if result == 0 and home == seating.home_slot(@by_home.size, target) { not @has(target) }

  var index = @by_home[home]
  while index != 0 and @rows[index].target != target {
    invariant index == 0 or (index < @rows.size and @rows[index].home == home)
    invariant every later in index + 1..@rows.size {
      @rows[later].home != home or @rows[later].target != target
    }

    index = @rows[index].same_home
  }

  index
}

// Puts a position at the end of its target's chain. It has to be later than all that are `linked`.
pub inline fn LiftedRows.add_term(
  edit self,
  target: Arrangement,
  position: Position,
  linked: ProofOnly<List<Arrangement>>,
) {
  require target != 0
  proved require @have_chains_of(linked) and 0 < position < linked.size <= @previous.size
  proved require every later in position..linked.size { linked[later] == 0 }
  claim @have_chains_of(linked.with_item_at(position, target))
  claim @by_home.size == old @by_home.size and @previous.size == old @previous.size

  home = u16(seating.home_slot(@by_home.size, target))
  var index = @find(target, home)
  if index == 0 {
    index = u16(@rows.size)
    @rows.push(Lifted { target, home, same_home: @by_home[home], last: 0, length: 0 })
    @by_home[home] = index
  }

  edit row = @rows[index]
  @previous[position] = replace(edit row.last, position)
  row.length += 1

  spec after = linked.with_item_at(position, target)
  proof chains.tally_follows_latest(linked, target, linked.size)
  proof chains.one_more_position(linked, position, target)
  prove every other in 1..@rows.size {
    other == index or @rows[other].has_chain_of(after, @previous)
  } by {
    chains.other_targets_do_not_matter(linked, after, @rows[other].target)
  }
}

// What's linked once the positions from `start` that have this target in `aims` are too.
pub spec fn joined(
  linked: [Arrangement],
  aims: [Arrangement],
  target: Arrangement,
  start: Int,
) -> [Arrangement] {
  opaque

  claim result.size == linked.size and every position, aim in result {
    aim
      == if position >= start and aims.get(position) == some(target) {
        target
      } else {
        linked[position]
      }
  }

  range_list(0, linked.size).map(position => {
    if position >= start and aims.get(position) == some(target) { target } else { linked[position] }
  })
}

// The lane is the target's route for `aims`, and none of it is linked yet.
pub spec fn can_join(
  lane: [Position],
  aims: [Arrangement],
  linked: [Arrangement],
  target: Arrangement,
) -> Bool {
  aims.size == linked.size
    and aims.size > 0
    and aims[0] == 0
    and chains.is_route(lane, aims, target)
    and every position, aim in aims { aim != target or linked[position] == 0 }
}

// Moves a lane's positions into a lifted row's chain, in order.
pub inline fn LiftedRows.merge(
  edit self,
  index: u16,
  edit band: [[Position; lanes]],
  lane: Int,
  aims: ProofOnly<List<Arrangement>>,
  linked: ProofOnly<List<Arrangement>>,
) {
  require 0 < index < @rows.size, 0 <= lane < lanes
  spec target = (old @rows)[index].target
  spec is_sound = (old self).have_chains_of(linked)
    and can_join((old band).map(term => term[lane]), aims, linked, target)
  claim @by_home == old @by_home and @has_targets_of(old self)
  claim if is_sound { @have_chains_of(joined(linked, aims, target, 0)) }
  claim if is_sound {
    every term in band { term[lane] == 0 }
  }

  claim every at, term in band {
    every k in 0..lanes { k == lane or term[k] == (old band)[at][k] }
  }

  edit row = @rows[index]
  @previous[0] = row.last
  row.length =
    join(edit @previous, edit band, lane, row.length, proof_only(row.target), aims, linked)
  row.last = @previous[0]

  prove if is_sound { @have_chains_of(joined(linked, aims, target, 0)) } by {
    after = joined(linked, aims, target, 0)
    prove every other in 1..@rows.size {
      other == index or @rows[other].has_chain_of(after, @previous)
    } by {
      chains.other_targets_do_not_matter(linked, after, @rows[other].target)
    }
  }
}

// Position 0 is always blank, so it serves as the chain's head. Returns the chain's new length.
inline fn join(
  edit previous: [Position],
  edit band: [[Position; lanes]],
  lane: Int,
  old_length: u16,
  target: ProofOnly<Arrangement>,
  aims: ProofOnly<List<Arrangement>>,
  linked: ProofOnly<List<Arrangement>>,
) -> u16 {
  require previous.size > 0, 0 <= lane < lanes
  spec route = (old band).map(term => term[lane])
  spec is_sound = can_join(route, aims, linked, target)
    and is_chain(linked, old previous, target, (old previous)[0], old_length)
  claim if is_sound {
    is_chain(joined(linked, aims, target, 0), previous, target, previous[0], result)
      and (every term in band { term[lane] == 0 })
      and every position in 1..linked.size {
        linked[position] == 0
          or linked[position] == target
          or previous[position] == (old previous)[position]
      }
  }

  claim every at, term in band {
    every k in 0..lanes { k == lane or term[k] == (old band)[at][k] }
  }

  var later: Position = 0, length = old_length
  for at in reverse 0..band.size {
    spec start = if at < band.size { route[at] } else { aims.size }

    invariant if is_sound {
      later == (route.get(at) else 0)
        and (at == band.size or (0 < later < aims.size and aims[later] == target))
        and is_chain(joined(linked, aims, target, start), previous, target, previous[0], length)
        and every position in 1..linked.size {
          linked[position] == 0
            or linked[position] == target
            or previous[position] == (old previous)[position]
        }
    }

    position = replace(edit band[at][lane], 0)
    spec so_far = joined(linked, aims, target, route.get(at + 1) else aims.size)
    if position == 0 {
      prove if is_sound { so_far == joined(linked, aims, target, 0) }
      prove if is_sound {
        every i in 0..at { route[at - 1 - i] == 0 }
      }

      return length
    }

    insert(edit previous, later, position, proof_only(length), target, proof_only(so_far))
    prove if is_sound {
      so_far.with_item_at(position, target) == joined(linked, aims, target, position)
    }

    later = position
    length += 1
  }

  prove if is_sound {
    joined(linked, aims, target, route[0]) == joined(linked, aims, target, 0)
  }

  length
}

// Links a position into a chain, somewhere after `from`.
inline fn insert(
  edit previous: [Position],
  from: Position,
  position: Position,
  length: ProofOnly<Int>,
  target: ProofOnly<Arrangement>,
  linked: ProofOnly<List<Arrangement>>,
) {
  require previous.size > 0
  spec is_sound = is_chain(linked, old previous, target, (old previous)[0], length)
    and 0 < position < linked.size
    and linked[position] == 0
    and (from == 0 or (position < from < linked.size and linked[from] == target))
  claim if is_sound {
    is_chain(linked.with_item_at(position, target), previous, target, previous[0], length + 1)
      and every other in 1..linked.size {
        other == position or linked[other] == target or previous[other] == (old previous)[other]
      }
  }

  var later = from
  while previous[later] > position {
    invariant if is_sound {
      later == 0 or (position < later < linked.size and linked[later] == target)
    }

    later = previous[later]
  }

  previous[position] = replace(edit previous[later], position)
  proof {
    if is_sound { chains.one_more_position(linked, position, target) }
  }
}

// Writes the chain at the end of a blank lane, and returns its first position.
pub inline fn Lifted.write(
  self,
  previous: [Position],
  edit band: [[Position; lanes]],
  lane: Int,
  aims: ProofOnly<List<Arrangement>>,
) -> Position {
  require 0 <= lane < lanes, @length <= band.size
  claim if @has_chain_of(aims, previous) and every term in old band { term[lane] == 0 } {
    chains.is_route(band.map(term => term[lane]), aims, @target)
      and 0 < result < aims.size
      and aims[result] == @target
      and latest(aims, @target, result) == 0
  }

  claim every at, term in band {
    every k in 0..lanes { k == lane or term[k] == (old band)[at][k] }
  }

  var position = @last, first = @last
  proof chains.tally_follows_latest(aims, @target, aims.size)
  for at in reverse band.size - @length..band.size {
    invariant if @has_chain_of(aims, previous) {
      end = if at < band.size { Int(first) } else { aims.size }
      position == latest(aims, @target, end)
        and tally(aims, @target, end) == at - (band.size - @length)
        and (at == band.size
          or (first == band[at][lane]
            and 0 < first < aims.size
            and aims[first] == @target
            and band[band.size - 1][lane] == @last))
        and every i in at + 1..band.size {
          band[i - 1][lane] == latest(aims, @target, band[i][lane])
        }
    }

    band[at][lane] = position
    first = replace(edit position, previous[position])
  }

  first
}
