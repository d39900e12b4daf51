// A bucket's stage lists every contribution that could reach it, at positions that fit in 16 bits.
//
// It begins with a few blanks. Section 0 then has the bucket's own members, for their neighbor
// energies, and each later section has the members of the one bucket that a bond leads here from.
part aims

import parallel
import ./arrangement { Arrangement }
import ./hamiltonian { Hamiltonian }
import ./sharding
import ./roster { Bucket, Roster, lanes, no_slot }

pub const max_size = 1 << 16

pub type Position = u16

// Adding -0 changes nothing, and no other sum gives it. So a sum is -0 just if it has only these.
pub const nothing = -0.0

pub inline fn is_something(sum: F64) -> Bool { sum.bits() != nothing.bits() }

// The lists are rounded up to whole vectors, and what's past `size` means nothing.
pub data Section {
  bucket: Int,
  size: Size,
  room: Size,  // How many positions it takes, with those for members that may yet join.
  arrangements: [Arrangement],
  weights: [F64],
  slots: [u16],
}

pub data Stage { operator: read Hamiltonian, members: read Roster, bucket: Int }

pub inline fn Stage.section_count(self) -> Int { 1 + @operator.hoppings.size }

pub inline fn Stage.section(self, index: Int) -> Section {
  claim result.bucket == @source_of(index) and result.room == @room_of(index)
  claim @members.buckets.get(result.bucket) is some(bucket) and result.size == bucket.size
  claim result.arrangements.size == (result.size + lanes - 1) / lanes * lanes
  claim every at, member in result.arrangements { member == @member_of(index, at) }

  change = if index == 0 { 0 } else { @operator.hoppings[index - 1].code }
  source = (@bucket ^ change) & (@members.buckets.size - 1)
  shard = @members.shard_with(source)
  (first, size) = (Int(@members.buckets[source].first), Int(@members.buckets[source].size))
  end = first + size.round_up(lanes)
  Section {
    bucket: source,
    size,
    room: Int(@members.buckets[source].room).round_up(lanes),
    arrangements: shard.arrangements[first..end],
    weights: shard.weights[first..end],
    slots: shard.slots[first..],
  }
}

pub fn Stage.size(self) -> Int {
  claim result == @aims().size

  var size = lanes
  for index in 0..@section_count() { size += @section(index).room }

  size
}

pub fn largest_size(operator: Hamiltonian, members: Roster) -> Int {
  sizes =
    parallel.filled_by(members.buckets.size, bucket => Stage { operator, members, bucket }.size())
  sizes.max() else panic("the roster has been grouped")
}

// Writes the contributions to -H times the state, which is the weights times `scale`. `flips` has a
// bit for each position of each signed hop's section, which is set if the sign flips.
pub simd fn Stage.fill(self, flips: [u8], scale: F64, edit values: [F64]) {
  claim identical(values[0], nothing)

  values[..lanes].fill(nothing)
  own = @section(0)
  edit stays = values[lanes..][..own.weights.size]
  @operator.neighbor_energies(own.arrangements, edit stays)
  for at, weight in own.weights {
    stays[at] = contribution(weight, -stays[at] * (scale * weight))
  }

  var start = lanes + own.room, flips_start = 0
  for index, hopping in @operator.hoppings {
    section = @section(index + 1)
    next = @section(min(index + 2, @operator.hoppings.size)).weights
    edit to = values[start..][..section.weights.size]
    factor = hopping.strength * scale
    if hopping.hop.is_signed() {
      own_flips = flips[flips_start..]
      fill_section(section.weights, next, edit to, factor, vector => own_flips[vector])
      flips_start += section.room / lanes
    } else {
      fill_section(section.weights, next, edit to, factor, _ => 0)
    }

    start += section.room
  }
}

inline fn fill_section(
  from: [F64],
  next: [F64],
  edit to: [F64],
  factor: F64,
  flips_in: fn(Int) -> u8,
) {
  require from.size == to.size

  for vector in 0..from.size / lanes {
    (at, flips) = (vector * lanes, flips_in(vector))
    next.prefetch(at)
    var row = [0.0; lanes]
    for k in 0..lanes { row[k] = from[at + k] }
    for k in 0..lanes {
      signed = if (flips >> k) & 1 == 1 { -factor } else { factor }
      row[k] = contribution(row[k], signed * row[k])
    }

    for k in 0..lanes { to[at + k] = row[k] }
  }
}

// Adding 0 turns -0 into 0, so a kept member reaches its neighbors even if the product underflows.
inline fn contribution(weight: F64, product: F64) -> F64 {
  if weight == 0.0 { nothing } else { product + 0.0 }
}

// Finds the member that's at a position. `section_of` has an item for each vector of positions.
pub type Index { sections: List<Located>, section_of: List<u16> }

const index_run = 32

type Located { start: Size, ends: u64, arrangements: [Arrangement], slots: [u16] }

pub simd fn Stage.index(self) -> Index {
  claim result.knows(@aims())

  var size = lanes, sections = List<Located>()
  sections.reserve_exact(@section_count())
  for index in 0..@section_count() {
    invariant size == @start_of(index) and sections.size == index
    invariant every done, found in sections { found.is_section(self, done) }

    Section { room, arrangements, slots, .. } = @section(index)
    ends = if index == 0 { 0 } else { @operator.hoppings[index - 1].hop.ends }
    sections.push(Located { start: size, ends, arrangements, slots })
    size += room
  }

  // Whole runs are quicker to write than exact ones, and the next section mends what one overruns.
  var section_of = List.filled(size / lanes + index_run, u16(0))
  for index, section in sections {
    invariant are_sections(self, section_of, @start_of(index))

    end = if index + 1 < sections.size { sections[index + 1].start } else { size }
    for at in section.start / lanes..end / lanes by index_run {
      invariant are_sections(self, section_of, min(at * lanes, end))

      edit run = section_of[at..][..index_run]
      for k in 0..index_run { run[k] = u16(index) }
    }
  }

  made = Index { sections, section_of }
  proof an_index_knows_the_aims(self, made)
  made
}

// The arrangement that a position's contribution goes to.
pub inline fn Index.target(self, position: Position) -> Arrangement {
  claim result == @target_at(position)

  found = @sections[@section_of[position / lanes]]
  found.arrangements[position - found.start] ^ found.ends
}

// The turn of a position that sends nothing.
pub const no_turn = u32.max_value()

// Contributions arrive section by section, each in the order of its members' slots.
pub inline fn Index.turn(self, position: Position) -> u32 {
  if position < lanes { return no_turn }
  index = @section_of[position / lanes]
  found = @sections[index]
  slot = found.slots[position - found.start]
  if slot == no_slot { no_turn } else { (u32(index) << 16) | slot }
}
