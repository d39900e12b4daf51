// Terms for proofs about the positions that share a target, in a stage's aims.
import ./arrangement { Arrangement }
import ./stage

// The last position before `end` that's aimed at the target, or 0 if there's none.
pub spec fn latest(aims: [Arrangement], target: Arrangement, end: Int) -> Int {
  opaque

  claim result == 0 or (0 < result < min(end, aims.size) and aims[result] == target)
  claim every position in result + 1..min(end, aims.size) { aims[position] != target }

  if end <= 1 { return 0 }
  if end <= aims.size and aims[end - 1] == target { end - 1 } else { latest(aims, target, end - 1) }
}

// How many positions before `end` are aimed at the target.
pub spec fn tally(aims: [Arrangement], target: Arrangement, end: Int) -> Int {
  claim result >= 0

  if end <= 1 { return 0 }
  tally(aims, target, end - 1) + Int(end <= aims.size and aims[end - 1] == target)
}

pub proof fn tally_follows_latest(aims: [Arrangement], target: Arrangement, end: Int) {
  claim tally(aims, target, end)
    == if latest(aims, target, end) == 0 {
      0
    } else {
      1 + tally(aims, target, latest(aims, target, end))
    }

  if end > 1 { tally_follows_latest(aims, target, end - 1) }
}

// No later position has this one's target.
pub spec fn is_last(aims: [Arrangement], position: Int) -> Bool {
  0 < position < aims.size
    and aims[position] != 0
    and latest(aims, aims[position], aims.size) == position
}

// Each position before `end` that has a target is linked to the one before it with that target.
pub spec fn is_linked(aims: [Arrangement], previous: [u16], end: Int) -> Bool {
  end <= min(aims.size, previous.size) and every position in 1..end {
    aims[position] == 0 or previous[position] == latest(aims, aims[position], position)
  }
}

// The lane has every position that's aimed at the target, once and in order, after any blanks.
pub spec fn is_route(lane: [u16], aims: [Arrangement], target: Arrangement) -> Bool {
  lane.size > 0
    and lane[lane.size - 1] == latest(aims, target, aims.size)
    and (every at in 1..lane.size { lane[at - 1] == latest(aims, target, lane[at]) })
    and latest(aims, target, lane[0]) == 0
}

// Each of the lane's positions is the link from the next.
pub spec fn follows(lane: [u16], previous: [u16]) -> Bool {
  every at in 1..lane.size {
    lane[at] < previous.size and lane[at - 1] == previous[lane[at]]
  }
}

pub proof fn links_give_a_route(lane: [u16], previous: [u16], aims: [Arrangement], last: Int) {
  require is_linked(aims, previous, aims.size), previous.size > 0, previous[0] == 0
  require is_last(aims, last), lane.size >= tally(aims, aims[last], aims.size), lane.size > 0
  require lane[lane.size - 1] == last, follows(lane, previous)
  claim is_route(lane, aims, aims[last])

  links_stay_on_target(lane, previous, aims, aims[last], lane.size - 1)
}

proof fn links_stay_on_target(
  lane: [u16],
  previous: [u16],
  aims: [Arrangement],
  target: Arrangement,
  from: Int,
) {
  require is_linked(aims, previous, aims.size), previous.size > 0, previous[0] == 0
  require follows(lane, previous), target != 0, 0 <= from < lane.size
  require lane[from] == 0 or (lane[from] < aims.size and aims[lane[from]] == target)
  require tally(aims, target, lane[from]) <= from
  claim every at in 1..from + 1 { lane[at - 1] == latest(aims, target, lane[at]) }
  claim latest(aims, target, lane[0]) == 0
  decreases from

  if from > 0 { links_stay_on_target(lane, previous, aims, target, from - 1) }
}

pub proof fn links_keep_a_blank(lane: [u16], previous: [u16], from: Int) {
  require follows(lane, previous), previous.size > 0, previous[0] == 0
  require 0 <= from < lane.size, lane[from] == 0
  claim every at in 0..from + 1 { lane[at] == 0 }
  decreases from

  if from > 0 { links_keep_a_blank(lane, previous, from - 1) }
}

// Rule 3: all the values that are aimed at the target from before `end`, added up in order.
pub spec fn total(values: [F64], aims: [Arrangement], target: Arrangement, end: Int) -> F64 {
  if end <= 1 { return stage.nothing }
  earlier = total(values, aims, target, end - 1)
  is_aimed = end <= min(aims.size, values.size) and aims[end - 1] == target
  if is_aimed { earlier + values[end - 1] } else { earlier }
}

// The values at a lane's first `count` positions, added up in order.
pub spec fn lane_total(values: [F64], lane: [u16], count: Int) -> F64 {
  position = lane.get(count - 1) else return stage.nothing
  lane_total(values, lane, count - 1) + (values.get(position) else stage.nothing)
}

pub proof fn a_route_adds_up_to_the_total(
  values: [F64],
  lane: [u16],
  aims: [Arrangement],
  target: Arrangement,
  count: Int,
) {
  require is_route(lane, aims, target), 0 <= count <= lane.size
  require 0 < aims.size <= values.size, identical(values[0], stage.nothing)
  claim identical(
    lane_total(values, lane, count),
    total(values, aims, target, lane.get(count) else aims.size),
  )
  decreases count

  adding_nothing_to_nothing(values[0], values[0])
  total_follows_latest(values, aims, target, lane.get(count) else aims.size)
  if count > 0 {
    a_route_adds_up_to_the_total(values, lane, aims, target, count - 1)
  }
}

proof fn total_follows_latest(values: [F64], aims: [Arrangement], target: Arrangement, end: Int) {
  require aims.size <= values.size

  spec last = latest(aims, target, end)
  claim identical(
    total(values, aims, target, end),
    if last == 0 { stage.nothing } else { total(values, aims, target, last) + values[last] },
  )

  if end > 1 { total_follows_latest(values, aims, target, end - 1) }
}

pub proof fn blanks_add_up_to_nothing(values: [F64], lane: [u16], count: Int) {
  require values.size > 0,
    identical(values[0], stage.nothing),
    every position in lane { position == 0 }
  claim identical(lane_total(values, lane, count), stage.nothing)

  adding_nothing_to_nothing(values[0], values[0])
  if count > 0 { blanks_add_up_to_nothing(values, lane, count - 1) }
}

proof fn adding_nothing_to_nothing(a: F64, b: F64) {
  require identical(a, stage.nothing), identical(b, stage.nothing)
  claim identical(a + b, stage.nothing)
}

pub spec fn have_the_same_positions(
  a: [Arrangement],
  b: [Arrangement],
  target: Arrangement,
) -> Bool {
  a.size == b.size
    and every position in 0..a.size { (a[position] == target) == (b[position] == target) }
}

pub proof fn other_targets_do_not_matter(a: [Arrangement], b: [Arrangement], target: Arrangement) {
  require have_the_same_positions(a, b, target)
  claim every end in 0..a.size + 1 { latest(a, target, end) == latest(b, target, end) }
  claim every end in 0..a.size + 1 { tally(a, target, end) == tally(b, target, end) }
}

pub proof fn one_more_position(aims: [Arrangement], position: Int, target: Arrangement) {
  require 0 < position < aims.size, aims[position] != target
  claim every end in 0..aims.size + 1 {
    tally(aims.with_item_at(position, target), target, end)
      == tally(aims, target, end) + Int(position < end)
  }
}
