// Moves the largest sums of the second table into the first.
import math
import parallel
import ./candidates { Candidates }
import ./ranking { Quota, Rank }
import ./roster { Roster }
import ./sample { Sample }
import ./seating
import ./sizes
import ./sums { MemberSums, Source, SumShard, SumTable }

// Once recruits are more than one in this many, new routes are quicker than patching the old ones.
const max_patched_share = 10

// A cutoff seldom falls by more than this from one step to the next.
const watch_ratio = 0.95

// The cutoff that leaves the `quota` largest of the members' sums. A zero is never left.
fn cutoff_among_members(members: Roster, shards: [SumShard], quota: Quota) -> Rank {
  smallest_kept = shards.map(shard => shard.extremes.smallest_kept).min() else 0
  is_unchanged = members.kept_count() == quota
    and shards.all(shard => shard.extremes.largest_idle < smallest_kept)
  if is_unchanged {
    ranking.lowest_rank_of(smallest_kept)
  } else {
    ranking.cutoff(MemberSums { members, shards }, quota)
  }
}

// Keeps the `quota` largest sums. If outsiders are among them, they're left enrolled in the roster.
// If that's a lot of them, the roster is also left ungrouped, and the routes are freed.
pub fn prune(edit source: Source, edit summed: SumTable, quota: Quota) {
  among_members = cutoff_among_members(source.members, summed.shards, quota)
  if not summed.shards.any(shard => shard.has_outsider_above(among_members)) {
    found = find_candidates(source, edit summed, among_members, frees_routes: false)
    keep(edit source, summed.shards, found, among_members)
    return
  }

  var sampled = Sample(source, edit summed, among_members, quota)
  is_upheaval = sampled.expected_recruits() > source.members.kept_count() / max_patched_share
  var found = List<Candidates?>(), caution = 3
  loop {
    floor = sampled.floor(caution)
    found = find_candidates(source, edit summed, floor, frees_routes: is_upheaval)
    if floor == among_members
        or count_passing(source.members, summed.shards, found, floor) >= quota {
      break
    }

    caution *= 2
  }

  if is_upheaval { source.members.buckets = [] }
  enroll(edit source.members, edit summed.shards, edit found)
  cutoff = cutoff_among_members(source.members, summed.shards, quota)
  keep(edit source, summed.shards, found, cutoff)
}

// A shard gets none if only its kept members could pass the floor.
fn find_candidates(
  source: Source,
  edit summed: SumTable,
  floor: Rank,
  frees_routes: Bool,
) -> List<Candidates?> {
  summed.map((index, edit shard, edit space) => {
    var found: Candidates? = none
    if shard.has_outsider_above(floor)
        or ranking.might_survive(shard.extremes.largest_idle, floor) {
      found = candidates.find(source, index, shard, floor, edit space)
    }

    if frees_routes { shard.routes = [] }
    found
  })
}

fn count_passing(members: Roster, shards: [SumShard], found: [Candidates?], floor: Rank) -> Int {
  ranking.count_passing(MemberSums { members, shards }, floor)
    + found.sum(listed => listed?.recruits.sums.size else 0)
}

// Adds the candidates' recruits to the roster, with their sums.
fn enroll(edit members: Roster, edit shards: [SumShard], edit found: [Candidates?]) {
  edit kept = members.shards[..]
  parallel.each_index(shards.size, index => {
    if edit found[index] is some(listed) {
      kept[index].enroll(listed.recruits.arrangements.take())
      shards[index].sums.reserve_exact(listed.recruits.sums.size)
      shards[index].sums.extend(listed.recruits.sums.take())
      shards[index].outsiders = [listed.left_behind]
      shards[index].extremes = sums.unknown_extremes
    }
  })
}

// Keeps the candidates that pass the cutoff.
fn keep(edit source: Source, shards: [SumShard], take found: List<Candidates?>, cutoff: Rank) {
  shard_slots = source.shard_slots
  edit kept = source.members.shards[..]
  var norms = List.filled(shards.size, 0.0)
  parallel.each_index(shards.size, index => {
    from = shards[index]
    edit to = kept[index]
    norms[index] = if found[index].take() is some(listed) {
      to.keep_sums(listed.seats, from.sums, cutoff)
    } else if to.is_settled and ranking.must_survive(from.extremes.smallest_kept, cutoff) {
      to.keep_again(from.sums)
    } else {
      to.keep_sums(seating.seat(to.arrivals(shard_slots), shard_slots), from.sums, cutoff)
    }
  })

  source.norm = norms.sum()
  source.watch = ranking.magnitude(watch_ratio * ranking.threshold_weight(cutoff))
}

// Prunes what was kept further. It goes by way of the second table, in as many slots as it had.
pub fn keep_fewer(edit source: Source, shards: [SumShard], quota: Quota) {
  cutoff = cutoff_among_members(source.members, shards, quota)
  edit kept = source.members.shards[..]
  var norms = List.filled(shards.size, 0.0)
  parallel.each_index(shards.size, index => {
    slot_count = sizes.slots_for(kept[index].by_slot.size)
    seats = seating.seat(kept[index].arrivals(slot_count), slot_count)
    norms[index] = kept[index].keep(seats, shards[index].sums, cutoff)
  })

  source.norm = norms.sum()
  source.watch = ranking.magnitude(watch_ratio * ranking.threshold_weight(cutoff))
}

// The squared weight of the sums that weren't kept.
pub fn discarded(members: Roster, shards: [SumShard]) -> F64 {
  by_shard = parallel.filled_by(shards.size, index => {
    shards[index].outsiders.sum(bucket => bucket.squares())
      + idle_squares(shards[index].sums, members.shards[index].weights)
  })

  by_shard.sum()
}

simd fn idle_squares(member_sums: [F64], weights: [F64]) -> F64 {
  require member_sums.size <= weights.size

  dropped =
    List.filled_by(member_sums.size, id => if weights[id] == 0.0 { member_sums[id] } else { 0.0 })
  math.dot(dropped, dropped)
}
