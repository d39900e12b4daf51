// Moves the largest sums of the second table into the first.
import math
import parallel
import ./candidates { Candidates }
import ./ranking { Count, Rank }
import ./roster { Roster, Shard }
import ./routes { Routes }
import ./sample { Sample }
import ./seating
import ./sizes
import ./sums { MemberSums, Source, SumShard, SumTable, Workspace }

// Once recruits are more than one in this many, new routes are quicker than patching the old ones.
const max_patched_share = 10

// Each sum that passes the cutoff is a member's, and is now its weight. Every other weight is 0.
pub spec fn is_pruned(source: Source, shards: [SumShard]) -> Bool {
  shards.size == source.members.shards.size and every index, shard in shards {
    source.members.shards[index].has_kept(shard.sums, source.cutoff)
      and has_no_outsider_over(shard, source.cutoff)
  }
}

spec fn has_no_outsider_over(shard: SumShard, cutoff: Rank) -> Bool {
  every bucket in shard.outsiders { bucket.largest <= ranking.threshold(cutoff) }
}

// The cutoff that leaves the `quota` largest of the members' sums. A zero is never left.
fn cutoff_among_members(members: Roster, shards: [SumShard], quota: Count) -> Rank {
  smallest_kept = shards.map(shard => shard.extremes.smallest_kept).min()
    else panic("a table has at least one shard")
  is_unchanged = members.kept_count() == quota
    and shards.all(shard => shard.extremes.largest_idle < smallest_kept)
  if is_unchanged {
    ranking.lowest_rank_of(smallest_kept)
  } else {
    ranking.cutoff(MemberSums { members, shards }, quota)
  }
}

// Keeps the `quota` largest sums. If outsiders are among them, they're left enrolled in the roster.
// If that's a lot of them, the roster is also left ungrouped, and the routes are freed.
pub fn prune(edit source: Source, edit summed: SumTable, quota: Count) {
  proved require summed.is_complete_for(source.members)
  proved require sums.has_true_extremes(source.members, summed.shards)
  claim is_pruned(source, summed.shards) and source.members.has_scopes_of(old source.members)

  among_members = cutoff_among_members(source.members, summed.shards, quota)
  if not summed.shards.any(shard => shard.has_outsider_above(among_members)) {
    found = find_candidates(source, edit summed, among_members, frees_routes: false)
    keep(edit source, summed.shards, found, among_members)
    return
  }

  var searched = search_for_quota(source, edit summed, among_members, quota)
  if searched.is_upheaval { source.members.buckets = [] }
  enroll(edit source.members, edit summed.shards, edit searched.found, proof_only(searched.floor))
  cutoff = max(cutoff_among_members(source.members, summed.shards, quota), searched.floor)
  keep(edit source, summed.shards, take searched.found, cutoff)
}

type Search { floor: Rank, found: List<Candidates?>, is_upheaval: Bool }

// Lowers a floor until `quota` sums pass it, or it's down to `least`.
fn search_for_quota(source: Source, edit summed: SumTable, least: Rank, quota: Count) -> Search {
  claim summed.has_sums_of(old summed.shards)
  claim are_searched(summed.shards, result.found, result.floor)

  var sampled = Sample(source, edit summed, least, quota), caution = 3
  is_upheaval = sampled.expected_recruits() > source.members.kept_count() / max_patched_share
  loop {
    floor = sampled.floor(caution)
    found = find_candidates(source, edit summed, floor, frees_routes: is_upheaval)
    if floor == least or count_passing(source.members, summed.shards, found, floor) >= quota {
      return Search { floor, found, is_upheaval }
    }

    caution *= 2
  }
}

fn find_candidates(
  source: Source,
  edit summed: SumTable,
  floor: Rank,
  frees_routes: Bool,
) -> List<Candidates?> {
  claim summed.has_sums_of(old summed.shards) and are_searched(summed.shards, result, floor)

  found = summed.map((index, shard, edit routes, edit space) => {
    listed = search(source, index, shard, routes, floor, edit space)
    if frees_routes { routes = [] }
    listed
  })

  // No proof can follow an answer through the crew, so this repeats the claim of `search`.
  if not are_searched(summed.shards, found, floor) { panic("each shard gets its own answer") }
  found
}

// Returns none if only the shard's kept members could pass the floor.
fn search(
  source: Source,
  index: Int,
  shard: SumShard,
  stored: [Routes],
  floor: Rank,
  edit space: Workspace,
) -> Candidates? {
  claim is_searched(shard, result, floor)

  if not shard.has_outsider_above(floor) and not shard.has_idle_above(floor) { return none }
  candidates.find(source, index, shard, stored, floor, edit space)
}

// No outsider that's larger than the floor has been passed over.
fn is_searched(shard: SumShard, found: Candidates?, floor: Rank) -> Bool {
  match found {
    some(listed) => listed.left_behind.largest <= ranking.threshold(floor)
    none => not shard.has_outsider_above(floor)
  }
}

fn are_searched(shards: [SumShard], found: [Candidates?], floor: Rank) -> Bool {
  claim result
    == (found.size == shards.size
      and every index, shard in shards { is_searched(shard, found[index], floor) })

  if found.size != shards.size { return false }
  for index, shard in shards {
    if not is_searched(shard, found[index], floor) { return false }
  }

  true
}

fn count_passing(members: Roster, shards: [SumShard], found: [Candidates?], floor: Rank) -> Int {
  ranking.count_passing(MemberSums { members, shards }, floor)
    + found.sum(listed => listed?.recruits.sums.size else 0)
}

// Adds the candidates' recruits to the roster, with their sums.
fn enroll(
  edit members: Roster,
  edit shards: [SumShard],
  edit found: [Candidates?],
  floor: ProofOnly<Rank>,
) {
  proved require sums.has_true_extremes(members, shards) and are_searched(shards, found, floor)
  claim members.has_scopes_of(old members) and sums.has_true_extremes(members, shards)
  claim every shard in shards { has_no_outsider_over(shard, floor) }
  claim every index, shard in shards {
    identical(shard.sums, (old shards)[index].sums + ((old found)[index]?.recruits.sums else []))
  }

  edit kept = members.shards[..]
  parallel.each_index(shards.size, index => {
    if edit found[index] is some(listed) {
      kept[index].enroll(listed.recruits.arrangements.take())
      shards[index].sums.reserve_exact(listed.recruits.sums.size)
      shards[index].sums.extend(listed.recruits.sums.take())
      shards[index].outsiders = [listed.left_behind]
      shards[index].extremes = sums.unknown_extremes
    }
  })
}

// Keeps the candidates that pass the cutoff.
fn keep(edit source: Source, shards: [SumShard], take found: List<Candidates?>, cutoff: Rank) {
  proved require sums.has_true_extremes(source.members, shards)
  proved require every shard in shards { has_no_outsider_over(shard, cutoff) }
  claim is_pruned(source, shards) and source.members.has_scopes_of(old source.members)

  shard_slots = source.shard_slots
  edit kept = source.members.shards[..]
  var norms = List.filled(shards.size, 0.0)
  parallel.each_index(shards.size, index => {
    norms[index] =
      keep_in(edit kept[index], shards[index], found[index].take(), cutoff, shard_slots)
  })

  source.norm = norms.sum()
  source.cutoff = cutoff
}

fn keep_in(
  edit to: Shard,
  from: SumShard,
  found: Candidates?,
  cutoff: Rank,
  shard_slots: Int,
) -> F64 {
  proved require from.extremes.are_true_of(from.sums, to.weights)
  claim to.scope == old to.scope and to.has_kept(from.sums, cutoff)

  if found is some(listed) { return to.keep_sums(listed.seats, from.sums, cutoff) }
  keeps_the_same =
    ranking.must_survive(from.extremes.smallest_kept, cutoff) and not from.has_idle_above(cutoff)
  if to.is_settled and keeps_the_same { return to.keep_again(from.sums) }
  to.keep_sums(seating.seat(to.arrivals(shard_slots), shard_slots), from.sums, cutoff)
}

// Prunes what was kept further. It goes by way of the second table, in as many slots as it had.
pub fn keep_fewer(edit source: Source, shards: [SumShard], quota: Count) {
  proved require is_pruned(source, shards)
  claim is_pruned(source, shards) and source.members.has_scopes_of(old source.members)
  claim source.cutoff >= old source.cutoff

  cutoff = cutoff_among_members(source.members, shards, quota)
  if cutoff < source.cutoff { panic("keeping fewer never lowers the cutoff") }

  edit kept = source.members.shards[..]
  var norms = List.filled(shards.size, 0.0)
  parallel.each_index(shards.size, index => {
    slot_count = sizes.slots_for(kept[index].by_slot.size)
    seats = seating.seat(kept[index].arrivals(slot_count), slot_count)
    norms[index] = kept[index].keep(seats, shards[index].sums, cutoff)
  })

  source.norm = norms.sum()
  source.cutoff = cutoff
}

// Rule 4: no sum that `discarded` counts for these members and shards is larger than a kept weight.
pub spec fn discards_less_than(members: Roster, shards: [SumShard], kept: Roster) -> Bool {
  every shard in kept.shards {
    every weight in shard.weights {
      weight == 0.0 or every_discarded(members, shards, sum => not (sum.abs() > weight.abs()))
    }
  }
}

pub spec fn discards_only_below(members: Roster, shards: [SumShard], cutoff: Rank) -> Bool {
  every_discarded(members, shards, sum => ranking.magnitude(sum) <= ranking.threshold(cutoff))
}

spec fn every_discarded(members: Roster, shards: [SumShard], test: fn(F64) -> Bool) -> Bool {
  shards.size == members.shards.size and every index, shard in shards {
    own = members.shards[index]
    shard.sums.size == own.slots.size
      and (every id, sum in shard.sums {
        own.arrangements[id] == 0 or own.weights[id] != 0.0 or test(sum)
      })
      and every bucket in shard.outsiders {
        (every sum in bucket.unlisted { test(sum) })
          and every leader in bucket.leaders { test(leader.sum) }
      }
  }
}

pub proof fn a_cutoff_divides_the_sums(source: Source, shards: [SumShard]) {
  require is_pruned(source, shards)
  claim discards_only_below(source.members, shards, source.cutoff)
  claim source.members.keeps_only_above(source.cutoff)
}

pub proof fn what_is_kept_is_largest(
  members: Roster,
  shards: [SumShard],
  kept: Roster,
  cutoff: Rank,
) {
  require discards_only_below(members, shards, cutoff), kept.keeps_only_above(cutoff)
  claim discards_less_than(members, shards, kept)
}

pub proof fn stirring_leaves_the_kept_largest(chosen: Roster, stirred: Roster) {
  require stirred.is_stirred_from(chosen)
  claim every members: Roster, shards: List<SumShard> {
    if discards_less_than(members, shards, chosen) { discards_less_than(members, shards, stirred) }
  }
}

// The squared weight of the sums that weren't kept.
pub fn discarded(members: Roster, shards: [SumShard]) -> F64 {
  by_shard = parallel.filled_by(shards.size, index => {
    shards[index].outsiders.sum(bucket => bucket.squares())
      + idle_squares(shards[index].sums, members.shards[index].weights)
  })

  by_shard.sum()
}

simd fn idle_squares(member_sums: [F64], weights: [F64]) -> F64 {
  require member_sums.size <= weights.size

  dropped =
    List.filled_by(member_sums.size, id => if weights[id] == 0.0 { member_sums[id] } else { 0.0 })
  math.dot(dropped, dropped)
}
