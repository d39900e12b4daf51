// Moves the largest sums of the second table into the first.
import math
import parallel
import ./candidates { Candidates }
import ./ranking { Columns, Entry, Quota, Rank, Sharded, lowest_nonzero_rank }
import ./roster { Roster }
import ./seating
import ./shard as sizes
import ./sums { Outsiders, Source, SumShard, Workspace }

// A floor is estimated from one shard in this many, and from no fewer than the minimum.
const sampling_interval = 64
const min_sampled_shards = 4

type MemberSums { members: read Roster, shards: [SumShard] }

MemberSums is Sharded {
  fn shard_count(self) -> Int { @shards.size }
  fn columns(self, index: Int) -> Columns {
    Columns { arrangements: @members.shards[index].arrangements, weights: @shards[index].sums }
  }
}

// The cutoff that leaves the `quota` largest of the members' sums. A zero is never left.
pub fn cutoff_among_members(members: Roster, shards: [SumShard], quota: Quota) -> Rank {
  smallest_kept = shards.map(shard => shard.extremes.smallest_kept).min() else 0.0
  is_unchanged = members.kept_count() == quota
    and shards.all(shard => shard.extremes.largest_reserve < smallest_kept)
  if is_unchanged {
    ranking.rank(Entry { arrangement: 0, weight: smallest_kept })
  } else {
    ranking.cutoff(MemberSums { members, shards }, quota)
  }
}

// For a cutoff that no outsider passes. A shard gets none if it's sure to stay as it is.
pub fn candidates_among_members(
  source: Source,
  edit shards: [SumShard],
  cutoff: Rank,
) -> List<Candidates?> {
  sums.map_shards(edit shards, (index, edit shard, edit space) => {
    is_unchanged = source.members.shards[index].is_settled
      and ranking.must_survive(shard.extremes.smallest_kept, cutoff)
      and not ranking.might_survive(shard.extremes.largest_reserve, cutoff)
    if is_unchanged {
      none
    } else {
      some(candidates.find(source, index, shard, cutoff, edit space))
    }
  })
}

// Finds at least the `quota` largest of all the sums, and about `reserve` more. The roster is about
// to change, so this frees the routes as it goes.
pub fn candidates_among_all(
  source: Source,
  edit shards: [SumShard],
  quota: Quota,
  reserve: Int,
) -> List<Candidates?> {
  var wanted = quota + reserve
  loop {
    floor = estimate_floor(source, shards, wanted)
    found = sums.map_shards(edit shards, (index, edit shard, edit space) => {
      listed = candidates.find(source, index, shard, floor, edit space)
      shard.routes = []
      some(listed)
    })

    if floor == lowest_nonzero_rank or found.sum(listed => listed?.passing else 0) >= quota {
      return found
    }

    wanted += wanted.ceil_div(16)
  }
}

// Returns a rank that a few more than `wanted` sums are likely to pass. Any shard is a fair sample.
fn estimate_floor(source: Source, shards: [SumShard], wanted: Int) -> Rank {
  if shards.sum(shard => shard.reached) <= wanted { return lowest_nonzero_rank }

  sampled = min(max(shards.size / sampling_interval, min_sampled_shards), shards.size)
  var ranks =
    parallel.filled_by(sampled, index => all_ranks(source, index, shards[index])).flatten()
  expected = wanted.ceil_div(shards.size / sampled)
  margin = if sampled == shards.size { 0 } else { 3 * expected.isqrt() }
  max(ranking.nth_highest(edit ranks, expected + margin), lowest_nonzero_rank)
}

fn all_ranks(source: Source, index: Int, shard: SumShard) -> List<Rank> {
  members = source.members.shards[index].arrangements
  var ranks = List.filled_by(shard.sums.size, id => {
    ranking.rank(Entry { arrangement: members[id], weight: shard.sums[id] })
  })

  var space = Workspace()
  for nth in 0..source.members.buckets_per_shard() {
    from = source.stage(index, nth)
    routed = shard.routes.get(nth) else space.route(source, from)
    positions = from.index()
    _ = space.offer_outsiders(from, routed, source.scale, 0.0, (row, weight) => {
      ranks.push(ranking.rank(Entry {
        arrangement: positions.target(routed.last_position(row)),
        weight,
      }))

      false
    })
  }

  ranks
}

// Adds the candidates' recruits to the roster, with their sums.
pub fn enroll(edit members: Roster, edit shards: [SumShard], edit found: [Candidates?]) {
  members.buckets = []
  edit kept = members.shards[..]
  parallel.each_index(shards.size, index => {
    if edit found[index] is some(listed) {
      kept[index].enroll(listed.recruits.arrangements.take())
      shards[index].sums.reserve_exact(listed.recruits.sums.size)
      shards[index].sums.extend(listed.recruits.sums.take())
      shards[index].outsiders = Outsiders { squares: listed.outsider_squares }
      shards[index].extremes = sums.unknown_extremes
    }
  })
}

// Keeps the candidates that pass the cutoff, and returns the sum of their squared weights.
pub fn keep(
  edit members: Roster,
  shards: [SumShard],
  take found: List<Candidates?>,
  cutoff: Rank,
) -> F64 {
  edit kept = members.shards[..]
  var norms = List.filled(shards.size, 0.0)
  parallel.each_index(shards.size, index => {
    norms[index] = match found[index].take() {
      some(listed) => kept[index].keep_sums(listed.seats, shards[index].sums, cutoff)
      none => kept[index].keep_again(shards[index].sums)
    }
  })

  norms.sum()
}

// Prunes what was kept further. It goes by way of the second table, in as many slots as it had.
pub fn keep_fewer(edit members: Roster, shards: [SumShard], quota: Quota) -> F64 {
  cutoff = cutoff_among_members(members, shards, quota)
  edit kept = members.shards[..]
  var norms = List.filled(shards.size, 0.0)
  parallel.each_index(shards.size, index => {
    slot_count = sizes.slots_for(kept[index].by_slot.size)
    seats = seating.seat(kept[index].arrivals(slot_count), slot_count)
    norms[index] = kept[index].keep(seats, shards[index].sums, cutoff)
  })

  norms.sum()
}

// The squared weight of the sums that weren't kept.
pub fn discarded(members: Roster, shards: [SumShard]) -> F64 {
  by_shard = parallel.filled_by(shards.size, index => {
    shards[index].outsiders.squares
      + reserve_squares(shards[index].sums, members.shards[index].weights)
  })

  by_shard.sum()
}

simd fn reserve_squares(member_sums: [F64], weights: [F64]) -> F64 {
  require member_sums.size <= weights.size

  dropped =
    List.filled_by(member_sums.size, id => if weights[id] == 0.0 { member_sums[id] } else { 0.0 })
  math.dot(dropped, dropped)
}
