// Estimates the pruning cutoff from a few shards, so that only the outsiders near or above it have
// to be listed. The hash makes any shard a fair sample.
import ./outsiders { Leader }
import ./ranking { Entry, Count, Rank, lowest_nonzero_rank }
import ./routes { Routes }
import ./sums { MemberSums, Source, SumShard, SumTable, Workspace }

// One shard in this many is sampled, and no fewer than the minimum.
const interval = 128
const min_shards = 4

pub type Sample {
  least: Rank,        // The cutoff if no outsider were kept, so it can't be lower.
  ranks: List<Rank>,  // Those that pass `least`.
  expected: Int,      // How many of them should be kept.
  recruits: Int,      // How many of those are outsiders'.
  ratio: Int,         // How many shards there are for each that was sampled.
}

pub fn Sample.new(source: Source, edit summed: SumTable, least: Rank, quota: Count) -> Sample {
  claim summed.has_sums_of(old summed.shards)

  shard_count = summed.shards.size
  count = min(max(shard_count / interval, min_shards), shard_count)
  ratio = shard_count / count
  by_shard = summed.map((index, shard, edit routes, edit space) => {
    if index < count {
      outsider_ranks(source, index, shard, routes, least, edit space)
    } else {
      []
    }
  })

  outsiders = by_shard.flatten()
  table = MemberSums { members: source.members, shards: summed.shards }
  var ranks = List<Rank>()
  for index in 0..count { ranks.append(ranking.ranks_passing(table, index, least)) }

  // Unless the members fall short of the quota, each outsider that's kept takes a member's place.
  shortfall = if least == lowest_nonzero_rank {
    quota - ranking.count_passing(table, least)
  } else {
    0
  }

  expected = ranks.size + shortfall.ceil_div(ratio)
  ranks.extend(outsiders)
  cutoff = ranking.nth_highest(edit ranks, expected)
  Sample { least, ranks, expected, recruits: outsiders.count(rank => rank >= cutoff), ratio }
}

pub fn Sample.expected_recruits(self) -> Int { @recruits * @ratio }

// A rank that's likely to be no higher than the cutoff. `caution` is in standard deviations.
pub fn Sample.floor(edit self, caution: Int) -> Rank {
  margin = if @ratio == 1 { 0 } else { caution * (caution + (2 * @recruits).isqrt()) }
  max(ranking.nth_highest(edit @ranks, @expected + margin), @least)
}

fn outsider_ranks(
  source: Source,
  index: Int,
  shard: SumShard,
  stored: [Routes],
  least: Rank,
  edit space: Workspace,
) -> List<Rank> {
  var ranks = List<Rank>()
  for nth, outsiders in shard.outsiders {
    if not ranking.might_survive(outsiders.largest, least) { continue }
    from = source.stage(index, nth)
    routed = stored.get(nth) else space.route(from)
    positions = from.index()
    listed = space.outsiders_from(source, from, routed, outsiders, ranking.threshold(least))
    for Leader { row, sum } in listed.leaders {
      entry = Entry { arrangement: positions.target(routed.last_position(row)), weight: sum }
      if ranking.survives(entry, least) { ranks.push(ranking.rank(entry)) }
    }
  }

  ranks
}
