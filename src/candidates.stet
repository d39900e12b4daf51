// Finds the sums in one shard that pruning might keep, and the slots that they have there.
import ./arrangement { Arrangement }
import ./clusters { Clusters }
import ./outsiders { Outsiders }
import ./ranking { Entry, Rank, magnitude }
import ./roster { lanes }
import ./routes { Routes }
import ./scanning { each_index_where }
import ./seating { Arrival, Id, Seat, bystander }
import ./stage { Index, Stage, no_turn }
import ./sums { Source, SumShard, Workspace }

// Marks the row of a kept member, whose arrival is known without looking at its routes.
const already_listed: Id = bystander + 1

// If more than one slot in this many is wanted, nearly every row is near one.
const max_filtered_share = 16

// Outsiders that are to join the roster. Their ids follow on from the members'.
pub data Recruits { arrangements: List<Arrangement> = [], sums: List<F64> = [] }

pub data Candidates {
  seats: List<Seat> = [],  // Every sum that passes the floor, and every kept member's.
  recruits: Recruits = Recruits {},
  left_behind: Outsiders = Outsiders.empty(),
}

spec fn Candidates.has(self, sum: F64) -> Bool {
  @left_behind.has(sum) or any recruited in @recruits.sums { identical(recruited, sum) }
}

// Each of the bucket's sums has been recruited or left behind.
spec fn Candidates.has_all_of(self, bucket: Outsiders) -> Bool {
  (every sum in bucket.unlisted { @has(sum) })
    and every leader in bucket.leaders { @has(leader.sum) }
}

spec fn Candidates.extends(self, other: Candidates) -> Bool {
  @has_all_of(other.left_behind) and every sum in other.recruits.sums { @has(sum) }
}

// What's remembered of the bucket is enough, so it won't be summed again.
spec fn is_known(bucket: Outsiders, floor: Rank) -> Bool {
  bucket.largest < ranking.threshold(floor) or bucket.listed_from <= ranking.threshold(floor)
}

pub simd fn find(
  source: Source,
  index: Int,
  shard: SumShard,
  stored: [Routes],
  floor: Rank,
  edit space: Workspace,
) -> Candidates {
  claim result.left_behind.largest <= ranking.threshold(floor)
  claim every nth in 0..source.members.buckets_per_shard() {
    shard.outsiders.get(nth) is some(bucket)
      and (not is_known(bucket, floor) or result.has_all_of(bucket))
  }

  var found = Candidates {}
  var wanted_homes = List<u16>(), later = List<Arrival>(), stored_ids = List<List<Id>>()
  for nth in 0..source.members.buckets_per_shard() {
    // No sum that was remembered of the buckets so far has been dropped unseen.
    invariant every done in 0..nth {
      shard.outsiders.get(done) is some(bucket)
        and (not is_known(bucket, floor) or found.has_all_of(bucket))
    }

    from = source.stage(index, nth)
    fresh: Routes? = if nth < stored.size { none } else { space.route(from) }
    routed = fresh else stored[nth]
    var ids = label_members(from, routed, shard.sums, floor)
    if ranking.might_survive(shard.outsiders[nth].largest, floor) {
      least = ranking.threshold(floor)
      listed = space.outsiders_from(source, from, routed, shard.outsiders[nth], least)
      found.recruit(from, routed, listed, floor, edit ids)
    } else {
      found.leave_behind(shard.outsiders[nth])
    }

    each_index_where(ids, id => id < bystander, row => wanted_homes.push(routed.homes[row]))

    // Routes that aren't stored are too costly to come back to, so all their rows arrive now.
    if fresh is none {
      stored_ids.push(ids)
    } else {
      list_arrivals(from, routed, ids, edit later, _ => true)
    }
  }

  var arrivals = source.members.shards[index].arrivals(source.shard_slots)
  if not wanted_homes.is_empty() {
    is_near = homes_near(wanted_homes, stored, later, source.shard_slots)
    for nth, ids in stored_ids {
      from = source.stage(index, nth)
      list_arrivals(from, stored[nth], ids, edit later, home => is_near[home])
    }

    later.sort_by_int(arrival => Int(arrival.turn))
    arrivals.extend(later)
  }

  found.seats = seating.seat(arrivals, source.shard_slots)
  found.recruits.arrangements.shrink_to_fit()
  found.recruits.sums.shrink_to_fit()
  found
}

// Gives each row its member's id, if that's idle and passes the floor.
simd fn label_members(from: Stage, routed: Routes, member_sums: [F64], floor: Rank) -> List<Id> {
  var ids = List.filled(routed.homes.size, bystander)
  (own, first) = (from.section(0), from.members.buckets[from.bucket].first)
  for row in routed.member_rows { ids[row] = already_listed }
  each_index_where(
    own.weights[..own.size],
    weight => weight == 0.0,
    at => {
      entry = Entry { arrangement: own.arrangements[at], weight: member_sums[first + at] }
      ids[routed.member_rows[at]] = if ranking.survives(entry, floor) {
        Id(first + at)
      } else {
        bystander
      }
    },
  )

  ids
}

fn Candidates.recruit(
  edit self,
  from: Stage,
  routed: Routes,
  listed: Outsiders,
  floor: Rank,
  edit ids: [Id],
) {
  proved require listed.listed_from <= ranking.threshold(floor)
  claim @left_behind.largest <= max(old @left_behind.largest, ranking.threshold(floor))
  claim @has_all_of(listed) and @extends(old self)

  positions = from.index()
  first_id = from.members.shard_with(from.bucket).size()
  targets = listed.leaders.map(leader => positions.target(routed.last_position(leader.row)))
  @left_behind.add_unlisted(listed)
  for at, leader in listed.leaders {
    if ranking.survives(Entry { arrangement: targets[at], weight: leader.sum }, floor) {
      ids[leader.row] = Id(first_id + @recruits.sums.size)
      @recruits.arrangements.push(targets[at])
      @recruits.sums.push(leader.sum)
    } else {
      @left_behind.add(leader.sum)
    }
  }
}

fn Candidates.leave_behind(edit self, bucket: Outsiders) {
  claim @left_behind.largest <= max(old @left_behind.largest, bucket.largest)
  claim @has_all_of(bucket) and @extends(old self)

  @left_behind.add_unlisted(bucket)
  for leader in bucket.leaders { @left_behind.add(leader.sum) }
}

// A row arrives with its first contribution. One that only idle members lead to never does.
inline fn list_arrivals(
  from: Stage,
  routed: Routes,
  ids: [Id],
  edit arrivals: List<Arrival>,
  matters: fn(u16) -> Bool,
) {
  positions = from.index()
  rows = routed.rows_where(matters)

  // Separate passes let the cache misses of many rows overlap.
  firsts = rows.map(row => routed.band_of(row)[0][row % lanes])
  turns = firsts.map(first => positions.turn(first))
  for at, row in rows {
    if ids[row] == already_listed { continue }
    turn = if turns[at] == no_turn { first_turn(routed, row, positions) } else { turns[at] }
    if turn != no_turn {
      arrivals.push(Arrival { id: ids[row], home: routed.homes[row], turn })
    }
  }
}

fn first_turn(routed: Routes, row: u16, positions: Index) -> u32 {
  for term in routed.band_of(row) {
    turn = positions.turn(term[row % lanes])
    if turn != no_turn { return turn }
  }

  no_turn
}

// Marks the homes whose arrivals could affect the wanted ones'.
fn homes_near(wanted: [u16], stored: [Routes], others: [Arrival], slot_count: Int) -> List<Bool> {
  if wanted.size > slot_count / max_filtered_share { return List.filled(slot_count, true) }

  var runs = Clusters(slot_count)
  runs.add(others.map(arrival => arrival.home))
  for routed in stored { runs.add(routed.homes) }
  runs.around(wanted)
}
