// Finds the sums in one shard that pruning might keep, and the slots that they have there.
import ./arrangement { Arrangement }
import ./outsiders { Outsiders }
import ./ranking { Entry, Rank }
import ./routes { Routes }
import ./scanning { each_index_where }
import ./seating { Arrival, Id, Seat, bystander }
import ./stage { Stage }
import ./sums { Source, SumShard, Workspace }

// Marks the row of a kept member, whose arrival is known without looking at its routes.
const already_listed: Id = bystander + 1

// Outsiders that are to join the roster. Their ids follow on from the members'.
pub data Recruits { arrangements: List<Arrangement> = [], sums: List<F64> = [] }

pub data Candidates {
  seats: List<Seat> = [],  // Every sum that passes the floor, and every kept member's.
  recruits: Recruits = Recruits {},
  outsider_squares: F64 = 0.0,  // The squared weight of the outsiders that remain.
}

pub simd fn find(
  source: Source,
  index: Int,
  shard: SumShard,
  floor: Rank,
  edit space: Workspace,
) -> Candidates {
  var found = Candidates {}
  var wanted_homes = List<u16>(), later = List<Arrival>(), stored_ids = List<List<Id>>()
  for nth in 0..source.members.buckets_per_shard() {
    from = source.stage(index, nth)
    fresh: Routes? = if nth < shard.routes.size { none } else { space.route(source, from) }
    routed = fresh else shard.routes[nth]
    var ids = label_members(from, routed, shard.sums, floor)
    if ranking.might_survive(shard.outsiders[nth].largest, floor) {
      least = ranking.magnitude(floor)
      listed = space.outsiders_from(source, from, routed, shard.outsiders[nth], least)
      found.recruit(from, routed, listed, floor, edit ids)
    } else {
      found.outsider_squares += shard.outsiders[nth].squares()
    }

    each_index_where(ids, id => id < bystander, row => wanted_homes.push(routed.homes[row]))

    // Routes that aren't stored are too costly to come back to, so all their rows arrive now.
    if fresh is none {
      stored_ids.push(ids)
    } else {
      list_arrivals(from, routed, ids, edit later, _ => true)
    }
  }

  var arrivals = source.members.shards[index].arrivals(source.shard_slots)
  if not wanted_homes.is_empty() {
    is_near = clusters_around(wanted_homes, count_homes(shard.routes, later, source.shard_slots))
    for nth, ids in stored_ids {
      list_arrivals(
        source.stage(index, nth),
        shard.routes[nth],
        ids,
        edit later,
        home => is_near[home],
      )
    }

    later.sort_by_int(arrival => Int(arrival.turn))
    arrivals.extend(later)
  }

  found.seats = seating.seat(arrivals, source.shard_slots)
  found.recruits.arrangements.shrink_to_fit()
  found.recruits.sums.shrink_to_fit()
  found
}

// Gives each row its member's id, if that's idle and passes the floor.
fn label_members(from: Stage, routed: Routes, member_sums: [F64], floor: Rank) -> List<Id> {
  var ids = List.filled(routed.homes.size, bystander)
  (own, first) = (from.section(0), from.members.buckets[from.bucket].first)
  for at, row in routed.member_rows {
    if own.weights[at] != 0.0 {
      ids[row] = already_listed
    } else {
      entry = Entry { arrangement: own.arrangements[at], weight: member_sums[first + at] }
      if ranking.survives(entry, floor) { ids[row] = Id(first + at) }
    }
  }

  ids
}

fn Candidates.recruit(
  edit self,
  from: Stage,
  routed: Routes,
  listed: Outsiders,
  floor: Rank,
  edit ids: [Id],
) {
  positions = from.index()
  first_id = from.members.shard_with(from.bucket).size()
  targets = listed.leaders.map(leader => positions.target(routed.last_position(leader.row)))
  @outsider_squares += listed.unlisted_squares
  for at, leader in listed.leaders {
    if ranking.survives(Entry { arrangement: targets[at], weight: leader.sum }, floor) {
      ids[leader.row] = Id(first_id + @recruits.sums.size)
      @recruits.arrangements.push(targets[at])
      @recruits.sums.push(leader.sum)
    } else {
      @outsider_squares += leader.sum * leader.sum
    }
  }
}

// A row arrives with its first contribution. One that only idle members lead to never does.
inline fn list_arrivals(
  from: Stage,
  routed: Routes,
  ids: [Id],
  edit arrivals: List<Arrival>,
  matters: fn(u16) -> Bool,
) {
  positions = from.index()
  for row in routed.rows_where(matters) {
    if ids[row] == already_listed { continue }
    turn = routed.find_in_row(row, position => positions.turn(position)) else continue
    arrivals.push(Arrival { id: ids[row], home: routed.homes[row], turn })
  }
}

fn count_homes(stored: [Routes], others: [Arrival], slot_count: Int) -> List<u32> {
  var counts = List.filled(slot_count, u32(0))
  for arrival in others { counts[arrival.home] += 1 }
  for routed in stored {
    for home in routed.homes { counts[home] += 1 }
  }

  counts
}

// Marks the runs of taken slots that contain these homes. With linear probing, the runs don't
// depend on the order of arrival, and only arrangements in the same run can get in each other's
// way.
fn clusters_around(homes: [u16], counts: [u32]) -> List<Bool> {
  // A slot spills if some search goes past it. The second lap is for those that wrap around.
  var spills = List.filled(counts.size, false), searching = 0
  for slot, count in counts {
    searching = max(searching + count - 1, 0)
    spills[slot] = searching > 0
  }

  for slot, count in counts {
    searching += Int(count) - 1
    if searching <= 0 { break }
    spills[slot] = true
  }

  var is_near = List.filled(counts.size, false)
  for home in homes {
    var slot = Int(home)
    while not replace(edit is_near[slot], true) and spills[slot] { slot = (slot + 1) % counts.size }
    slot = (Int(home) - 1).floor_mod(counts.size)
    while spills[slot] and not replace(edit is_near[slot], true) {
      slot = (slot - 1).floor_mod(counts.size)
    }
  }

  is_near
}
