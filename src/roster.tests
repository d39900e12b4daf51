import ./helpers/generators { Quarters }
import ./helpers/tables { kept_state }
import ./plain { State }

// Every pattern has 32 particles.
fn half_filled(drawn: [(u32, Quarters)]) -> State {
  Map.of(drawn, ((bits, weight)) => (u64(bits) << 32 | u64(~bits), F64(weight)))
}

test "regrouping sorts members by their hash, and keeps just those that are kept" (
  drawn: List<(u32, Quarters)>,
) {
  state = half_filled(drawn)
  var members = Roster(32, each(1, 4))
  tables.keep_state(edit members, state)
  members.regroup(each(1, 8), size => size)
  expect kept_state(members) == plain.largest(state, state.size)
  expect_sorted(members)
}

fn expect_sorted(members: Roster) {
  expect members.buckets.sum(bucket => Int(bucket.size)) == members.kept_count()
  expect not members.has_recruits()
  tables.expect_in_buckets(members)
}

test "recruits take spare ids, and none is lost if there are too few" (
  drawn: List<(u32, Quarters)>,
) {
  state = half_filled(drawn)
  var members = Roster(32, each(1, 4))
  tables.keep_state(edit members, plain.largest(state, state.size / 2))
  spare = each(1, state.size)
  members.regroup(2, size => size + spare)
  tables.keep_state(edit members, state)
  if not members.admit() {
    expect spare == 1 and kept_state(members) == plain.largest(state, state.size)
    members.regroup(2, size => size)
  }

  expect kept_state(members) == plain.largest(state, state.size)
  expect_sorted(members)
}

test "a shard settles once it keeps the same members in the same slots" {
  var shard = Shard(Scope { particles: 1, shard: 0, shard_count: 1 }, 0)
  shard.enroll([1, 2])
  seats = [Seat { id: 0, slot: 0 }, Seat { id: 1, slot: 1 }]
  cutoff = ranking.rank(Entry { arrangement: 0, weight: 2.0 })
  expect shard.keep_sums(seats, [3.0, 1.0], cutoff) == 9.0 and not shard.is_settled
  expect shard.keep_sums(seats, [4.0, 1.0], cutoff) == 16.0 and shard.is_settled
  expect shard.keep_again([5.0, 1.0]) == 25.0 and shard.weights[..2] == [5.0, 0.0]
  expect shard.keep_sums(seats, [1.0, -2.0], cutoff) == 4.0 and not shard.is_settled
}

test "a recruit has to be new, and to belong in its shard" {
  here = [u64(1), 2, 4, 8, 16, 32, 64, 128].filter(site => sharding.shard_of(site, 2) == 0)
  elsewhere = [u64(1), 2, 4, 8, 16, 32, 64, 128].filter(site => not here.has(site))
  var shard = Shard(Scope { particles: 1, shard: 0, shard_count: 2 }, 0)
  shard.enroll([here[0]])
  expect shard.can_enroll([here[1]])
  expect not shard.can_enroll([here[1], here[0]]) and not shard.can_enroll([here[1], here[1]])
  expect not shard.can_enroll([elsewhere[0]]) and not shard.can_enroll([here[0] | here[1]])
}
