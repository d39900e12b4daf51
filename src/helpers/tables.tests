// Helpers that move a state between the tables and the Map that the plain version uses.
import bytes
import ../plain { State }
import ../ranking
import ../roster { Roster }
import ../router { Router }
import ../routes { Routes }
import ../seating { Seat }
import ../sharding { ShardCount }
import ../sizes
import ../stage { Stage }
import ../sums { Source, SumShard }

// The memory that a value holds, by the runtime's own count.
pub fn bytes_in<T: Owned>(value: T) -> Int {
  bytes.memory_size(value) else panic("it's plain data")
}

// An arrangement whose weight is 0 is enrolled, but isn't kept.
pub fn keep_state(edit stored: Roster, state: State) {
  shard_count = stored.shards.size
  for index, edit shard in stored.shards {
    shard.enroll(state.keys().filter(pattern => {
      sharding.shard_of(pattern, shard_count) == index and not shard.arrangements.has(pattern)
    }))

    seats = List.filled_by(shard.size(), id => Seat { id: u16(id), slot: u16(id) })
    weights = shard.arrangements[..shard.size()].map(pattern => state.get(pattern) else 0.0)
    _ = shard.keep(seats, weights, ranking.lowest_nonzero_rank)
  }
}

pub fn roster_of(state: State, shard_count: ShardCount) -> Roster {
  var made = Roster(state.keys()[0].count_ones(), shard_count)
  keep_state(edit made, state)
  made
}

// Also checks that each arrangement is stored once, where a search finds it, and that it's counted.
pub fn kept_state(stored: Roster) -> State {
  var state = Map<u64, F64>()
  for index, shard in stored.shards {
    members = shard.arrangements.filter(pattern => pattern != 0)
    expect Set.of(members).size == members.size
    expect members.all(member => sharding.shard_of(member, stored.shards.size) == index)
    expect shard.weights.count(weight => weight != 0.0) == shard.by_slot.size

    slot_count = sizes.slots_for(shard.by_slot.size)
    taken = Set.of(shard.by_slot.map(id => Int(shard.slots[id])))
    expect taken.size == shard.by_slot.size
    for id in shard.by_slot {
      var at = seating.home_slot(slot_count, shard.arrangements[id])
      while at != shard.slots[id] {
        expect taken.has(at)
        at = (at + 1) % slot_count
      }

      state[shard.arrangements[id]] = shard.weights[id]
    }
  }

  state
}

// The proofs about stages suppose this: each member is in the bucket that it hashes to.
pub fn expect_in_buckets(members: Roster) {
  expect members.buckets.size.is_power_of_two()
  expect members.buckets.sum(bucket => Int(bucket.size))
    == members.shards.sum(shard => shard.arrangements.count(pattern => pattern != 0))
  for index, bucket in members.buckets {
    for pattern in members.shard_with(index).arrangements[bucket.first..][..bucket.size] {
      expect pattern != 0 and sharding.shard_of(pattern, members.buckets.size) == index
    }
  }
}

// Adds a bucket of -H times the scaled weights, and checks that its sums are all new and its own.
pub fn add_sums(edit state: State, from: Stage, routed: Routes, scale: F64) {
  var values = List.filled(stage.max_size, 0.0), row_sums = List.filled(routed.homes.size, 0.0)
  from.fill(routed.flips, scale, edit values)
  routed.add_up(values, edit row_sums)
  positions = from.index()
  for row, sum in row_sums {
    if not stage.is_something(sum) { continue }
    target = positions.target(routed.last_position(row))
    expect not state.has(target)
    expect sharding.shard_of(target, from.members.buckets.size) == from.bucket
    state[target] = sum
  }

  for at, row in routed.member_rows {
    expect positions.target(routed.last_position(row)) == from.section(0).arrangements[at]
  }
}

// The whole second table: the members' stored sums, and the outsiders', which are added up again.
// Also checks that each arrangement has one sum, in its own shard, and that it's counted.
pub fn all_sums(source: Source, shards: [SumShard]) -> State {
  var state = Map<u64, F64>(), fresh = Router(source.shard_slots)
  for index, shard in shards {
    size_before = state.size
    for nth in 0..source.members.buckets_per_shard() {
      from = source.stage(index, nth)
      routed = shard.routes.get(nth) else fresh.route(from)
      add_sums(edit state, from, routed, source.scale())
    }

    for id, sum in shard.sums {
      member = source.members.shards[index].arrangements[id]
      if sum != 0.0 or state.has(member) { state[member] = sum }
    }

    expect state.size - size_before == shard.reached
  }

  state
}
