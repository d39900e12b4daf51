// Helpers that move a state between a Roster and the Map that the plain version uses.
import ./plain { State }
import ./ranking
import ./roster { Roster }
import ./seating { Seat }
import ./shard as sizes
import ./sharding { ShardCount }

// An arrangement whose weight is 0 becomes a member of the reserve.
pub fn roster_of(state: State, shard_count: ShardCount) -> Roster {
  var made = Roster(shard_count)
  for index, edit shard in made.shards {
    patterns = state.keys().filter(pattern => sharding.shard_of(pattern, shard_count) == index)
    shard.enroll(patterns)
    seats = List.filled_by(patterns.size, id => Seat { id: u16(id), slot: u16(id) })
    _ = shard.keep(seats, patterns.map(pattern => state[pattern]), ranking.lowest_nonzero_rank)
  }

  made
}

// Also checks that each arrangement is stored once, where a search finds it, and that it's counted.
pub fn kept_state(stored: Roster) -> State {
  var state = Map<u64, F64>()
  for index, shard in stored.shards {
    members = shard.arrangements[..shard.size()]
    expect Set.of(members).size == members.size
    expect members.all(member => sharding.shard_of(member, stored.shards.size) == index)
    expect shard.weights.count(weight => weight != 0.0) == shard.by_slot.size

    slot_count = sizes.slots_for(shard.by_slot.size)
    taken = Set.of(shard.by_slot.map(id => Int(shard.slots[id])))
    expect taken.size == shard.by_slot.size
    for id in shard.by_slot {
      var at = seating.home_slot(slot_count, members[id])
      while at != shard.slots[id] {
        expect taken.has(at)
        at = (at + 1) % slot_count
      }

      state[members[id]] = shard.weights[id]
    }
  }

  state
}
