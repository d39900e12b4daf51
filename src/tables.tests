// Helpers that move a state between a Table and the Map that the plain version uses.
import ./plain { State }
import ./shard { Entry }
import ./sharding { ShardCount }
import ./table { Table }

pub fn table_of(state: State, shard_count: ShardCount) -> Table {
  var loaded = Table(2 * (state.size + shard_count), shard_count)
  loaded.load(state.map((arrangement, weight) => Entry { arrangement, weight }))
  loaded
}

// Also checks that each arrangement is stored once, where a search finds it, and that it's counted.
pub fn contents(stored: Table) -> State {
  var state = Map<u64, F64>()
  for index in 0..stored.shard_count() {
    entries = stored.shard(index).filter(entry => entry != shard.vacant)
    expect entries.size == stored.shard_sizes[index]
    for entry in entries {
      expect not state.has(entry.arrangement)
      expect stored.shard_of(entry.arrangement) == index
      expect shard.weight_of(stored.shard(index), entry.arrangement) == entry.weight
      state[entry.arrangement] = entry.weight
    }
  }

  state
}
