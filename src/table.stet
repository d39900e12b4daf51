// A flat hash table of weights: one array that's allocated once, and divided into shards that are
// small enough for a core's cache. Each shard is written by one thread, so there are no locks.
import parallel
import ./arrangement { Arrangement }
import ./shard { Entry }
import ./sharding { ShardCount }

pub type Table {
  slots: List<Entry>,
  bounds: List<Int>,                    // Shard i is slots[bounds[i]..bounds[i + 1]].
  pub readonly shard_sizes: List<Int>,  // How many entries each shard holds.
}

pub fn Table.new(slot_count: Int, shard_count: ShardCount) -> Table {
  Table {
    slots: List.filled(slot_count, shard.vacant),
    bounds: List.filled(shard_count + 1, 0),
    shard_sizes: List.filled(shard_count, 0),
  }
}

pub fn Table.size(self) -> Int { @shard_sizes.sum() }
pub fn Table.slot_count(self) -> Int { @slots.size }
pub fn Table.shard_count(self) -> Int { @shard_sizes.size }

// The result includes the vacant slots.
pub fn Table.shard(self, index: Int) -> [Entry] { @slots[@bounds[index]..@bounds[index + 1]] }

pub fn Table.shard_of(self, pattern: Arrangement) -> Int {
  sharding.shard_of(pattern, @shard_count())
}

// Empties the table, and gives each shard the number of slots that `slots_for` asks for. Then calls
// `fill` on every shard, on all cores. That returns how many entries it has added. If it fails, the
// table has to be refilled before it's read.
pub inline fn Table.refill<E>(
  edit self,
  slots_for: fn(Int) -> Int,
  fill: pure fn(Int, edit [Entry]) -> Int fails E,
) {
  for index in 0..@shard_count() { @bounds[index + 1] = @bounds[index] + slots_for(index) }
  @shard_sizes = parallel.map_parts(edit @slots, @bounds, (index, edit slots) => {
    slots.fill(shard.vacant)
    fill(index, edit slots)
  })
}

// Calls `change` on every shard, on all cores. It may change weights, but mustn't add entries.
pub inline fn Table.reweigh(edit self, change: pure fn(Int, edit [Entry])) {
  parallel.parts(edit @slots, @bounds, change)
}

// Replaces the contents. Entries for the same arrangement are added together.
pub fn Table.load(edit self, entries: [Entry]) {
  require every entry in entries { not entry.is_vacant() }

  var by_shard = List.filled(@shard_count(), List<Entry>())
  for entry in entries { by_shard[@shard_of(entry.arrangement)].push(entry) }
  @refill(
    index => shard.slots_for(by_shard[index].size),
    (index, edit slots) => shard.fill_where(edit slots, by_shard[index], _ => true),
  )
}
