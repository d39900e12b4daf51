import ./helpers/generators { Quarters }
import ./plain

type Listed { shards: List<(List<Arrangement>, List<F64>)> }

Listed is Sharded {
  fn shard_count(self) -> Int { @shards.size }
  fn columns(self, index: Int) -> Columns {
    Columns { arrangements: @shards[index].0, weights: @shards[index].1 }
  }
}

// These weights often tie, are zero, or differ only in their last bit.
data Drawn { quarters: Quarters, is_nudged: Bool }

fn Drawn.weight(self) -> F64 {
  weight = F64(@quarters) / 4.0
  if @is_nudged { weight.nextafter(9.0) } else { weight }
}

fn check_cutoff(weights: [F64], shard_count: Int, quota: Count, sample_size: Count) {
  var table = Listed { shards: List.filled(shard_count, (List<u64>(), List<F64>())) }
  var state = Map<u64, F64>()
  for at, weight in weights {
    arrangement = u64(at + 1) *% 0x9e37_79b9_7f4a_7c15
    state[arrangement] = weight
    table.shards[at % shard_count].0.push(arrangement)
    table.shards[at % shard_count].1.push(weight)
  }

  found = cutoff(table, quota, sample_size)
  var survivors = copy state
  survivors.retain((arrangement, weight) => survives(Entry { arrangement, weight }, found))
  expect survivors == plain.largest(state, quota)

  smallest_kept = survivors.values().map(weight => weight.abs()).min() else F64.infinity()
  expect state.all((pattern, weight) => survivors.has(pattern) or weight.abs() <= smallest_kept)
}

test "nothing that's discarded is larger than something kept" (drawn: List<Drawn>, quota: u8) {
  weights = drawn.map(item => item.weight())
  check_cutoff(weights, each(1, 4), 1 + Int(quota) % (drawn.size + 2), each(1, 8192))
}

test "the cutoff can fall among more ties than are sampled" {
  var weights = List.filled_by(17_000, at => if at % 3 == 0 { 0.5 } else { -0.5 })
  weights[3] = -0.75
  check_cutoff(weights, 2, 1000, 8192)
}

test "a misleading sample doesn't change the cutoff" {
  sampled = each(0.25, 4.0)
  check_cutoff(List.filled_by(1000, at => if at % 10 == 0 { sampled } else { 1.0 }), 1, 500, 100)
}
