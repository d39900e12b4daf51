import random
import ./plain { Quarters, State }
import ./tables { contents, table_of }

type Pattern = u64 where it != 0

// These weights often tie, are zero, or differ only in their last bit.
data Drawn { pattern: Pattern, quarters: Quarters, is_nudged: Bool }

fn state_of(drawn: [Drawn]) -> State {
  Map.of(drawn, item => {
    weight = F64(item.quarters) / 4.0
    (u64(item.pattern), if item.is_nudged { weight.nextafter(9.0) } else { weight })
  })
}

fn check_pruning(state: State, shard_count: Int, quota: Quota) {
  var kept = table_of(state, shard_count)  // None of this old content may show through.
  split = prune(table_of(state, shard_count), edit kept, quota)
  survivors = contents(kept)
  expect survivors == plain.largest(state, quota)

  smallest_kept = survivors.values().map(weight => weight.abs()).min() else F64.infinity()
  dropped =
    state.filter_map((pattern, weight) => if survivors.has(pattern) { none } else { weight })
  expect dropped.all(weight => weight.abs() <= smallest_kept)
  expect split.kept.is_near(plain.dot(survivors, survivors), 1e-9)
  expect split.discarded.is_near(dropped.sum(weight => weight * weight), 1e-9)
}

test "nothing that's discarded is larger than something kept" (drawn: List<Drawn>, quota: u8) {
  check_pruning(state_of(drawn), each(1, 4), 1 + Int(quota) % (drawn.size + 2))
}

test "the cutoff can fall among more ties than can be listed" {
  var rng = random.new(7), state = Map<u64, F64>()
  for pattern in 1..=max_candidates + 500 {
    state[u64(pattern)] = if rng.below(2) == 0 { 0.5 } else { -0.5 }
  }

  state[3] = -0.75
  check_pruning(state, 2, 1000)
}

test "narrowing the window finds the rank that sorting does" (drawn: List<Drawn>, choice: u8) {
  state = state_of(drawn)
  if state.is_empty() { return }
  ranks = state.map((arrangement, weight) => rank(Entry { arrangement, weight })).sorted()
  n = 1 + Int(choice) % ranks.size
  expect nth_highest_rank(table_of(state, 2), n, 1) == ranks[ranks.size - n]
}
