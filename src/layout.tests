const huge = Demand { arrangements: Int.max_value(), fan_out: 129, keep: none }

test "a small model is kept whole, in little memory" {
  small = plan(Demand { arrangements: 924, fan_out: 13, keep: none }, 1 << 30)
  expect small == Layout { shard_count: 1, kept_slots: 1234, sum_slots: 1848, max_kept: 924 }
}

test "a model is kept whole at 44 bytes for each arrangement" {
  expect plan(Demand { ..huge, arrangements: 1_000_000 }, 44_000_000).max_kept == 1_000_000
}

test "a large model gets all the memory, mostly for its sums" {
  large = plan(huge, 1 << 30)
  expect (large.shard_count, large.kept_slots, large.sum_slots) == (2048, 1 << 24, 3 << 24)
  expect plan(huge, Int.max_value()).max_kept > large.max_kept
}

test "a limit on what's kept is met exactly, and shrinks both tables" {
  keep = each(1, 2, 3, 1000)
  limited = plan(Demand { ..huge, keep }, 1 << 30)
  expect limited.max_kept == keep and limited.sum_slots == 2 * 129 * keep
}

test "a refusal names the least memory that works" {
  expect plan(huge, 2815) fails TooLittleMemory { needed_bytes: 2816 }
  expect plan(huge, 2816).max_kept == 1
}

test "what's kept fits, even if every shard rounds up" (demand: Demand, memory_bytes: u32) {
  planned = plan(demand, memory_bytes) catch _ { return }
  singles = planned.shard_count - 1
  expect singles * sizes.slots_for(1) + sizes.slots_for(planned.max_kept - singles)
    <= planned.kept_slots
}
