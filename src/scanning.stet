// A loop for tests whose answers can't be predicted.
import masks

// Visits the index of each item that passes, in order. It tests 64 at a time, with no branches.
pub inline fn each_index_where<T: Plain>(items: [T], test: fn(T) -> Bool, visit: fn(Int)) {
  var run = Run { start: 0, left: first_passes(items, test) }
  var at = run.next(items, test, proof_only(0))
  while at < items.size {
    invariant if at < items.size { test(items[at]) and run.has_passes(items, test, at + 1) }

    visit(at)
    at = run.next(items, test, proof_only(at + 1))
  }
}

// `left` has a bit for each of the 64 items from `start` that passes, and is yet to be visited.
type Run { start: Size, left: u64 }

spec fn Run.has_passes<T: Plain>(self, items: [T], test: fn(T) -> Bool, from: Int) -> Bool {
  0 <= from <= @start + 64
    and (every i in from..min(@start, items.size) { not test(items[i]) })
    and every k in 0..64 {
      ((@left >> k) & 1 == 1) == (from <= @start + k < items.size and test(items[@start + k]))
    }
}

// Returns the next index that passes, or else the number of items.
inline fn Run.next<T: Plain>(
  edit self,
  items: [T],
  test: fn(T) -> Bool,
  from: ProofOnly<Int>,
) -> Int {
  proved require from <= items.size and @has_passes(items, test, from)
  claim from <= result <= items.size and every i in from..result { not test(items[i]) }
  claim if result < items.size { test(items[result]) and @has_passes(items, test, result + 1) }

  while @left == 0 {
    invariant @has_passes(items, test, from)

    if @start + 64 >= items.size { return items.size }
    @start += 64
    @left = first_passes(items[@start..], test)
  }

  at = @start + masks.first_set_bit(@left)
  @left = masks.clear_first_set_bit(@left)
  at
}

inline fn first_passes<T: Plain>(items: [T], test: fn(T) -> Bool) -> u64 {
  claim every k in 0..64 {
    ((result >> k) & 1 == 1) == (k < items.size and test(items[k]))
  }

  if items.size >= 64 { return masks.bitmask_x64(k => test(items[k])) }
  var passed: u64 = 0
  for k, item in items { passed |= u64(Int(test(item))) << k }
  passed
}

test "it visits what a filter would" {
  items = List.filled_by(each(0, 63, 64, 65, 600), at => at)
  stride = each(1, 3)
  var visited = List<Int>()
  each_index_where(items, item => item % stride == 0, at => visited.push(at))
  expect visited == items.filter(item => item % stride == 0)
}
