// A loop for tests whose answers can't be predicted.
import masks

// Visits the index of each item that passes, in order. It tests 64 at a time, with no branches.
pub inline fn each_index_where<T: Plain>(items: [T], test: fn(T) -> Bool, visit: fn(Int)) {
  for start in 0..items.size by 64 {
    run = items[start..]
    var left = if run.size >= 64 {
      masks.bitmask_x64(k => test(run[k]))
    } else {
      var passed: u64 = 0
      for k, item in run { passed |= u64(Int(test(item))) << k }
      passed
    }

    while left != 0 {
      visit(start + masks.first_set_bit(left))
      left = masks.clear_first_set_bit(left)
    }
  }
}

test "it visits what a filter would" {
  items = List.filled_by(each(0, 63, 64, 65, 600), at => at)
  stride = each(1, 3)
  var visited = List<Int>()
  each_index_where(items, item => item % stride == 0, at => visited.push(at))
  expect visited == items.filter(item => item % stride == 0)
}
