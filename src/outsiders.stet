// What's remembered of one bucket's sums for arrangements that aren't in the roster.
import math
import ./roster { lanes }
import ./scanning { each_index_where }
import ./stage

pub data Leader { row: Int, sum: F64 }

pub data Outsiders {
  reached: Int = 0,
  largest: F64 = 0.0,  // In magnitude.
  // Every sum whose magnitude is at least `listed_from`, unless it's 0.
  leaders: List<Leader> = [],
  listed_from: F64 = F64.infinity(),
  unlisted_squares: F64,
}

// The sums of members' rows have to be `nothing`. It lists no leaders if there are more than
// `most`.
pub simd fn Outsiders.new(edit sums: [F64], least: F64, most: Int) -> Outsiders {
  var reached = [0; lanes], leading = [0; lanes], squares = [0.0; lanes], largest = [0.0; lanes]
  for vector in 0..sums.size / lanes {
    for k in 0..lanes {
      sum = sums[vector * lanes + k]
      reached[k] += Int(stage.is_something(sum))
      leading[k] += Int(is_leader(sum, least))
      squares[k] += sum * sum
      largest[k] = if sum.abs() > largest[k] { sum.abs() } else { largest[k] }
    }
  }

  var found = Outsiders {
    reached: reached.sum(),
    largest: largest.max() else 0.0,
    unlisted_squares: squares.sum(),
  }

  if leading.sum() > most { return found }
  found.listed_from = least
  if leading.sum() == 0 { return found }

  found.leaders.reserve_exact(leading.sum())
  each_index_where(
    sums,
    sum => is_leader(sum, least),
    row => found.leaders.push(Leader { row, sum: sums[row] }),
  )
  for leader in found.leaders { sums[leader.row] = 0.0 }
  found.unlisted_squares = math.dot(sums, sums)
  found
}

inline fn is_leader(sum: F64, least: F64) -> Bool { (sum.abs() >= least) & (sum != 0.0) }

pub fn Outsiders.squares(self) -> F64 {
  @unlisted_squares + @leaders.sum(leader => leader.sum * leader.sum)
}

test "leaders are listed only if they're few, and the totals are the same either way" {
  var sums = [3.0, stage.nothing, -4.0, 0.0, 1.0, 0.0, 0.0, stage.nothing]
  (most, listed) = each((1, 0), (2, 2))
  found = Outsiders(edit sums, 3.0, most)
  expect (found.reached, found.largest, found.squares()) == (6, 4.0, 26.0)
  expect found.leaders.size == listed and (found.listed_from == 3.0) == (listed > 0)
}
