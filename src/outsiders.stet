// What's remembered of one bucket's sums for arrangements that aren't in the roster.
import math
import ./ranking { Magnitude, magnitude }
import ./roster { lanes }
import ./scanning { each_index_where }
import ./stage

pub data Leader { row: Int, sum: F64 }

// Each sum is either a leader or unlisted.
pub type Outsiders {
  pub readonly reached: Int = 0,
  pub readonly largest: Magnitude = 0,
  pub readonly leaders: List<Leader> = [],
  pub readonly listed_from: Magnitude = Int.max_value(),
  pub readonly unlisted: ProofOnly<List<F64>> = proof_only([]),
  unlisted_squares: F64 = 0.0,
}
  claim every leader in @leaders { magnitude(leader.sum) <= @largest }
  claim every sum in @unlisted { magnitude(sum) <= min(@largest, @listed_from) }

// The sums of members' rows have to be `nothing`. The leaders are all the sums of at least `least`,
// apart from zeros, but it lists none if there are more than `most`.
pub simd fn Outsiders.new(edit sums: [F64], least: Magnitude, most: Int) -> Outsiders {
  require sums.size % lanes == 0
  claim result.unlisted.size == sums.size and every row, sum in old sums {
    identical(result.unlisted[row], sum) or result.has_leader(row, sum)
  }

  claim if most >= sums.size { result.listed_from == least }

  Survey { reached, leading, largest, squares } = survey(sums, least)
  if leading > most or leading == 0 {
    return Outsiders {
      reached,
      largest,
      listed_from: if leading > most { Int.max_value() } else { least },
      unlisted: proof_only(sums),
      unlisted_squares: squares,
    }
  }

  leaders = list_leaders(sums, least, leading)
  for at, leader in leaders {
    invariant every i in 0..at { magnitude(sums[leaders[i].row]) == 0 }
    invariant every row, sum in sums {
      identical(sum, (old sums)[row]) or (magnitude(sum) == 0 and is_leader((old sums)[row], least))
    }

    sums[leader.row] = 0.0
  }

  Outsiders {
    reached,
    largest,
    leaders,
    listed_from: least,
    unlisted: proof_only(sums),
    unlisted_squares: math.dot(sums, sums),
  }
}

pub spec fn Outsiders.has(self, sum: F64) -> Bool {
  (any other in @unlisted { identical(other, sum) })
    or any leader in @leaders { identical(leader.sum, sum) }
}

pub spec fn Outsiders.has_leader(self, row: Int, sum: F64) -> Bool {
  any leader in @leaders { leader.row == row and identical(leader.sum, sum) }
}

inline fn is_leader(sum: F64, least: Magnitude) -> Bool { magnitude(sum) >= max(least, 1) }

type Survey { reached: Int, leading: Int, largest: Magnitude, squares: F64 }

inline fn survey(sums: [F64], least: Magnitude) -> Survey {
  proved require sums.size % lanes == 0
  claim every sum in sums { magnitude(sum) <= result.largest }
  claim result.leading == sums.count(sum => is_leader(sum, least))

  var reached = 0, leading = 0, largest: Magnitude = 0, squares = [0.0; lanes]
  for sum in sums {
    reached += Int(stage.is_something(sum))
    leading += Int(is_leader(sum, least))
    largest = max(largest, magnitude(sum))
  }

  for vector in 0..sums.size / lanes {
    for k in 0..lanes {
      squares[k] += sums[vector * lanes + k] * sums[vector * lanes + k]
    }
  }

  Survey { reached, leading, largest, squares: squares.sum() }
}

inline fn list_leaders(sums: [F64], least: Magnitude, count: Int) -> List<Leader> {
  claim are_leaders(result, sums, least, sums.size)

  var leaders = List<Leader>()
  leaders.reserve_exact(count)
  each_index_where(
    sums,
    sum => is_leader(sum, least),
    row => { leaders.push(Leader { row, sum: sums[row] }) },
  )

  leaders
}

spec fn are_leaders(leaders: [Leader], sums: [F64], least: Magnitude, end: Int) -> Bool {
  end <= sums.size
    and (every leader in leaders {
      0 <= leader.row < end
        and identical(leader.sum, sums[leader.row])
        and is_leader(leader.sum, least)
    })
    and every row in 0..end {
      not is_leader(sums[row], least) or any leader in leaders { leader.row == row }
    }
}

pub fn Outsiders.squares(self) -> F64 {
  @unlisted_squares + @leaders.sum(leader => leader.sum * leader.sum)
}

// The rest of these gather up the sums that a search leaves behind.
pub fn Outsiders.empty() -> Outsiders { Outsiders {} }

pub fn Outsiders.add(edit self, sum: F64) {
  claim @largest == max(old @largest, magnitude(sum))
  claim identical(@unlisted, old @unlisted + [sum])

  @unlisted_squares += sum * sum
  @unlisted = proof_only(@unlisted + [sum])
  (@largest, @listed_from) = (max(@largest, magnitude(sum)), Int.max_value())
}

pub fn Outsiders.add_unlisted(edit self, other: Outsiders) {
  claim @largest == max(old @largest, min(other.largest, other.listed_from))
  claim identical(@unlisted, old @unlisted + other.unlisted)

  @unlisted_squares += other.unlisted_squares
  @unlisted = proof_only(@unlisted + other.unlisted)
  (@largest, @listed_from) = (max(@largest, min(other.largest, other.listed_from)), Int.max_value())
}

test "leaders are listed only if they're few, and the totals are the same either way" {
  var sums = [3.0, stage.nothing, -4.0, 0.0, 1.0, 0.0, 0.0, stage.nothing]
  (most, listed) = each((1, 0), (2, 2))
  found = Outsiders(edit sums, magnitude(3.0), most)
  expect (found.reached, found.largest, found.squares()) == (6, magnitude(4.0), 26.0)
  expect found.leaders.size == listed and (found.listed_from == magnitude(3.0)) == (listed > 0)
}
