// Sorts a bucket's rows by their lengths, so that a band has few blanks.
part proofs/row_order

import ./scanning { each_index_where }
import ./stage { Position }

// Returns each row's last position, with the longest rows first.
pub simd fn sort_rows(lengths: [u16], longest: Int) -> List<Position> {
  claim are_rows(result, lengths)

  var unsorted = List<Position>(), starts = List.filled(longest + 1, 0)
  each_index_where(
    lengths,
    length => length != 0,
    position => {
      invariant every last in unsorted { last < position and lengths[last] != 0 }

      invariant starts.size == longest + 1 and count_longer(unsorted, lengths, starts.size) == 0
      invariant every length, count in starts {
        count == count_as_long(unsorted, lengths, length + 1)
      }

      unsorted.push(Position(position))
      starts[lengths[position] - 1] += 1
    },
  )

  for length in reverse 0..longest {
    invariant starts.size == longest + 1 and every at, start in starts {
      start
        == if at >= length {
          count_longer(unsorted, lengths, at)
        } else {
          count_as_long(unsorted, lengths, at + 1)
        }
    }

    starts[length] += starts[length + 1]
  }

  rows = deal_rows(unsorted, lengths, edit starts)
  proof every_place_is_taken(unsorted, lengths, rows)
  rows
}

// A counting sort's last pass. Each length's rows go from its start.
inline fn deal_rows(unsorted: [Position], lengths: [u16], edit starts: [Int]) -> List<Position> {
  proved require unsorted.all_distinct(last => last)
  proved require every last in unsorted { last < lengths.size and lengths[last] != 0 }
  proved require every length, start in starts { start == count_longer(unsorted, lengths, length) }
  claim result.size == unsorted.size
  claim every at, last in unsorted { result.get(place_of(unsorted, lengths, at)) == some(last) }

  var rows = List.filled(unsorted.size, Position(0))
  for at, last in unsorted {
    invariant rows.size == unsorted.size and every length, start in starts {
      start
        == count_longer(unsorted, lengths, length) + count_as_long(unsorted[..at], lengths, length)
    }

    invariant every done in 0..at {
      rows.get(place_of(unsorted, lengths, done)) == some(unsorted[done])
    }

    prove every done in 0..at {
      place_of(unsorted, lengths, done) != place_of(unsorted, lengths, at)
    } by {
      places_are_in_order(unsorted, lengths, done, at)
    }

    rows[starts[lengths[last]]] = last
    starts[lengths[last]] += 1
  }

  rows
}

spec fn length_at(lengths: [u16], last: Position) -> Int { lengths.get(last) else 0 }

spec fn count_longer(lasts: [Position], lengths: [u16], length: Int) -> Int {
  lasts.count(last => length_at(lengths, last) > length)
}

spec fn count_as_long(lasts: [Position], lengths: [u16], length: Int) -> Int {
  lasts.count(last => length_at(lengths, last) == length)
}

// Where a stable sort puts one of the rows.
spec fn place_of(lasts: [Position], lengths: [u16], at: Int) -> Int {
  last = lasts.get(at) else return 0
  length = length_at(lengths, last)
  count_longer(lasts, lengths, length) + count_as_long(lasts[..at], lengths, length)
}

// Each position that has a length is listed once, with the longest first.
pub spec fn are_rows(rows: [Position], lengths: [u16]) -> Bool {
  (every last in rows { last < lengths.size and lengths[last] != 0 })
    and (every position, length in lengths {
      length == 0 or any last in rows { last == position }
    })
    and every row, last in rows {
      every earlier in 0..row {
        rows[earlier] != last and lengths[rows[earlier]] >= lengths[last]
      }
    }
}
