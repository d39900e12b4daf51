// Sorts a bucket's rows by their lengths, so that a band has few blanks.
import ./scanning { each_index_where }
import ./stage { Position }

// Returns each row's last position, with the longest rows first.
pub simd fn sort_rows(lengths: [u16], longest: Int) -> List<Position> {
  claim are_rows(result, lengths)

  var unsorted = List<Position>(), starts = List.filled(longest + 1, 0)
  each_index_where(
    lengths,
    length => length != 0,
    position => {
      invariant every last in unsorted { last < position and lengths[last] != 0 }

      invariant starts.size == longest + 1 and count_longer(unsorted, lengths, starts.size) == 0
      invariant every length, count in starts {
        count == count_as_long(unsorted, lengths, length + 1)
      }

      unsorted.push(Position(position))
      starts[lengths[position] - 1] += 1
    },
  )

  for length in reverse 0..longest {
    invariant starts.size == longest + 1 and every at, start in starts {
      start
        == if at >= length {
          count_longer(unsorted, lengths, at)
        } else {
          count_as_long(unsorted, lengths, at + 1)
        }
    }

    starts[length] += starts[length + 1]
  }

  rows = deal_rows(unsorted, lengths, edit starts)
  proof every_place_is_taken(unsorted, lengths, rows)
  rows
}

proof fn every_place_is_taken(unsorted: [Position], lengths: [u16], rows: [Position]) {
  require unsorted.all_distinct(last => last), rows.size == unsorted.size
  require every last in unsorted { last < lengths.size and lengths[last] != 0 }
  require every position, length in lengths {
    length == 0 or any last in unsorted { last == position }
  }

  require every at, last in unsorted { rows.get(place_of(unsorted, lengths, at)) == some(last) }
  claim are_rows(rows, lengths)

  ats = range_list(0, unsorted.size)
  prove every b in 0..ats.size {
    every a in 0..b {
      place_of(unsorted, lengths, a) != place_of(unsorted, lengths, b)
        and (place_of(unsorted, lengths, a) < place_of(unsorted, lengths, b))
          == (lengths[unsorted[a]] >= lengths[unsorted[b]])
    }
  } by {
    places_are_in_order(unsorted, lengths, a, b)
  }

  pigeonhole_in_range(ats, at => place_of(unsorted, lengths, at), 0, rows.size)
}

// A counting sort's last pass. Each length's rows go from its start.
inline fn deal_rows(unsorted: [Position], lengths: [u16], edit starts: [Int]) -> List<Position> {
  proved require unsorted.all_distinct(last => last)
  proved require every last in unsorted { last < lengths.size and lengths[last] != 0 }
  proved require every length, start in starts { start == count_longer(unsorted, lengths, length) }
  claim result.size == unsorted.size
  claim every at, last in unsorted { result.get(place_of(unsorted, lengths, at)) == some(last) }

  var rows = List.filled(unsorted.size, Position(0))
  for at, last in unsorted {
    invariant rows.size == unsorted.size and every length, start in starts {
      start
        == count_longer(unsorted, lengths, length) + count_as_long(unsorted[..at], lengths, length)
    }

    invariant every done in 0..at {
      rows.get(place_of(unsorted, lengths, done)) == some(unsorted[done])
    }

    prove every done in 0..at {
      place_of(unsorted, lengths, done) != place_of(unsorted, lengths, at)
    } by {
      places_are_in_order(unsorted, lengths, done, at)
    }

    rows[starts[lengths[last]]] = last
    starts[lengths[last]] += 1
  }

  rows
}

spec fn length_at(lengths: [u16], last: Position) -> Int { lengths.get(last) else 0 }

spec fn count_longer(lasts: [Position], lengths: [u16], length: Int) -> Int {
  lasts.count(last => length_at(lengths, last) > length)
}

spec fn count_as_long(lasts: [Position], lengths: [u16], length: Int) -> Int {
  lasts.count(last => length_at(lengths, last) == length)
}

// Where a stable sort puts one of the rows.
spec fn place_of(lasts: [Position], lengths: [u16], at: Int) -> Int {
  last = lasts.get(at) else return 0
  length = length_at(lengths, last)
  count_longer(lasts, lengths, length) + count_as_long(lasts[..at], lengths, length)
}

proof fn places_are_in_order(lasts: [Position], lengths: [u16], a: Int, b: Int) {
  require 0 <= a < b < lasts.size
  claim place_of(lasts, lengths, a) != place_of(lasts, lengths, b)
  claim (place_of(lasts, lengths, a) < place_of(lasts, lengths, b))
    == (length_at(lengths, lasts[a]) >= length_at(lengths, lasts[b]))

  (first, second) = (length_at(lengths, lasts[a]), length_at(lengths, lasts[b]))
  longer_rows_come_first(lasts, lengths, first, second)
  longer_rows_come_first(lasts, lengths, second, first)
}

proof fn longer_rows_come_first(lasts: [Position], lengths: [u16], long: Int, short: Int) {
  claim if long > short {
    count_longer(lasts, lengths, long) + count_as_long(lasts, lengths, long)
      <= count_longer(lasts, lengths, short)
  }
}

// Each position that has a length is listed once, with the longest first.
pub spec fn are_rows(rows: [Position], lengths: [u16]) -> Bool {
  (every last in rows { last < lengths.size and lengths[last] != 0 })
    and (every position, length in lengths {
      length == 0 or any last in rows { last == position }
    })
    and every row, last in rows {
      every earlier in 0..row {
        rows[earlier] != last and lengths[rows[earlier]] >= lengths[last]
      }
    }
}
