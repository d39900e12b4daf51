// Lemmas about the counting sort.
part of row_order

proof fn every_place_is_taken(unsorted: [Position], lengths: [u16], rows: [Position]) {
  require unsorted.all_distinct(last => last), rows.size == unsorted.size
  require every last in unsorted { last < lengths.size and lengths[last] != 0 }
  require every position, length in lengths {
    length == 0 or any last in unsorted { last == position }
  }

  require every at, last in unsorted { rows.get(place_of(unsorted, lengths, at)) == some(last) }
  claim are_rows(rows, lengths)

  ats = range_list(0, unsorted.size)
  prove every b in 0..ats.size {
    every a in 0..b {
      place_of(unsorted, lengths, a) != place_of(unsorted, lengths, b)
        and (place_of(unsorted, lengths, a) < place_of(unsorted, lengths, b))
          == (lengths[unsorted[a]] >= lengths[unsorted[b]])
    }
  } by {
    places_are_in_order(unsorted, lengths, a, b)
  }

  pigeonhole_in_range(ats, at => place_of(unsorted, lengths, at), 0, rows.size)
}

proof fn places_are_in_order(lasts: [Position], lengths: [u16], a: Int, b: Int) {
  require 0 <= a < b < lasts.size
  claim place_of(lasts, lengths, a) != place_of(lasts, lengths, b)
  claim (place_of(lasts, lengths, a) < place_of(lasts, lengths, b))
    == (length_at(lengths, lasts[a]) >= length_at(lengths, lasts[b]))

  (first, second) = (length_at(lengths, lasts[a]), length_at(lengths, lasts[b]))
  longer_rows_come_first(lasts, lengths, first, second)
  longer_rows_come_first(lasts, lengths, second, first)
}

proof fn longer_rows_come_first(lasts: [Position], lengths: [u16], long: Int, short: Int) {
  claim if long > short {
    count_longer(lasts, lengths, long) + count_as_long(lasts, lengths, long)
      <= count_longer(lasts, lengths, short)
  }
}
