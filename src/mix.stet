// Adds up a model's start lines. The sums are exact, so neither the lines' order nor their common
// scale can change a bit of the start.
import big { Integer }
import ./arrangement { Arrangement }
import ./ranking { Entry }

pub type Weight = F64 where 1e-100 <= it.abs() <= 1e100

// A float needs at most 17 digits, so the smallest weight has none past this decimal place.
const places = 116

// Each total is a whole number of that last place.
pub type Mix { totals: Map<Arrangement, Integer> = Map() }

pub fn Mix.new() -> Mix { Mix {} }

pub fn Mix.add(edit self, arrangement: Arrangement, weight: Weight) {
  edit total = @totals.get_or_insert(arrangement, Integer.from_int(0))
  total = total.add(in_last_places(weight))
}

// Returns the arrangements that don't cancel, in rising order. The largest weight becomes exactly
// 1, and no other can be so much smaller that it rounds to 0.
pub fn Mix.entries(self) -> List<Entry> {
  remaining = @totals.keys().filter(arrangement => not @totals[arrangement].is_zero()).sorted()
  var largest = Integer.from_int(0)
  for arrangement in remaining {
    total = @totals[arrangement]
    if total.magnitude.compare(largest.magnitude) > 0 { largest = total }
  }

  remaining.map(arrangement => {
    weight = @totals[arrangement].divide_to_float(largest) else panic("it's at most 1")
    Entry { arrangement, weight }
  })
}

// This goes by the shortest decimal that gives the float, so that 0.1 and 0.2 add up to 0.3.
fn in_last_places(weight: Weight) -> Integer {
  text = "{weight}"
  (mantissa, exponent) = text.cut('e')
  (whole, fraction) = mantissa.cut('.')
  digits = Integer.parse_decimal("{whole}{fraction else ""}") else panic("a float prints as digits")
  power = (exponent else "0").to_int() else panic("a float's exponent is a whole number")
  digits.mul(Integer.from_int(10).pow(places + power - (fraction else "").size))
}
