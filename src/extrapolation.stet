// Follows a straight line through the last rung's energy and variance down to a variance of zero.
import math
import ./variance { Variance }

// Rungs whose variances are closer than this say too little about the slope.
const max_variance_ratio = 0.9

// Where a rung ended.
pub data Point { energy: F64, variance: Variance }

// `lowest` is the lowest estimate. Returns none if the energy doesn't fall with the variance, or if
// the line has too far to fall to be believed.
pub fn to_zero_variance(ends: [Point], lowest: F64) -> F64? {
  require ends.size >= 2

  // Rule 8: it's never above the lowest estimate.
  claim if result is some(energy) { not (energy > lowest) }

  // Rule 8: only an estimate can take it more than twice the variance's root below the last rung.
  claim if result is some(energy) and energy < lowest and ends.last() is some(end) {
    not (energy < end.energy - 2.0 * end.variance.sqrt())
  }

  (earlier, last) = (ends[..ends.size - 1], ends[ends.size - 1])
  if not (last.variance < max_variance_ratio * ends[0].variance) { return none }

  // A variance can be 1e200 or 1e-200, whose squares are out of range. So each x is measured in
  // a unit near the largest. That's a power of two, so that dividing by it rounds nothing.
  gaps = earlier.map(end => end.variance - last.variance)
  widest = gaps.map(gap => gap.abs()).max() else panic("there's an earlier rung")
  unit = widest.log2().floor().exp2()
  (xs, ys) = (gaps.map(gap => gap / unit), earlier.map(end => end.energy - last.energy))
  slope = math.dot(xs, ys) / math.dot(xs, xs)
  fall = slope * (last.variance / unit)
  if not (slope > 0.0) or fall > 2.0 * last.variance.sqrt() { return none }
  proof a_shorter_fall_ends_no_lower(last.energy, fall, 2.0 * last.variance.sqrt())
  min(last.energy - fall, lowest)
}

proof fn a_shorter_fall_ends_no_lower(from: F64, fall: F64, most: F64) {
  require not (fall > most)
  claim not (from - fall < from - most)
}
