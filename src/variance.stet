// A state's variance is <H²> - <H>², but that difference loses its digits as it gets small. So it's
// found as the squared length of the residual, (H - <H>) times the state.
import math

pub type Variance = F64 where it >= 0.0

// What one summing finds out about a state. It only has the variance if that was asked for.
pub data Moments { energy: F64, variance: Variance? }

// The squared residual of some of a state's arrangements. The state is `weights` times `scale`, and
// `sums` is -H times that. A shift would round away their last digits, so none has been added yet.
pub simd fn squared_residual(sums: [F64], weights: [F64], scale: F64, energy: F64) -> F64 {
  require sums.size == weights.size

  residuals = List.filled_by(sums.size, at => sums[at] + energy * (scale * weights[at]))
  math.dot(residuals, residuals)
}
