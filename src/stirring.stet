// The rule of --stir, which breaks a start's symmetry by giving each arrangement its own factor.
import ./arrangement { Arrangement }

pub fn is_due(step: Int) -> Bool { 1 <= step <= 5 }

pub inline fn stirred(weight: F64, pattern: Arrangement) -> F64 {
  claim is_no_smaller(result, weight)

  weight * (1.0 + F64(remainder(pattern)) / 100.0)
}

// Stirring can't make a kept weight smaller than a discarded one, or change which are kept.
pub spec fn is_no_smaller(after: F64, before: F64) -> Bool {
  (after == 0.0) == (before == 0.0) and (after.is_nan() or after.abs() >= before.abs())
}

// Reducing the pattern first keeps the product within 64 bits.
inline fn remainder(pattern: Arrangement) -> u64 {
  claim result == 37 * pattern % 101

  37 * (pattern % 101) % 101
}

expect stirred(1.0, 0b001001) == 1.3
expect stirred(-3.0, 101) == -3.0 and stirred(-3.0, 30) == -6.0
expect stirred(1.0, u64(1) << 63) == 1.98
