// Each pair is an energy and its variance.
fn extrapolate(ends: [(F64, F64)], lowest: F64) -> F64? {
  to_zero_variance(ends.map(((energy, variance)) => Point { energy, variance }), lowest)
}

test "the line goes through the last rung, and fits the others" {
  expect extrapolate([(-1.0, 4.0), (-2.0, 2.0)], -2.0) == some(-3.0)

  // The slope is (4 * 3 + 2 * 4) / (4 * 4 + 2 * 2).
  expect extrapolate([(-2.0, 6.0), (-1.0, 4.0), (-5.0, 2.0)], -5.0) == some(-7.0)
}

test "it's the lowest estimate if that's lower" {
  expect extrapolate([(-1.0, 4.0), (-2.0, 2.0)], -3.5) == some(-3.5)
  expect extrapolate([(-1.0, 4.0), (-2.0, 0.0)], -2.0) == some(-2.0)
}

test "there's none unless the variance ends below 0.9 of the first rung's" {
  expect extrapolate([(-1.9, 10.0), (-2.0, 8.999)], -2.0) is not none
  expect extrapolate([(-1.9, 10.0), (-2.0, 9.0)], -2.0) is none
  expect extrapolate([(-1.0, 10.0), (0.0, 50.0), (-2.0, 9.0)], -2.0) is none
  expect extrapolate([(-1.0, 0.0), (-1.0, 0.0)], -1.0) is none
}

test "there's none unless the slope is above 0" {
  expect extrapolate([(-2.0, 4.0), (-2.0, 2.0)], -2.0) is none
  expect extrapolate([(-2.0, 4.0), (-1.0, 2.0)], -2.0) is none
}

type Rung { energy: i8, variance: u8 }

test "it follows the plain formula, whatever the size of the strengths" (
  first: Rung,
  between: List<Rung>,
  last: Rung,
) {
  earlier = [first] + between.first_items(14).list()
  gaps = earlier.map(rung => (Int(rung.variance) - last.variance, Int(rung.energy) - last.energy))
  (products, squares) = (gaps.sum(((x, y)) => x * y), gaps.sum(((x, _)) => x * x))

  // A power of two, near 1e100 or 1e-100, keeps the ties exact.
  size = 2.0.powi(each(0, 332, -332))
  ends = (earlier + [last]).map(rung => (F64(rung.energy) * size, F64(rung.variance) * size * size))
  found = extrapolate(ends, F64(last.energy) * size)

  // The line falls by products / squares * V, whose square has to be at most 4 V.
  is_near = i128(products) * products * last.variance <= 4 * i128(squares) * squares
  if 10 * Int(last.variance) < 9 * Int(first.variance) and products > 0 and is_near {
    expected = F64(last.energy) - F64(products) / F64(squares) * F64(last.variance)
    expect found is some(energy) and (energy / size).is_near(expected, 1e-9)
  } else {
    expect found is none
  }
}

test "a slope that cancels to exactly 0 gives none" {
  expect extrapolate([(1.0, 11.0), (-5.0, 2.0), (-5.0, 2.0), (0.0, 1.0)], -5.0) is none
  expect extrapolate([(3.0, 11.0), (-10.0, 4.0), (0.0, 1.0)], -10.0) is none
  expect extrapolate([(-3.0, 11.0), (10.0, 2.0), (10.0, 3.0), (0.0, 1.0)], -3.0) is none
}

test "there's none if the line falls by more than twice the root of the last variance" {
  expect extrapolate([(0.0, 8.0), (-4.0, 4.0)], -4.0) == some(-8.0)
  expect extrapolate([(0.001, 8.0), (-4.0, 4.0)], -4.0) is none

  // It's the line that's judged, however low an earlier estimate was.
  expect extrapolate([(0.001, 8.0), (-4.0, 4.0)], -20.0) is none
  expect extrapolate([(0.0, 8.0), (-4.0, 4.0)], -20.0) == some(-20.0)
}
