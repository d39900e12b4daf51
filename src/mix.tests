import random

fn sum_of(lines: [(Arrangement, F64)]) -> List<(Arrangement, F64)> {
  var lines_so_far = Mix()
  for (arrangement, weight) in lines { lines_so_far.add(arrangement, weight) }
  lines_so_far.entries().map(entry => (entry.arrangement, entry.weight))
}

test "lines with the same arrangement add up, and the largest weight becomes 1" {
  expect sum_of([(4, 1.0), (2, -8.0), (4, 1.0), (1, 4.0)]) == [(1, -0.5), (2, 1.0), (4, -0.25)]
}

test "decimals cancel as they're written, and what cancels is left out" {
  expect sum_of([(1, 0.1), (1, 0.2), (1, -0.3)]) == []
  expect sum_of([(1, 0.1), (2, 1e-30), (1, 0.2), (1, -0.3)]) == [(2, 1.0)]
}

test "a small weight outlasts large ones that cancel" {
  expect sum_of([(1, 1e100), (1, 1e-100), (1, -1e100), (2, 2e-100)]) == [(1, 0.5), (2, 1.0)]
}

test "the smallest difference doesn't vanish beside the largest weight" {
  expect sum_of([(1, 1.0000000000000001e-100), (1, -1e-100), (2, 1e100)]) == [(1, 1e-216), (2, 1.0)]
}

test "any weight keeps its value, and alone it becomes 1" (seed: u32) {
  var rng = random.new(seed)
  sign = each(1.0, -1.0)
  for exponent in -100..100 {
    digits = sign * (1.0 + 9.0 * rng.float())
    weight = "{digits}e{exponent}".to_float() else panic("it's a number")
    expect in_last_places(weight).divide_to_float(in_last_places(1.0)) == weight
    expect sum_of([(1, weight)]) == [(1, 1.0)]
  }
}

// Its weight is `digits` times 10 to the power `exponent`.
data Line { site: Int where 0 <= it < 3, digits: i8, exponent: Int where -30 <= it <= 30 }

fn sum_of_scaled(lines: [Line], factor: Int, shift: Int) -> List<(Arrangement, F64)> {
  sum_of(lines.filter(line => line.digits != 0).map(line => {
    written = "{Int(line.digits) * factor}e{line.exponent + shift}"
    (u64(1) << line.site, written.to_float() else panic("it's a number"))
  }))
}

test "neither the lines' order nor their scale changes a bit" (lines: List<Line>, seed: u32) {
  var rng = random.new(seed), shuffled = copy lines
  rng.shuffle(edit shuffled)
  factor = each(1, -1) * (1 + rng.below(1000))
  expect sum_of_scaled(shuffled, factor, rng.below(121) - 60) == sum_of_scaled(lines, 1, 0)
}
