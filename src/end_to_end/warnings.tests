// The lines that say that the energy was still falling, or that pruning began.
import random
import server/scenarios { run_command }
import ./harness { column, expect_measured_rows, expect_rows, with_tool }
import ./models { gap }

// A ring of eight with up to three start lines, which may repeat or cancel.
fn random_ring(edit rng: random.Rng) -> Text {
  starts = ["10101000", "01010010", "11100000"]
  var model = "particles {["fermions", "bosons"][rng.below(2)]}\nstart 00001011"
  for _ in 0..rng.below(3) {
    model.add("\nstart {starts[rng.below(3)]} weight {2 * rng.below(2) - 1}")
  }

  model + "\nring 1 {[-2, 0, 2, 1000][rng.below(4)]}\nbond 2 5 0.3 0"
}

fn random_options(edit rng: random.Rng) -> Text {
  limit = ["", "-k {3 + rng.below(60)}", "-l 3,20,{21 + rng.below(60)}"][rng.below(3)]
  steps = rng.below(1 << rng.below(8)) + Int(limit.starts_with("-l"))
  "{limit} -n {steps} {["", "", "-s", "-t 1e-4"][rng.below(4)]}"
}

fn number_in(row: Str, index: Int) -> F64 {
  row.words().list()[index].to_float() else panic("a row has only numbers")
}

test "a run that ends while its energy is falling says so" with scenarios {
  expect_rows(
    "-e 500",
    "particles fermions\nstart 100100010\nring 1 1000",
    """
           0                   0           1     0.0080           1  0.000e+00
         500      -2.07896914682          84     0.6720          84  0.000e+00
      # the energy was still falling
      # lowest estimate: -2.07896914682
      """,
  )
}

test "each rung is judged by its own last step" with scenarios {
  expect_measured_rows(
    "--ladder 6,12,24 -n 40 -e 40",
    "particles fermions\nstart 110000011\ntorus 3 1 1\nbond 6 7 -0.2 0\nbond 1 2 -0.2 0.7\nbond 4 5 -0.2 0.7",
    """
           0                   3           1     0.0053           1  0.000e+00  9.280e+00
          40      0.432662657589          43     0.2287           6  8.948e-02  7.319e+00
      # end of rung 1
          80     -0.514777590935          65     0.3457          12  6.988e-02  6.293e+00
      # the energy was still falling
      # end of rung 2
         120      -1.98151537519          98     0.5213          24  4.419e-02  4.584e+00
      # end of rung 3
      # extrapolated: -5.99748 (not a bound)
      # lowest estimate: -1.98151537519
      """,
  )
}

test "just the rungs whose rows end on a fall of over a millionth say so" (seed: u32)
    with scenarios {
  set_time_limit(120s)
  var rng = random.new(seed)
  (model, options) = (random_ring(edit rng), random_options(edit rng))
  with_tool(() => {
    ran = run_command(options, input: model)
    expect ran.exit_code == 0
    var energies = List<F64>(), notes = 0
    lines = ran.stdout.lines()
    for at, line in lines {
      if line.starts_with("#") { continue }
      energies.push(number_in(line, 1))
      if not lines[at + 1].starts_with("#") { continue }

      says_so = lines[at + 1] == "# the energy was still falling"
      notes += Int(says_so)
      if energies.last_items(2) is [before, after] and not options.contains("-t") {
        // The rows have only 12 digits, so they can't settle a near tie.
        excess = before - after - 1e-6 * after.abs()
        expect says_so == (excess > 0.0) or excess.abs() < 1e-11 * after.abs()
      } else {
        expect not says_so
      }
    }

    expect ran.stdout.count("still falling") == notes
  })
}

test "a mixed run that's pruned warns that it may have lost its level" with scenarios {
  with_tool(() => {
    lines = run_command("--keep 200 -t 1e-9", input: gap).stdout.lines()
    expect lines.last_items(3)[..2] == [
      "# the tolerance was met",
      "# pruning began at step 4, and may have broken the start's symmetry",
    ]
  })
}

test "the warning names the first pruned step, even if its row isn't printed" with scenarios {
  expect_rows(
    "-k 30 -t 1e-06 -e 1000",
    "particles fermions\nstart 10101000\nstart 01010010 weight -0.7\nchain 1 2\nbond 0 7 0.6 1\nbond 2 5 0.3 0",
    """
           0                   0           2     0.0241           2  0.000e+00
          47       -3.8762798965          56     0.6747          30  8.197e-03
      # the tolerance was met
      # pruning began at step 2, and may have broken the start's symmetry
      # lowest estimate: -3.8762798965
      """,
  )
}

test "lines that add up to one arrangement aren't a mix, and get no warning" with scenarios {
  starts = each("start 1010\nstart 1010", "start 0101\nstart 1010\nstart 0101 weight -1")
  with_tool(() => {
    stdout = run_command("-k 2 -n 1", input: "particles bosons\n{starts}\nring 1 0").stdout
    expect column(stdout, 5)[1] != "0.000e+00" and not stdout.contains("pruning")
  })
}

test "just the mixed runs whose rows discard weight say so, once and near the end" (seed: u32)
    with scenarios {
  set_time_limit(120s)
  var rng = random.new(seed)
  (model, options) = (random_ring(edit rng), random_options(edit rng))
  with_tool(() => {
    rows =
      run_command(options, input: model).stdout.lines().filter(line => not line.starts_with("#"))
    is_mixed = number_in(rows[0], 2) > 1.0
    first_pruned = rows.find_where(row => number_in(row, 5) > 0.0)

    thinned = run_command("{options} -e 1000", input: model).stdout
    if is_mixed and first_pruned is some(step) {
      expect thinned.count("pruning") == 1
      expect thinned.lines().reversed()[if options.contains("-l") { 2 } else { 1 }]
        == "# pruning began at step {step}, and may have broken the start's symmetry"
    } else {
      expect not thinned.contains("pruning")
    }
  })
}
