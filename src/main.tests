// These tests run the real main on a simulated machine.
import random
import server/scenarios { CommandResult, run_command, start_command }
import ./end_to_end/harness { column, expect_measured_rows, expect_rows, refusal, with_tool }
import ./end_to_end/models { gap, pair }

test "a run prints each step, from a file or from standard input" with scenarios {
  // The first step makes the state (0.55, 1), whose energy is -1.1 / 1.3025.
  expected = CommandResult {
    stdout: """
      # step              energy     reached  occupancy        kept  discarded
           0                   0           1     0.5000           1  0.000e+00
           1      -0.84452975048           2     1.0000           2  0.000e+00
      # the energy was still falling
      # lowest estimate: -0.84452975048

      """,
  }

  with_tool(() => {
    expect run_command("pair --steps 1") == expected
    expect run_command("-n 1", input: pair) == expected
  })
}

test "a limit on memory or on what's kept discards weight" with scenarios {
  with_tool(() => {
    for limit in ["--keep 1", "--memory 112"] {
      stdout = run_command("pair -n 1 {limit}").stdout
      expect column(stdout, 4) == ["1", "1"]
      expect column(stdout, 5) == ["0.000e+00", "2.322e-01"]  // That's 0.3025 / 1.3025.
    }
  })
}

test "the conclusion is the lowest energy, even if pruning later raised it" with scenarios {
  with_tool(() => {
    stdout = run_command(
      "-n 1 -k 1",
      input: "particles bosons\nstart 110\nbond 0 1 0 -0.25\nbond 1 2 1 0",
    ).stdout
    expect column(stdout, 1) == ["-0.25", "0"]
    expect stdout.ends_with("# lowest estimate: -0.25\n")
  })
}

test "--every thins the rows, but keeps the last" with scenarios {
  with_tool(() => {
    expect column(run_command("pair -n 7 --every 3").stdout, 0) == ["0", "3", "6", "7"]
    expect column(run_command("pair -n 0").stdout, 0) == ["0"]
  })
}

test "--tolerance stops early, and says whether it did" with scenarios {
  with_tool(() => {
    settled = run_command("pair --tolerance 0.5 -e 100").stdout
    expect column(settled, 0) == ["0", "2"] and settled.contains("# the tolerance was met")
    expect run_command("pair -t 0.5 -n 1").stdout.contains("# the steps ran out")
  })
}

test "bad input is refused, with its reason" with scenarios {
  with_tool(() => {
    expect run_command("x") == refusal(2, "\"x\": no such file or folder")
    expect run_command("", input: "\nstart 00")
      == refusal(1, "line 2: the start needs at least one particle")
    expect run_command("", input: "particles bosons")
      == refusal(1, "the model needs a line such as `start 1010`, above its bonds")
    expect run_command("pair -m 111")
      == refusal(2, "this model needs a --memory of at least 112 bytes")
    for option in ["-m lots", "-m -1", "-k 0", "-n -1", "-e 0", "-t 0", "-t nan", "--stir=1"] {
      expect run_command("pair {option}").exit_code == 2
    }
  })
}

test "a run that ends while its energy is falling says so" with scenarios {
  expect_rows(
    "-e 500",
    "particles fermions\nstart 100100010\nring 1 1000",
    """
           0                   0           1     0.0080           1  0.000e+00
         500      -2.07896914682          84     0.6720          84  0.000e+00
      # the energy was still falling
      # lowest estimate: -2.07896914682
      """,
  )
}

test "a reader that goes away ends the tool with 141" with scenarios {
  with_tool(() => {
    process = start_command("pair")
    process.close_output()
    expect process.wait_for_exit(1m) == 141
  })
}

test "each rung is judged by its own last step" with scenarios {
  expect_measured_rows(
    "--ladder 6,12,24 -n 40 -e 40",
    "particles fermions\nstart 110000011\ntorus 3 1 1\nbond 6 7 -0.2 0\nbond 1 2 -0.2 0.7\nbond 4 5 -0.2 0.7",
    """
           0                   3           1     0.0053           1  0.000e+00  9.280e+00
          40      0.432662657589          43     0.2287           6  8.948e-02  7.319e+00
      # end of rung 1
          80     -0.514777590935          65     0.3457          12  6.988e-02  6.293e+00
      # the energy was still falling
      # end of rung 2
         120      -1.98151537519          98     0.5213          24  4.419e-02  4.584e+00
      # end of rung 3
      # extrapolated: -5.99748 (not a bound)
      # lowest estimate: -1.98151537519
      """,
  )
}

test "a mixed run that's pruned warns that it may have lost its level" with scenarios {
  with_tool(() => {
    lines = run_command("--keep 200 -t 1e-9", input: gap).stdout.lines()
    expect lines.last_items(3)[..2] == [
      "# the tolerance was met",
      "# pruning began at step 4, and may have broken the start's symmetry",
    ]
  })
}

test "the warning names the first pruned step, even if its row isn't printed" with scenarios {
  expect_rows(
    "-k 30 -t 1e-06 -e 1000",
    "particles fermions\nstart 10101000\nstart 01010010 weight -0.7\nchain 1 2\nbond 0 7 0.6 1\nbond 2 5 0.3 0",
    """
           0                   0           2     0.0241           2  0.000e+00
          47       -3.8762798965          56     0.6747          30  8.197e-03
      # the tolerance was met
      # pruning began at step 2, and may have broken the start's symmetry
      # lowest estimate: -3.8762798965
      """,
  )
}

test "a mistake in a start line is refused, with its number" with scenarios {
  with_tool(() => {
    expect run_command("", input: "particles bosons\nstart 1010\nstart 01010\nchain 1 0\n")
      == refusal(1, "line 3: every start needs as many digits as the first")
    expect run_command("", input: "particles bosons\nstart 1010 weight 0\nstart 0101\nchain 1 0\n")
      == refusal(
        1,
        "line 2: `weight` has to be followed by one number whose magnitude is from 1e-100 to 1e100",
      )
  })
}

test "a start that doesn't fit is refused before anything is printed" with scenarios {
  with_tool(() => {
    for options in ["-k 1", "-l 1,100", "-k 1 -m 64", "-l 1,100 -m 500"] {
      expect run_command(options, input: gap) == refusal(
        1,
        "line 3: the start doesn't fit in any --memory, so raise --keep or the first rung of --ladder",
      )
    }

    // In 500 bytes there's room to keep both, but not for their 22 sums.
    for options in ["-m 304", "-m 500"] {
      expect run_command(options, input: gap)
        == refusal(1, "line 3: the start doesn't fit, but would in a --memory of 656 bytes")
    }

    for options in ["-k 2", "-l 2,100", "-m 700"] {
      expect column(run_command("-n 2 {options}", input: gap).stdout, 4)[0] == "2"
    }
  })
}

test "both refusals of the gap example name the memory that it runs in" with scenarios {
  with_tool(() => {
    for (memory, exit_code) in [(64, 2), (303, 2), (304, 1), (655, 1)] {
      refused = run_command("--memory {memory}", input: gap)
      expect refused.exit_code == exit_code and refused.stdout == ""
      expect refused.stderr.contains(" 656 bytes")
    }

    expect run_command("--memory 656 -n 2", input: gap).exit_code == 0
  })
}

// A ring of eight with up to three start lines, which may repeat or cancel.
fn random_ring(edit rng: random.Rng) -> Text {
  starts = ["10101000", "01010010", "11100000"]
  var model = "particles {["fermions", "bosons"][rng.below(2)]}\nstart 00001011"
  for _ in 0..rng.below(3) {
    model.add("\nstart {starts[rng.below(3)]} weight {2 * rng.below(2) - 1}")
  }

  model + "\nring 1 {[-2, 0, 2, 1000][rng.below(4)]}\nbond 2 5 0.3 0"
}

fn random_options(edit rng: random.Rng) -> Text {
  limit = ["", "-k {3 + rng.below(60)}", "-l 3,20,{21 + rng.below(60)}"][rng.below(3)]
  steps = rng.below(1 << rng.below(8)) + Int(limit.starts_with("-l"))
  "{limit} -n {steps} {["", "", "-s", "-t 1e-4"][rng.below(4)]}"
}

fn number_in(row: Str, index: Int) -> F64 {
  row.words().list()[index].to_float() else panic("a row has only numbers")
}

test "just the rungs whose rows end on a fall of over a millionth say so" (seed: u32)
    with scenarios {
  set_time_limit(120s)
  var rng = random.new(seed)
  (model, options) = (random_ring(edit rng), random_options(edit rng))
  with_tool(() => {
    ran = run_command(options, input: model)
    expect ran.exit_code == 0
    var energies = List<F64>(), notes = 0
    lines = ran.stdout.lines()
    for at, line in lines {
      if line.starts_with("#") { continue }
      energies.push(number_in(line, 1))
      if not lines[at + 1].starts_with("#") { continue }

      says_so = lines[at + 1] == "# the energy was still falling"
      notes += Int(says_so)
      if energies.last_items(2) is [before, after] and not options.contains("-t") {
        // The rows have only 12 digits, so they can't settle a near tie.
        excess = before - after - 1e-6 * after.abs()
        expect says_so == (excess > 0.0) or excess.abs() < 1e-11 * after.abs()
      } else {
        expect not says_so
      }
    }

    expect ran.stdout.count("still falling") == notes
  })
}

test "just the mixed runs whose rows discard weight say so, once and near the end" (seed: u32)
    with scenarios {
  set_time_limit(120s)
  var rng = random.new(seed)
  (model, options) = (random_ring(edit rng), random_options(edit rng))
  with_tool(() => {
    rows =
      run_command(options, input: model).stdout.lines().filter(line => not line.starts_with("#"))
    is_mixed = number_in(rows[0], 2) > 1.0
    first_pruned = rows.find_where(row => number_in(row, 5) > 0.0)

    thinned = run_command("{options} -e 1000", input: model).stdout
    if is_mixed and first_pruned is some(step) {
      expect thinned.count("pruning") == 1
      expect thinned.lines().reversed()[if options.contains("-l") { 2 } else { 1 }]
        == "# pruning began at step {step}, and may have broken the start's symmetry"
    } else {
      expect not thinned.contains("pruning")
    }
  })
}

test "lines that add up to one arrangement aren't a mix, and get no warning" with scenarios {
  starts = each("start 1010\nstart 1010", "start 0101\nstart 1010\nstart 0101 weight -1")
  with_tool(() => {
    stdout = run_command("-k 2 -n 1", input: "particles bosons\n{starts}\nring 1 0").stdout
    expect column(stdout, 5)[1] != "0.000e+00" and not stdout.contains("pruning")
  })
}

fn named_size(refused: CommandResult) -> Int? {
  (before, some(_)) = refused.stderr.cut_text(" bytes") else return none
  before.cut_last(' ').1?.to_int()
}

test "a refusal names the least memory that would do, unless none would" (seed: u32)
    with scenarios {
  set_time_limit(120s)
  var rng = random.new(seed)
  starts = 1 + rng.below(12)
  var digits: List<Text> = ["1", "1", "1", "0", "0", "0", "0", "0", "0"]
  var model = "particles fermions"
  for _ in 0..starts {
    rng.shuffle(edit digits)
    model.add("\nstart {digits.join("")}")
  }

  model.add(["", "\nchain 1 2", "\ntorus 3 1 0", "\nbond 0 1 1 0\nbond 4 8 1 0"][rng.below(4)])
  limit = ["", "-k {1 + rng.below(12)}", "-l {1 + rng.below(12)},20"][rng.below(3)]
  memory = rng.below(1 << (6 + rng.below(6)))
  with_tool(() => {
    refused = run_command("{limit} -n 1 -m {memory}", input: model)
    if refused.exit_code == 0 { return }
    expect refused.stdout == "" and (refused.exit_code == 1 or refused.exit_code == 2)
    expect refused.stderr.contains("line {starts + 1}: ") == (refused.exit_code == 1)
    if named_size(refused) is some(size) {
      expect size > memory and run_command("{limit} -n 1 -m {size}", input: model).exit_code == 0
      for less in [size - 1, memory + rng.below(size - memory)] {
        expect named_size(run_command("{limit} -n 1 -m {less}", input: model)) == some(size)
      }
    } else {
      expect refused.exit_code == 1 and run_command("{limit} -n 1 -m 1T", input: model) == refused
    }
  })
}
