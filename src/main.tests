// These tests run the real main on a simulated machine.
import random
import server/scenarios { CommandResult, run_command, start_command }
import ./end_to_end/harness { column, refusal, with_tool }
import ./end_to_end/models { gap, pair }

test "a run prints each step, from a file or from standard input" with scenarios {
  // The first step makes the state (0.55, 1), whose energy is -1.1 / 1.3025.
  expected = CommandResult {
    stdout: """
      # step              energy     reached  occupancy        kept  discarded
           0                   0           1     0.5000           1  0.000e+00
           1      -0.84452975048           2     1.0000           2  0.000e+00
      # the energy was still falling
      # lowest estimate: -0.84452975048

      """,
  }

  with_tool(() => {
    expect run_command("pair --steps 1") == expected
    expect run_command("-n 1", input: pair) == expected
  })
}

test "a limit on memory or on what's kept discards weight" with scenarios {
  with_tool(() => {
    for limit in ["--keep 1", "--memory 112"] {
      stdout = run_command("pair -n 1 {limit}").stdout
      expect column(stdout, 4) == ["1", "1"]
      expect column(stdout, 5) == ["0.000e+00", "2.322e-01"]  // That's 0.3025 / 1.3025.
    }
  })
}

test "the conclusion is the lowest energy, even if pruning later raised it" with scenarios {
  with_tool(() => {
    stdout = run_command(
      "-n 1 -k 1",
      input: "particles bosons\nstart 110\nbond 0 1 0 -0.25\nbond 1 2 1 0",
    ).stdout
    expect column(stdout, 1) == ["-0.25", "0"]
    expect stdout.ends_with("# lowest estimate: -0.25\n")
  })
}

test "--every thins the rows, but keeps the last" with scenarios {
  with_tool(() => {
    expect column(run_command("pair -n 7 --every 3").stdout, 0) == ["0", "3", "6", "7"]
    expect column(run_command("pair -n 0").stdout, 0) == ["0"]
  })
}

test "--tolerance stops early, and says whether it did" with scenarios {
  with_tool(() => {
    settled = run_command("pair --tolerance 0.5 -e 100").stdout
    expect column(settled, 0) == ["0", "2"] and settled.contains("# the tolerance was met")
    expect run_command("pair -t 0.5 -n 1").stdout.contains("# the steps ran out")
  })
}

test "bad input is refused, with its reason" with scenarios {
  with_tool(() => {
    expect run_command("x") == refusal(2, "\"x\": no such file or folder")
    expect run_command("", input: "\nstart 00")
      == refusal(1, "line 2: the start needs at least one particle")
    expect run_command("", input: "particles bosons")
      == refusal(1, "the model needs a line such as `start 1010`, above its bonds")
    expect run_command("pair -m 111")
      == refusal(2, "this model needs a --memory of at least 112 bytes")
    for option in ["-m lots", "-m -1", "-k 0", "-n -1", "-e 0", "-t 0", "-t nan", "--stir=1"] {
      expect run_command("pair {option}").exit_code == 2
    }
  })
}

test "a reader that goes away ends the tool with 141" with scenarios {
  with_tool(() => {
    process = start_command("pair")
    process.close_output()
    expect process.wait_for_exit(1m) == 141
  })
}

test "a mistake in a start line is refused, with its number" with scenarios {
  with_tool(() => {
    expect run_command("", input: "particles bosons\nstart 1010\nstart 01010\nchain 1 0\n")
      == refusal(1, "line 3: every start needs as many digits as the first")
    expect run_command("", input: "particles bosons\nstart 1010 weight 0\nstart 0101\nchain 1 0\n")
      == refusal(
        1,
        "line 2: `weight` has to be followed by one number whose magnitude is from 1e-100 to 1e100",
      )
  })
}

test "a start that doesn't fit is refused before anything is printed" with scenarios {
  with_tool(() => {
    for options in ["-k 1", "-l 1,100", "-k 1 -m 64", "-l 1,100 -m 500"] {
      expect run_command(options, input: gap) == refusal(
        1,
        "line 3: the start doesn't fit in any --memory, so raise --keep or the first rung of --ladder",
      )
    }

    // In 500 bytes there's room to keep both, but not for their 22 sums.
    for options in ["-m 304", "-m 500"] {
      expect run_command(options, input: gap)
        == refusal(1, "line 3: the start doesn't fit, but would in a --memory of 656 bytes")
    }

    for options in ["-k 2", "-l 2,100", "-m 700"] {
      expect column(run_command("-n 2 {options}", input: gap).stdout, 4)[0] == "2"
    }
  })
}

test "both refusals of the gap example name the memory that it runs in" with scenarios {
  with_tool(() => {
    for (memory, exit_code) in [(64, 2), (303, 2), (304, 1), (655, 1)] {
      refused = run_command("--memory {memory}", input: gap)
      expect refused.exit_code == exit_code and refused.stdout == ""
      expect refused.stderr.contains(" 656 bytes")
    }

    expect run_command("--memory 656 -n 2", input: gap).exit_code == 0
  })
}

fn named_size(refused: CommandResult) -> Int? {
  (before, some(_)) = refused.stderr.cut_text(" bytes") else return none
  before.cut_last(' ').1?.to_int()
}

test "a refusal names the least memory that would do, unless none would" (seed: u32)
    with scenarios {
  set_time_limit(120s)
  var rng = random.new(seed)
  starts = 1 + rng.below(12)
  var digits: List<Text> = ["1", "1", "1", "0", "0", "0", "0", "0", "0"]
  var model = "particles fermions"
  for _ in 0..starts {
    rng.shuffle(edit digits)
    model.add("\nstart {digits.join("")}")
  }

  model.add(["", "\nchain 1 2", "\ntorus 3 1 0", "\nbond 0 1 1 0\nbond 4 8 1 0"][rng.below(4)])
  limit = ["", "-k {1 + rng.below(12)}", "-l {1 + rng.below(12)},20"][rng.below(3)]
  memory = rng.below(1 << (6 + rng.below(6)))
  with_tool(() => {
    refused = run_command("{limit} -n 1 -m {memory}", input: model)
    if refused.exit_code == 0 { return }
    expect refused.stdout == "" and (refused.exit_code == 1 or refused.exit_code == 2)
    expect refused.stderr.contains("line {starts + 1}: ") == (refused.exit_code == 1)
    if named_size(refused) is some(size) {
      expect size > memory and run_command("{limit} -n 1 -m {size}", input: model).exit_code == 0
      for less in [size - 1, memory + rng.below(size - memory)] {
        expect named_size(run_command("{limit} -n 1 -m {less}", input: model)) == some(size)
      }
    } else {
      expect refused.exit_code == 1 and run_command("{limit} -n 1 -m 1T", input: model) == refused
    }
  })
}
