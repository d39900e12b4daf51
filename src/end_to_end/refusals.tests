// Commands that don't run, because of a mistake or because the start doesn't fit.
import random
import server/scenarios { CommandResult, run_command }
import ./harness { column, expect_rows, with_tool }
import ./models { gap }

fn refusal(exit_code: u8, message: Str) -> CommandResult {
  CommandResult { exit_code, stderr: "lattice-stepper: {message}\n" }
}

fn expect_gap_to_start(options: Str) {
  ran = run_command("-n 2 {options}", input: gap)
  expect ran.exit_code == 0 and column(ran.stdout, 4)[0] == "2"
}

test "bad input is refused, with its reason" with scenarios {
  with_tool(() => {
    expect run_command("x") == refusal(2, "\"x\": no such file or folder")
    expect run_command("", input: "\nstart 00")
      == refusal(1, "line 2: the start needs at least one particle")
    expect run_command("", input: "particles bosons")
      == refusal(1, "the model needs a line such as `start 1010`, above its bonds")
    expect run_command("pair -m 111")
      == refusal(2, "this model needs a --memory of at least 112 bytes")
    for option in ["-m lots", "-m -1", "-k 0", "-n -1", "-e 0", "-t 0", "-t nan", "--stir=1"] {
      expect run_command("pair {option}").exit_code == 2
    }
  })
}

test "a mistake in a start line is refused, with its number" with scenarios {
  with_tool(() => {
    expect run_command("", input: "particles bosons\nstart 1010\nstart 01010\nchain 1 0\n")
      == refusal(1, "line 3: every start needs as many digits as the first")
    expect run_command("", input: "particles bosons\nstart 1010 weight 0\nstart 0101\nchain 1 0\n")
      == refusal(
        1,
        "line 2: `weight` has to be followed by one number whose magnitude is from 1e-100 to 1e100",
      )
  })
}

test "start lines that all cancel are refused, at the last of them" with scenarios {
  model = """
    particles bosons
    start 1010 weight 0.5
    start 0101
    start 1010 weight -0.5
    start 0101 weight -1
    chain 1 0
    """
  with_tool(() => {
    expect run_command("", input: model)
      == refusal(1, "line 5: the `start` lines add up to nothing")
  })
}

test "a start has to fit under --keep and the first rung, in any memory" with scenarios {
  with_tool(() => {
    for options in ["-k 1", "-l 1,100", "-k 1 -m 64", "-l 1,100 -m 64", "-l 1,100 -m 500"] {
      expect run_command(options, input: gap) == refusal(
        1,
        "line 3: the start doesn't fit in any --memory, so raise --keep or the first rung of --ladder",
      )
    }

    for options in ["-k 2", "-l 2,100"] { expect_gap_to_start(options) }
  })
}

test "both refusals of the gap example name the memory that it runs in" with scenarios {
  with_tool(() => {
    for memory in [64, 303] {
      expect run_command("--memory {memory}", input: gap)
        == refusal(2, "this model needs a --memory of at least 656 bytes")
    }

    // In 500 bytes there's room to keep both, but not for their 22 sums.
    for memory in [304, 500, 655] {
      expect run_command("--memory {memory}", input: gap)
        == refusal(1, "line 3: the start doesn't fit, but would in a --memory of 656 bytes")
    }

    for memory in [656, 700] { expect_gap_to_start("--memory {memory}") }
  })
}

test "in the least memory that it runs in, step 0 has all of the gap example" with scenarios {
  expect_rows("--memory 656 --steps 0", gap, """
         0                   0           2     0.0909           2  0.000e+00
    # lowest estimate: 0
    """)
}

fn named_size(refused: CommandResult) -> Int? {
  (before, some(_)) = refused.stderr.cut_text(" bytes") else return none
  before.cut_last(' ').1?.to_int()
}

test "a refusal names the least memory that would do, unless none would" (seed: u32)
    with scenarios {
  set_time_limit(120s)
  var rng = random.new(seed)
  starts = 1 + rng.below(12)
  var digits: List<Text> = ["1", "1", "1", "0", "0", "0", "0", "0", "0"]
  var model = "particles fermions"
  for _ in 0..starts {
    rng.shuffle(edit digits)
    model.add("\nstart {digits.join("")}")
  }

  model.add(["", "\nchain 1 2", "\ntorus 3 1 0", "\nbond 0 1 1 0\nbond 4 8 1 0"][rng.below(4)])
  limit = ["", "-k {1 + rng.below(12)}", "-l {1 + rng.below(12)},20"][rng.below(3)]
  memory = rng.below(1 << (6 + rng.below(6)))
  with_tool(() => {
    refused = run_command("{limit} -n 1 -m {memory}", input: model)
    if refused.exit_code == 0 { return }
    expect refused.stdout == "" and (refused.exit_code == 1 or refused.exit_code == 2)
    expect refused.stderr.contains("line {starts + 1}: ") == (refused.exit_code == 1)
    if named_size(refused) is some(size) {
      expect size > memory and run_command("{limit} -n 1 -m {size}", input: model).exit_code == 0
      for less in [size - 1, memory + rng.below(size - memory)] {
        expect named_size(run_command("{limit} -n 1 -m {less}", input: model)) == some(size)
      }
    } else {
      expect refused.exit_code == 1 and run_command("{limit} -n 1 -m 1T", input: model) == refused
    }
  })
}
