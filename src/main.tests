// These tests run the real main on a simulated machine.
import server/scenarios { CommandResult, run_command, start_command }

// One particle on two sites, whose levels are -1 and 1.
const pair = "particles bosons\nstart 10\nchain 1 0\n"

fn with_tool(scene: fn()) {
  scenarios.run(main, autostart: false, files: [("pair", pair)], scene)
}

fn column(stdout: Str, index: Int) -> List<Text> {
  stdout.lines()
    .filter(line => not line.starts_with("#"))
    .map(line => "{line.words().list()[index]}")
}

fn refusal(exit_code: u8, message: Str) -> CommandResult {
  CommandResult { exit_code, stderr: "lattice-stepper: {message}\n" }
}

test "a run prints each step, from a file or from standard input" with scenarios {
  // The first step makes the state (0.55, 1), whose energy is -1.1 / 1.3025.
  expected = CommandResult {
    stdout: """
      # step              energy     reached  occupancy        kept  discarded
           0                   0           1     0.5000           1  0.000e+00
           1      -0.84452975048           2     1.0000           2  0.000e+00
      # lowest estimate: -0.84452975048

      """,
  }

  with_tool(() => {
    expect run_command("pair --steps 1") == expected
    expect run_command("-n 1", input: pair) == expected
  })
}

test "a limit on memory or on what's kept discards weight" with scenarios {
  with_tool(() => {
    for limit in ["--keep 1", "--memory 112"] {
      stdout = run_command("pair -n 1 {limit}").stdout
      expect column(stdout, 4) == ["1", "1"]
      expect column(stdout, 5) == ["0.000e+00", "2.322e-01"]  // That's 0.3025 / 1.3025.
    }
  })
}

test "the conclusion is the lowest energy, even if pruning later raised it" with scenarios {
  with_tool(() => {
    stdout = run_command(
      "-n 1 -k 1",
      input: "particles bosons\nstart 110\nbond 0 1 0 -0.25\nbond 1 2 1 0",
    ).stdout
    expect column(stdout, 1) == ["-0.25", "0"]
    expect stdout.ends_with("# lowest estimate: -0.25\n")
  })
}

test "--every thins the rows, but keeps the last" with scenarios {
  with_tool(() => {
    expect column(run_command("pair -n 7 --every 3").stdout, 0) == ["0", "3", "6", "7"]
    expect column(run_command("pair -n 0").stdout, 0) == ["0"]
  })
}

test "--tolerance stops early, and says whether it did" with scenarios {
  with_tool(() => {
    settled = run_command("pair --tolerance 0.5 -e 100").stdout
    expect column(settled, 0) == ["0", "2"] and settled.contains("# the tolerance was met")
    expect run_command("pair -t 0.5 -n 1").stdout.contains("# the steps ran out")
  })
}

test "bad input is refused, with its reason" with scenarios {
  with_tool(() => {
    expect run_command("x") == refusal(2, "\"x\": no such file or folder")
    expect run_command("", input: "\nstart 00")
      == refusal(1, "line 2: the start needs at least one particle")
    expect run_command("", input: "particles bosons")
      == refusal(1, "the model needs a line such as `start 1010`, above its bonds")
    expect run_command("pair -m 111")
      == refusal(2, "this model needs a --memory of at least 112 bytes")
    for option in ["-m lots", "-m -1", "-k 0", "-n -1", "-e 0", "-t 0", "-t nan"] {
      expect run_command("pair {option}").exit_code == 2
    }
  })
}

test "a reader that goes away ends the tool with 141" with scenarios {
  with_tool(() => {
    process = start_command("pair")
    process.close_output()
    expect process.wait_for_exit(1m) == 141
  })
}
