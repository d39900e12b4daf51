// A plain run of the real main: its rows, when it stops, and how it exits. Each other feature has a
// file in end_to_end/.
import server/scenarios { CommandResult, run_command, start_command }
import ./end_to_end/harness { column, with_tool }
import ./end_to_end/models { pair }

test "a run prints each step, from a file or from standard input" with scenarios {
  // The first step makes the state (0.55, 1), whose energy is -1.1 / 1.3025.
  expected = CommandResult {
    stdout: """
      # step              energy     reached  occupancy        kept  discarded
           0                   0           1     0.5000           1  0.000e+00
           1      -0.84452975048           2     1.0000           2  0.000e+00
      # the energy was still falling
      # lowest estimate: -0.84452975048

      """,
  }

  with_tool(() => {
    expect run_command("pair --steps 1") == expected
    expect run_command("-n 1", input: pair) == expected
  })
}

test "a limit on memory or on what's kept discards weight" with scenarios {
  with_tool(() => {
    for limit in ["--keep 1", "--memory 112"] {
      stdout = run_command("pair -n 1 {limit}").stdout
      expect column(stdout, 4) == ["1", "1"]
      expect column(stdout, 5) == ["0.000e+00", "2.322e-01"]  // That's 0.3025 / 1.3025.
    }
  })
}

test "the conclusion is the lowest energy, even if pruning later raised it" with scenarios {
  with_tool(() => {
    stdout = run_command(
      "-n 1 -k 1",
      input: "particles bosons\nstart 110\nbond 0 1 0 -0.25\nbond 1 2 1 0",
    ).stdout
    expect column(stdout, 1) == ["-0.25", "0"]
    expect stdout.ends_with("# lowest estimate: -0.25\n")
  })
}

test "--every thins the rows, but keeps the last" with scenarios {
  with_tool(() => {
    expect column(run_command("pair -n 7 --every 3").stdout, 0) == ["0", "3", "6", "7"]
    expect column(run_command("pair -n 0").stdout, 0) == ["0"]
  })
}

test "--tolerance stops early, and says whether it did" with scenarios {
  with_tool(() => {
    settled = run_command("pair --tolerance 0.5 -e 100").stdout
    expect column(settled, 0) == ["0", "2"] and settled.contains("# the tolerance was met")
    expect run_command("pair -t 0.5 -n 1").stdout.contains("# the steps ran out")
  })
}

test "a reader that goes away ends the tool with 141" with scenarios {
  with_tool(() => {
    process = start_command("pair")
    process.close_output()
    expect process.wait_for_exit(1m) == 141
  })
}
