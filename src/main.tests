// A plain run of the real main: its rows, when it stops, and how it exits. Each other feature has a
// file in end_to_end/.
import server/scenarios { CommandResult, run_command, start_command, write_file }
import ./end_to_end/harness { column, expect_rows, with_tool }
import ./end_to_end/models { pair }

test "a run prints each step, from a file or from standard input" with scenarios {
  // The first step makes the state (0.55, 1), whose energy is -1.1 / 1.3025.
  expected = CommandResult {
    stdout: """
      # step              energy     reached  occupancy        kept  discarded
           0                   0           1     0.5000           1  0.000e+00
           1      -0.84452975048           2     1.0000           2  0.000e+00
      # the energy was still falling
      # lowest estimate: -0.84452975048

      """,
  }

  with_tool(() => {
    expect run_command("pair --steps 1") == expected
    expect run_command("-n 1", input: pair) == expected
  })
}

test "a model's file can have CR LF, comments, and its particles last" with scenarios {
  prism = "# A prism.\r\nstart 10 01 10\r\ntorus 2 1 0.5  # The rungs aren't doubled.\r\nbond 1 0 -0.3 0.25\r\nparticles bosons\r\n"
  expected = CommandResult {
    stdout: """
      # step              energy     reached  occupancy        kept  discarded   variance
           0                 0.5           1     0.0345           1  0.000e+00  6.490e+00
           1      -1.43159220534           8     0.2759           8  0.000e+00  4.470e+00
           2      -2.63748743457          19     0.6552          19  0.000e+00  3.661e+00
           3      -3.54115423296          20     0.6897          20  0.000e+00  2.593e+00
           4      -4.10622919905          20     0.6897          20  0.000e+00  1.354e+00
      # the energy was still falling
      # lowest estimate: -4.10622919905

      """,
  }

  with_tool(() => {
    write_file("prism.txt", prism)
    expect run_command("prism.txt -v -n 4") == expected
  })
}

test "a limit on memory or on what's kept discards weight" with scenarios {
  with_tool(() => {
    for limit in ["--keep 1", "--memory 112"] {
      stdout = run_command("pair -n 1 {limit}").stdout
      expect column(stdout, 4) == ["1", "1"]
      expect column(stdout, 5) == ["0.000e+00", "2.322e-01"]  // That's 0.3025 / 1.3025.
    }
  })
}

test "the conclusion is the lowest energy, even if pruning later raised it" with scenarios {
  expect_rows(
    "-n 1 -k 1",
    "particles bosons\nstart 110\nbond 0 1 0 -0.25\nbond 1 2 1 0",
    """
           0               -0.25           1     0.5000           1  0.000e+00
           1                   0           2     1.0000           1  3.210e-01
      # lowest estimate: -0.25
      """,
  )
}

test "--every thins the rows, but keeps the last" with scenarios {
  with_tool(() => {
    expect column(run_command("pair -n 7 --every 3").stdout, 0) == ["0", "3", "6", "7"]
    expect column(run_command("pair -n 0").stdout, 0) == ["0"]
  })
}

test "--tolerance stops early, and says whether it did" with scenarios {
  with_tool(() => {
    settled = run_command("pair --tolerance 0.5 -e 100").stdout
    expect column(settled, 0) == ["0", "2"] and settled.contains("# the tolerance was met")
    expect run_command("pair -t 0.5 -n 1").stdout.contains("# the steps ran out")
  })
}

test "a reader that goes away ends the tool with 141" with scenarios {
  with_tool(() => {
    process = start_command("pair")
    process.close_output()
    expect process.wait_for_exit(1m) == 141
  })
}
