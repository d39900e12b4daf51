// Runs with --ladder: the option, then its rungs, and then the extrapolation.
import server/scenarios { run_command }
import ./harness { column, expect_measured_rows, with_tool }
import ./models { ring, uneven, uneven_bonds }

test "a ladder has 2 to 16 rising whole numbers, and no --keep or --steps 0" with scenarios {
  sixteen = List.filled_by(16, at => "{at + 1}").join(",")
  with_tool(() => {
    for list in ["1,2", sixteen, "1,9223372036854775807"] {
      expect run_command("pair -n 1 -l {list}").exit_code == 0
    }

    for options in [
      "--ladder 8,8",
      "-l 8",
      "-l {sixteen},17",
      "-l 9,8",
      "-l 1,3,2",
      "-l 0,1",
      "-l -1,1",
      "-l 1,2,",
      "-l ,1,2",
      "-l 1,,2",
      "-l 1,2.5",
      "-l 1K,2K",
      "-l 1,9223372036854775808",
      "--ladder=",
      "-l 1,2 -k 2",
      "-l 1,2 -n 0",
    ] {
      refused = run_command(options, input: ring)
      expect refused.exit_code == 2 and refused.stdout == "" and refused.stderr.contains("ladder")
    }
  })
}

test "each rung takes --steps of its own, and its last row is printed once" with scenarios {
  with_tool(() => {
    stdout = run_command("-l 2,3,5 -n 3 -e 2", input: ring).stdout
    expect column(stdout, 0) == ["0", "2", "3", "4", "6", "8", "9"]
    expect column(stdout, 4) == ["1", "2", "2", "3", "3", "5", "5"]
    expect stdout.lines()[5] == "# end of rung 1" and stdout.lines()[13] == "# end of rung 3"
  })
}

test "the tolerance compares a rung's first step with the step before it" with scenarios {
  (options, ends) = each(("", "0 1 2 3"), ("--stir", "0 6 7 8"))
  with_tool(() => {
    stdout =
      run_command("-l 2,3,5 -t 100 -e 100 -n 9223372036854775807 {options}", input: ring).stdout
    expect column(stdout, 0).join(" ") == ends
    expect stdout.count("# the tolerance was met\n# end of rung") == 3
  })
}

test "the tolerance ends each rung, and the last may keep everything" with scenarios {
  expect_measured_rows(
    "-l 10,20,1000 -t 1e-06 -e 1000",
    "particles bosons\n{uneven_bonds}",
    """
           0                   0           1     0.0096           1  0.000e+00  8.011e+00
          15      -2.03075789465          35     0.3365          10  2.608e-02  3.024e+00
      # the tolerance was met
      # end of rung 1
          34      -2.47513472571          50     0.4808          20  1.451e-02  1.740e+00
      # the tolerance was met
      # end of rung 2
          95      -3.31147820887          70     0.6731          70  0.000e+00  4.479e-06
      # the tolerance was met
      # end of rung 3
      # extrapolated: -3.31148 (not a bound)
      # lowest estimate: -3.31147820887
      """,
  )
}

test "rungs that are too high to matter step as one long run does" with scenarios {
  (model, memory) = (each(ring, uneven), each("2K", "1M"))
  with_tool(() => {
    climbed = run_command("-s -m {memory} -l 300,400,500 -n 4", input: model).stdout
    straight = run_command("-s -m {memory} -v -k 500 -n 12", input: model).stdout
    for index in 0..7 { expect column(climbed, index) == column(straight, index) }
  })
}

test "--stir goes by the run's steps, whichever rungs they're in" with scenarios {
  expect_measured_rows("-v -s -l 4,7,12 -n 2 -t 100", uneven, """
         0                   0           1     0.0096           1  0.000e+00  8.011e+00
         1     -0.954222456093           9     0.0865           4  5.852e-02  5.336e+00
         2      -1.13334899179          22     0.2115           4  5.871e-02  5.089e+00
    # the steps ran out before the tolerance was met
    # end of rung 1
         3      -1.42701782597          22     0.2115           7  3.712e-02  4.668e+00
         4      -1.38204099523          31     0.2981           7  4.576e-02  5.320e+00
    # the steps ran out before the tolerance was met
    # end of rung 2
         5      -1.73990944368          31     0.2981          12  2.366e-02  4.043e+00
         6        -2.008055338          44     0.4231          12  2.850e-02  2.821e+00
    # the tolerance was met
    # end of rung 3
    # extrapolated: -2.88686 (not a bound)
    # lowest estimate: -2.008055338
    """)
}

test "a ladder ends with an extrapolation to zero variance" with scenarios {
  expect_measured_rows("--ladder 8,16,32 -n 10 -e 4", uneven, """
         0                   0           1     0.0096           1  0.000e+00  8.011e+00
         4      -1.87094345125          33     0.3173           8  3.996e-02  3.404e+00
         8      -1.87183547933          33     0.3173           8  4.301e-02  3.486e+00
        10      -1.87183792761          33     0.3173           8  4.305e-02  3.487e+00
    # end of rung 1
        12      -2.31298808098          49     0.4712          16  1.915e-02  2.037e+00
        16      -2.36468509386          49     0.4712          16  2.535e-02  2.173e+00
        20      -2.36629014598          49     0.4712          16  2.602e-02  2.204e+00
    # the energy was still falling
    # end of rung 2
        24      -2.77695345842          66     0.6346          32  8.558e-03  8.626e-01
        28      -2.78742740886          66     0.6346          32  1.091e-02  9.753e-01
        30      -2.78796855051          66     0.6346          32  1.125e-02  9.950e-01
    # the energy was still falling
    # end of rung 3
    # extrapolated: -3.15023 (not a bound)
    # lowest estimate: -2.78796855051
    """)
}

// A particle that's kept to the first 2 sites of a chain settles on -t with a variance of t² / 2,
// and on 3 sites on -√2 t with t² / 4. So the line ends at (1 - 2√2) t.
test "a ladder works with the largest and smallest strengths" with scenarios {
  (t, variance, extrapolated) = each(
    ("1", "2.500e-01", "-1.82843"),
    ("1e100", "2.500e+199", "-1.82843e+100"),
    ("1e-100", "2.500e-201", "-1.82843e-100"),
  )
  with_tool(() => {
    model = "particles bosons\nstart 10000\nchain {t} 0"
    stdout = run_command("-l 2,3 -n 200 -e 200", input: model).stdout
    expect column(stdout, 6).last() == some(variance)
    expect stdout.contains("# extrapolated: {extrapolated} (not a bound)")
  })
}

// Here the line itself ends at about -0.799, as stirring has raised the last rung's energy.
test "the extrapolation is never above an earlier rung's estimate" with scenarios {
  expect_measured_rows(
    "-s --ladder 2,3,5,6,7 -n 1",
    "particles bosons\nstart 110\nbond 0 1 -1.44 0\nbond 0 2 1.31 2.4\nbond 1 2 1.29 1.7",
    """
           0                   0           1     0.2500           1  0.000e+00  3.380e+00
           1     -0.708726629454           3     0.7500           2  1.459e-01  2.620e-01
      # the energy was still falling
      # end of rung 1
           2     -0.698106572394           3     0.7500           3  0.000e+00  5.073e-01
      # end of rung 2
           3     -0.805821691794           3     0.7500           3  0.000e+00  4.201e-04
      # the energy was still falling
      # end of rung 3
           4      -0.74038448206           3     0.7500           3  0.000e+00  3.155e-01
      # end of rung 4
           5     -0.784993414858           3     0.7500           3  0.000e+00  6.266e-02
      # the energy was still falling
      # end of rung 5
      # extrapolated: -0.805822 (not a bound)
      # lowest estimate: -0.805821691794
      """,
  )
}

test "rungs that are too close give no extrapolation" with scenarios {
  expect_measured_rows("--ladder 8,9 -n 5 -e 1000", uneven, """
         0                   0           1     0.0096           1  0.000e+00  8.011e+00
         5      -1.87168357791          33     0.3173           8  4.202e-02  3.458e+00
    # the energy was still falling
    # end of rung 1
        10      -1.97354948204          33     0.3173           9  4.026e-02  3.297e+00
    # the energy was still falling
    # end of rung 2
    # extrapolated: none
    # lowest estimate: -1.97354948204
    """)
}

test "a line that would reach an energy that no state has gives no extrapolation" with scenarios {
  // Four particles with four bonds each can't go below -16, and the line ends at -34.
  with_tool(() => {
    model = "particles bosons\nstart 100000110010\ntorus 4 1 1"
    expect run_command("--ladder 10,20,40 -e 500", input: model).stdout
      .contains("# extrapolated: none\n")
  })
}

test "a line that falls by more than twice the variance's root gives no extrapolation"
    with scenarios {
  expect_measured_rows(
    "--ladder 6,12,24 -n 40 -e 40",
    "particles bosons\nstart 110110000\ntorus 3 1 1\nbond 1 2 0.45 0\nbond 4 5 0.3 0.5\nbond 6 7 0.45 0",
    """
           0                   4           1     0.0053           1  0.000e+00  9.793e+00
          40      0.591050756605          36     0.1915           6  6.822e-02  1.245e+01
      # end of rung 1
          80      -1.07136494892          58     0.3085          12  6.088e-02  1.262e+01
      # end of rung 2
         120      -2.96195325762          90     0.4787          24  4.302e-02  1.011e+01
      # end of rung 3
      # extrapolated: none
      # lowest estimate: -2.96195325762
      """,
  )
}
