// Runs with --stir.
import server/scenarios { run_command }
import ./harness { column, expect_rows, with_tool }
import ./models { hubbard_ring, symmetric }

test "without --stir, a run keeps its start's symmetry" with scenarios {
  expect_rows("-t 1e-9 -e 1000", symmetric, """
         0                   1           1     0.0476           1  0.000e+00
        29      -2.50790277101          15     0.7143          15  0.000e+00
    # the tolerance was met
    # lowest estimate: -2.50790277101
    """)
}

test "with --stir, it finds the ground state" with scenarios {
  expect_rows("--stir -t 1e-9 -e 1000", symmetric, """
         0                   1           1     0.0476           1  0.000e+00
        73       -3.2057279236          15     0.7143          15  0.000e+00
    # the tolerance was met
    # lowest estimate: -3.2057279236
    """)
}

test "--stir finds a half-filled grid's ground state" with scenarios {
  expect_rows(
    "-s -t 1e-10 -e 1000",
    "particles fermions\nstart 10101010\ngrid 4 1 2",
    """
           0                   4           1     0.0096           1  0.000e+00
         360        -2.720701949          70     0.6731          70  0.000e+00
      # the tolerance was met
      # lowest estimate: -2.720701949
      """,
  )
}

test "--stir finds a Hubbard ring's ground state" with scenarios {
  expect_rows("--stir -t 1e-06 -e 1000", hubbard_ring("1010", "1010"), """
         0                   8           1     0.0189           1  0.000e+00
       160      -2.10273551388          36     0.6792          36  0.000e+00
    # the tolerance was met
    # lowest estimate: -2.10273551388
    """)
}

test "--stir multiplies the weights in steps 1 to 5" with scenarios {
  expect_rows("--stir -n 7", symmetric, """
         0                   1           1     0.0476           1  0.000e+00
         1     -0.554421738848           3     0.1429           3  0.000e+00
         2      -1.57131874615           8     0.3810           8  0.000e+00
         3      -1.97938995017          12     0.5714          12  0.000e+00
         4      -2.21044162631          15     0.7143          15  0.000e+00
         5       -2.3655127254          15     0.7143          15  0.000e+00
         6      -2.53599055168          15     0.7143          15  0.000e+00
         7      -2.62456891634          15     0.7143          15  0.000e+00
    # the energy was still falling
    # lowest estimate: -2.62456891634
    """)
}

test "--stir prunes by the sums before they're multiplied" with scenarios {
  expect_rows(
    "--stir -n 7 -k 4",
    "particles fermions\nstart 10100100\nring 1 0.7\nbond 1 5 0.4 0.3",
    """
           0                   0           1     0.0169           1  0.000e+00
           1     -0.929000444361           8     0.1356           4  1.283e-01
           2      -1.33473821902          22     0.3729           4  1.208e-01
           3      -1.46732595678          22     0.3729           4  1.276e-01
           4      -1.50898968633          22     0.3729           4  1.323e-01
           5      -1.52228380636          22     0.3729           4  1.343e-01
           6      -1.69734692803          22     0.3729           4  1.352e-01
           7      -1.72460211101          22     0.3729           4  1.485e-01
      # the energy was still falling
      # lowest estimate: -1.72460211101
      """,
  )
}

test "--stir has exact factors when site 63 is filled" with scenarios {
  expect_rows(
    "--stir -n 6",
    "particles fermions\nstart 1{"0".repeat(61)}11\nring 1 1.25",
    """
           0                 2.5           1     0.0000           1  0.000e+00
           1       1.84879589405           3     0.0000           3  0.000e+00
           2       1.25524542592           8     0.0001           8  0.000e+00
           3      0.565735518531          18     0.0003          18  0.000e+00
           4     -0.366275690434          33     0.0005          33  0.000e+00
           5      -1.48618811813          55     0.0009          55  0.000e+00
           6      -2.62073954522          86     0.0014          86  0.000e+00
      # the energy was still falling
      # lowest estimate: -2.62073954522
      """,
  )
}

test "with --stir, --tolerance waits for step 6" with scenarios {
  expect_rows(
    "-s -t 100",
    "particles bosons\nstart 101010\nring 1 0.5",
    """
           0                   0           1     0.0345           1  0.000e+00
           1      -1.82789708977           7     0.2414           7  0.000e+00
           2      -2.45743557875          16     0.5517          16  0.000e+00
           3      -2.72603122338          20     0.6897          20  0.000e+00
           4      -2.86660377005          20     0.6897          20  0.000e+00
           5       -2.9525343168          20     0.6897          20  0.000e+00
           6      -3.34509337382          20     0.6897          20  0.000e+00
      # the tolerance was met
      # lowest estimate: -3.34509337382
      """,
  )
}

test "with --stir, --steps can stop a run sooner, and the tolerance isn't met" with scenarios {
  steps = each(0..=6)
  with_tool(() => {
    stdout = run_command("pair --stir -t 100 -n {steps} -e 100").stdout
    expect column(stdout, 0).last() == some("{steps}")
    expect stdout.contains(
      if steps < 6 { "# the steps ran out" } else { "# the tolerance was met" }
    )
  })
}
