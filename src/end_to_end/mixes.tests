// Runs from weighted start lines.
import server/scenarios
import ./harness { expect_measured_rows, expect_rows }
import ./models { gap }

test "step 0 reports on the weighted sum of the start lines" with scenarios {
  expect_measured_rows(
    "-v -n 2",
    "particles bosons\nstart 10 weight 3\nstart 01 weight 4\nchain 1 0",
    """
           0               -0.96           2     1.0000           2  0.000e+00  7.840e-02
           1     -0.974915468478           2     1.0000           2  0.000e+00  4.954e-02
           2      -0.98388454221           2     1.0000           2  0.000e+00  3.197e-02
      # the energy was still falling
      # lowest estimate: -0.98388454221
      """,
  )
}

test "a lone start's weight changes nothing" with scenarios {
  expect_rows(
    "-n 3",
    "particles bosons\nstart 10100 weight -1e100\nring 1 0.5",
    """
           0                   0           1     0.0714           1  0.000e+00
           1      -1.85667551386           5     0.3571           5  0.000e+00
           2      -2.59335075823          10     0.7143          10  0.000e+00
           3      -2.96283569077          10     0.7143          10  0.000e+00
      # the energy was still falling
      # lowest estimate: -2.96283569077
      """,
  )
}

test "a pattern minus its shifted copy settles on the next level" with scenarios {
  expect_rows("-t 1e-09 -e 1000", gap, """
         0                   0           2     0.0053           2  0.000e+00
        31      -3.18441469287         252     0.6684         252  0.000e+00
    # the tolerance was met
    # lowest estimate: -3.18441469287
    """)
}

test "a mixed start of fermions has the hops' signs" with scenarios {
  expect_measured_rows(
    "-v -n 2",
    "particles fermions\nstart 11 00 weight 2  # the larger part\nstart 01 10\nring 1 1\nbond 0 2 0.5 0",
    """
           0                 1.4           2     0.2500           2  0.000e+00  2.090e+00
           1     -0.761863799371           4     0.5000           4  0.000e+00  1.439e+00
           2      -1.42099857091           6     0.7500           6  0.000e+00  9.516e-02
      # the energy was still falling
      # lowest estimate: -1.42099857091
      """,
  )
}

test "a mixed start of bosons keeps its own signs" with scenarios {
  expect_measured_rows(
    "-v -n 3",
    "particles bosons\nstart 110000 weight 3\nstart 101000 weight 2\nstart 000101 weight -1\nchain -1 0.5",
    """
           0       1.17857142857           3     0.1429           3  0.000e+00  9.145e-01
           1      0.156413463701           8     0.3810           8  0.000e+00  1.727e+00
           2      -1.22298564571          12     0.5714          12  0.000e+00  1.665e+00
           3      -1.97562066968          15     0.7143          15  0.000e+00  3.446e-01
      # the energy was still falling
      # lowest estimate: -1.97562066968
      """,
  )
}

test "a mixed start can be stirred, and climb a ladder" with scenarios {
  expect_measured_rows(
    "-s --ladder 4,9 -n 4 -e 4",
    "particles fermions\nstart 110010 weight 0.7\nstart 011010 weight -0.4\ngrid 3 1 1.5",
    """
           0                   3           2     0.0690           2  0.000e+00  3.138e+00
           4      0.848580903522          12     0.4138           4  1.200e-01  3.332e+00
      # the energy was still falling
      # end of rung 1
           8      -1.30573038823          19     0.6552           9  5.200e-02  1.865e+00
      # the energy was still falling
      # end of rung 2
      # pruning began at step 1, and may have broken the start's symmetry
      # extrapolated: none
      # lowest estimate: -1.30573038823
      """,
  )
}
