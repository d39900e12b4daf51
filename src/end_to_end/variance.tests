// Runs with --variance.
import server/scenarios
import ./harness { expect_measured_rows }
import ./models { ring, uneven }

test "--variance adds a last column" with scenarios {
  expect_measured_rows("-v -n 3", ring, """
         0                   0           1     0.0027           1  0.000e+00  1.000e+01
         1       -1.7093557522          11     0.0292          11  0.000e+00  5.086e+00
         2       -2.5512652959          46     0.1220          46  0.000e+00  2.870e+00
         3       -3.0144485904         106     0.2812         106  0.000e+00  1.680e+00
    # the energy was still falling
    # lowest estimate: -3.0144485904
    """)
}

test "the variance is the stirred state's, and counts what isn't kept" with scenarios {
  expect_measured_rows("--variance --stir -n 6 -k 5", uneven, """
         0                   0           1     0.0135           1  0.000e+00  8.011e+00
         1      -1.17080027448           9     0.1216           5  4.391e-02  4.715e+00
         2      -1.33552636001          25     0.3378           5  4.895e-02  4.911e+00
         3      -1.20515340656          25     0.3378           5  6.122e-02  6.044e+00
         4      -1.08428669532          25     0.3378           5  6.885e-02  6.807e+00
         5      -1.00510666771          25     0.3378           5  7.278e-02  7.239e+00
         6      -1.28089024471          25     0.3378           5  7.481e-02  5.537e+00
    # the energy was still falling
    # lowest estimate: -1.33552636001
    """)
}

test "the variance keeps its digits down to 1e-16" with scenarios {
  expect_measured_rows(
    "-v -n 21 -e 7",
    "particles bosons\nstart 1100\nbond 0 1 1 0.5\nbond 1 2 0.7 0\nbond 2 3 1.2 0.3\nbond 0 3 0.4 0",
    """
           0                 0.5           1     0.1250           1  0.000e+00  6.500e-01
           7      -2.42482615933           6     0.7500           6  0.000e+00  9.101e-05
          14      -2.42486809891           6     0.7500           6  0.000e+00  2.456e-10
          21      -2.42486809902           6     0.7500           6  0.000e+00  7.058e-16
      # lowest estimate: -2.42486809902
      """,
  )
}

test "the variance is of the higher bit pattern, where pruning had a tie" with scenarios {
  expect_measured_rows(
    "-v -n 1 -k 2",
    "particles bosons\nstart 00100\nchain 1 0\nbond 3 4 0.5 0",
    """
           0                   0           1     0.1667           1  0.000e+00  2.000e+00
           1     -0.951351351351           3     0.5000           2  2.570e-01  1.527e+00
      # the energy was still falling
      # lowest estimate: -0.951351351351
      """,
  )
}
