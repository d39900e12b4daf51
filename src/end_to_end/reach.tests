// Runs of models whose hops can't reach all their arrangements.
import server/scenarios
import ./harness { expect_rows }
import ./models { hubbard_ring }

test "a model whose hops reach few arrangements is small, whatever --memory allows" with scenarios {
  set_time_limit(120s)
  expect_rows(
    "--memory 16G -n 2000 -e 2000",
    hubbard_ring("{"1".repeat(31)}0", "1{"0".repeat(31)}"),
    """
           0                   4           1     0.0007           1  0.000e+00
        2000      -1.64924635828        1024     0.6671        1024  0.000e+00
      # the energy was still falling
      # lowest estimate: -1.64924635828
      """,
  )
}

// The first and last lines reach the same 18, and the second reaches 12 others.
test "each arrangement that a mix can reach is counted once" with scenarios {
  expect_rows(
    "-n 30 -e 30",
    """
      particles fermions
      start 1100 100 0
      start 1000 110 0 weight -0.5
      start 0110 010 0 weight 0.3
      bond 0 1 1 0
      bond 1 2 0.8 1
      bond 2 3 1.1 0
      bond 4 5 1 0.5
      bond 5 6 0.7 0
      bond 3 4 0 2
      bond 6 7 0 1
      """,
    """
           0      0.160447761194           3     0.0682           3  0.000e+00
          30      -3.10084530119          30     0.6818          30  0.000e+00
      # the energy was still falling
      # lowest estimate: -3.10084530119
      """,
  )
}

test "start lines that cancel, and bonds whose hopping does, reach nothing" with scenarios {
  expect_rows(
    "-n 3 -k 4",
    """
      particles fermions
      start 1000 110 weight 0.1
      start 1010 100 weight -2
      start 1000 110 weight 0.2
      start 1000 110 weight -0.3
      chain 1 1.5
      bond 3 4 -1 0
      bond 0 1 0.3 0
      bond 4 5 -0.4 0
      """,
    """
           0                   0           1     0.0385           1  0.000e+00
           1      -1.12973392453           5     0.1923           4  1.373e-02
           2      -1.30009799786           9     0.3462           4  2.089e-02
           3      -1.31145548922           9     0.3462           4  2.813e-02
      # the energy was still falling
      # lowest estimate: -1.31145548922
      """,
  )
}
