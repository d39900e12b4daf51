#!/bin/sh
# Runs the four large examples, and checks every digit of their 41 rows. Rounding decides between
# equal weights, so a sum that changes its order shows up here.
set -e
examples=$(dirname "$0")/../examples

expect_rows() {
  "$PROGRAM" "$examples/$1.txt" --memory 256M --steps 40 > out
  [ "$(cksum < out)" = "$2" ] || { echo "$1 printed other rows:"; cat out; exit 1; }
}

expect_rows torus '617780405 3131'
expect_rows fermion_torus '2109686554 3131'
expect_rows hubbard '4014986857 3131'
expect_rows long_ring '1428725584 3131'

# This is README.md's first run.
"$PROGRAM" "$examples/ring.txt" --tolerance 1e-9 --every 40 > out
grep -q '^# lowest estimate: -4.03089270331$' out || { tail -3 out; exit 1; }

# This is README.md's ladder. The true energy is -6.44.
"$PROGRAM" "$examples/torus.txt" --ladder 16000,32000,64000 --steps 60 > out
grep -q '^# extrapolated: -6.33336 (not a bound)$' out || { tail -3 out; exit 1; }
