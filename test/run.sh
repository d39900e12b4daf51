#!/bin/sh
# Tries the built program, $PROGRAM, on a published energy and on each exit code.
set -e

expect_exit() {
  expected=$1
  shift
  code=0
  "$@" 2> err || code=$?
  [ "$code" = "$expected" ] || { echo "$*: exit code $code, not $expected: $(cat err)" >&2; exit 1; }
}

# The Heisenberg antiferromagnet on a 4 by 4 torus has -11.2284832084, and H adds 1/4 for each bond.
printf 'particles bosons\nstart 1010 0101 1010 0101\ntorus 4 -0.5 1\n' > model
expect_exit 0 "$PROGRAM" model --tolerance 1e-12 > out
grep -q '^# lowest estimate: -3.2284832084' out || { tail -3 out; exit 1; }

echo nonsense > bad
expect_exit 1 "$PROGRAM" bad
expect_exit 2 "$PROGRAM" missing
if [ -w /dev/full ]; then expect_exit 3 "$PROGRAM" model > /dev/full; fi
