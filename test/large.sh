#!/bin/sh
# Runs the built program, $PROGRAM, on large models whose energies are known exactly.
set -e
. "$(dirname "$0")/checks.sh"

# Nine free fermions on a ring of 20 have 167,960 arrangements, which all fit.
printf 'particles fermions\nstart 1010101010 0101010100\nring 1 0\n' > ring
ring_energy='-2 * sin(9 * pi / 20) / sin(pi / 20)'
"$PROGRAM" ring --tolerance 1e-11 > out
grep -q ' 167960  0.000e+00' out
expect_estimate out "$ring_energy"

# Stirring doesn't keep a run from the true energy.
"$PROGRAM" ring --stir --tolerance 1e-11 --steps 2000 > stirred_ring
expect_estimate stirred_ring "$ring_energy"
expect_same_on_one_core stirred_ring ring --stir --tolerance 1e-11 --steps 2000

# The largest model has all 2,016 bonds on 64 sites. One fermion has -63, and each of the others 1.
# Every arrangement two hops from the start gets contributions that have to cancel.
awk 'BEGIN {
  printf "particles fermions\nstart "
  for (i = 0; i < 32; i++) printf "10"
  for (i = 0; i < 64; i++) for (j = 0; j < i; j++) printf "\nbond %d %d 1 0", i, j
}' > complete
"$PROGRAM" complete --memory 16M --steps 80 > out
expect_estimate out -32
expect_same_on_one_core out complete --memory 16M --steps 80

# Its stirred steps overflow, and have to keep fewer.
"$PROGRAM" complete --stir --memory 16M --steps 8 > stirred_complete
awk '!/^#/ && $2 < -32 - 1e-8 { exit 1 }' stirred_complete
expect_same_on_one_core stirred_complete complete --stir --memory 16M --steps 8

# It climbs the longest ladder, whose top rungs don't fit.
rungs=1,2,3,4,6,8,12,16,24,32,64,128,256,1024,4096,1000000
"$PROGRAM" complete --stir --memory 16M --steps 2 --ladder $rungs > climbed_complete
awk '!/^#/ && ($2 < -32 - 1e-8 || $7 < 0) { exit 1 }' climbed_complete
grep -q '^# end of rung 16$' climbed_complete
expect_same_on_one_core climbed_complete complete --stir --memory 16M --steps 2 --ladder $rungs

# The ring's variance falls with its error, and measuring it changes no other number.
"$PROGRAM" ring --stir --tolerance 1e-11 --steps 2000 --variance > measured_ring
cut -c 1-72 measured_ring | cmp - stirred_ring
awk '!/^#/ { last = $7 } END { exit !(0 < last && last < 1e-8) }' measured_ring
expect_same_on_one_core measured_ring ring --stir --tolerance 1e-11 --steps 2000 --variance
