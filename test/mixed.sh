#!/bin/sh
# Runs the built program, $PROGRAM, from large mixed starts.
set -e
. "$(dirname "$0")/checks.sh"

# Nine free fermions on a ring of 18. A pattern minus its shifted copy lifts the highest one from
# momentum 4 to momentum 13.
printf 'particles fermions\nstart 101010101010101010\nstart 010101010101010101 weight -1\nring 1 0\n' > ring
"$PROGRAM" ring --tolerance 1e-11 > out
expect_estimate out '-2 / sin(pi / 18) + 4 * cos(4 * pi / 9)'

# These 60,000 lines have 20,000 arrangements of 64 sites, each with three weights. Their sums fill
# many shards, and many tie.
awk 'BEGIN {
  split("0.1 0.2 -0.7 1e20 0.4 -1e20", weights)
  for (n = 0; n < 20000; n++) {
    pattern = ""
    for (bit = 0; bit < 32; bit++) pattern = pattern (int(n / 2 ^ (bit % 15)) % 2 ? "10" : "01")
    for (k = 1; k <= 3; k++) print "start", pattern, "weight", weights[n % 2 * 3 + k]
  }
}' > lines
model() { echo 'particles fermions'; cat; echo 'torus 8 1 1'; }
model < lines > forward
sort -r lines | model > sorted

options='--stir --variance --steps 6'
"$PROGRAM" forward $options > out
awk '$1 == 0 { found = $3 == 20000 && $5 == 20000 && $6 == 0 } END { exit !found }' out
"$PROGRAM" sorted $options | cmp - out
expect_same_on_one_core out sorted $options

# In 8M they could all be kept, but their sums would overflow.
expect_refusal() {
  code=0
  "$PROGRAM" forward --memory "$1" > out 2> err || code=$?
  [ "$code" = 1 ]
  [ ! -s out ]
  grep -q "line 60001: the start doesn't fit" err
}
expect_refusal 8M

# The size that it names is enough, and one byte less isn't.
size=$(sed 's/.* \([0-9]*\) bytes$/\1/' err)
"$PROGRAM" forward --memory "$size" --steps 1 > out
expect_refusal $((size - 1))
grep -q " $size bytes" err
