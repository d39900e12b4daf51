# Notes

## Open questions about the spec
None.

## Rules that must always hold
1. Every stored arrangement has exactly as many particles as I started with.
2. No arrangement appears twice in a table.
3. All contributions to an arrangement, of either sign, are added up before anything is pruned.
4. Nothing that a step discards is larger in magnitude than something that it keeps.
5. The two tables never take more memory than I allowed.
6. An estimate is never below the true lowest energy, apart from rounding.
7. A row's variance is that of the very state whose energy is beside it, and is never negative.
8. The extrapolation is never above the lowest estimate, and never counts as an estimate. That's the
   unrounded value.
9. A model with one start line prints the same whatever its weight, and a weight doesn't slow it down.
10. Neither the order of the start lines nor the number of cores changes a run's output.
11. The extrapolation is never more than twice the root of the last rung's variance below that rung's
    energy, unless it's the lowest estimate itself.
12. Going by what hops can reach never prunes a model that tables for all its arrangements would keep
    whole. If hops can reach all of them, it changes no row.
13. A size that a refusal names is always enough, and one byte less isn't.

They hold on every rung of a ladder, within one `--memory`.

## Other rules

### Decided by the owner
- **Kinds of particle.** A model has to say whether it means spinless fermions or hard-core bosons.
- **A table that fills in the middle of a step.** Pruning it then would break rule 3. So the step
  throws the unfinished sums away, keeps fewer arrangements, and sums again.
- **Discarded weight** is the discarded share of the sum of squared weights.
- **Summing a bucket at a time.** The second table needn't all be in memory at once. Each bucket is
  summed in full, and the sums that pruning won't need are dropped once they've been counted. Any
  that it does need are summed again first.
- **`--memory`** covers what the tables and their remembered routes hold, and not the whole process.
  Scratch space and the heap's overhead are extra. The lists' headers and rounding count as overhead,
  and they alone can take the tables a few K past a limit of less than about 12K.
- **`--tolerance`** judges one step's change, and not the error.
- **A start's symmetry** is kept by default, so a run settles on the lowest level that overlaps its
  start. `-s` or `--stir`, which takes no value, breaks it, but needn't find the ground state.
- **The extrapolation is rounded to the nearest,** so it can look just above the lowest estimate.
- **A new rung** goes on from as many as were found to fit, and doesn't try its full number again.
- **For fermions,** a hop's sign flips once for each particle on a site numbered between its two ends.
- **A start that doesn't fit** is refused, and never pruned. That includes one with more arrangements than
  a ladder's first rung, even if the tables have room for it.
- **An arrangement whose start lines cancel** isn't counted in step 0. In a later step, a sum that cancels
  does count as reached.

### Start lines
- A model has one or more, all before its bonds. Each may end with `weight` and a number, which is
  written as a strength is but can't be 0. It's 1 if it's left out.
- The run begins from their sum, each arrangement times its weight. Step 0 reports on all of that state,
  and discards nothing. The tables are sized as they would be for one line.
- Only the weights' ratios matter. Each is read to a float's precision, which holds any 15 digits. Lines
  with the same arrangement then add up exactly, as decimals, so 0.1, 0.2 and -0.3 cancel. An arrangement
  whose lines cancel is left out.
- These are mistakes in the model, which exit with 1, print nothing on standard output, and name a line:
  - A start line with a bad weight, after a bond, or with other numbers of digits or of particles than
    the first. The message names that line.
  - Lines that all cancel. The message names the last start line.
  - A sum with more arrangements than `--keep`, the first rung or `--memory` lets a step keep, or whose
    own sums would overflow the second table. The message names the last start line.

### With `--stir`
- In each of steps 1 to 5, once pruning has chosen what's kept, each kept weight is multiplied once by
  its arrangement's factor. That's so for every model, kept whole or pruned.
- The factor is 1 + R/100, where R is the exact remainder of 37 A on division by 101, and A is the
  arrangement as a whole number in which site i is worth 2 to the power i.
- What's kept, ties included, and the discarded weight go by the step's sums before they're
  multiplied, also when the step has to keep fewer to fit.
- A row's energy is the stirred state's, under the model as it's written. The next step goes on from
  that state, and takes its shift from that energy.
- `--tolerance` can't stop a run before step 6, whose energy is compared with step 5's. If `--steps`
  stops it sooner, the tolerance wasn't met.
- A run prints the same each time, on any number of cores.

### With `--variance`
- The last column is `<H²> - <H>²` in the row's state, after any stirring, with the width and form of
  `discarded`. Every arrangement one hop away counts, kept or not. No other number changes.
- It keeps its digits when it's small, down to 1e-16 for strengths near 1.

### With `--ladder`
- It takes 2 to 16 whole numbers with commas between, each at least 1 and larger than the one before,
  and turns on `--variance`. Any other list, or a ladder with `--keep` or `--steps 0`, is a bad option.
- Each number is a rung, whose steps work as under `--keep` with that number. The tables are sized
  once, as for `--keep` with the last.
- Each rung goes on from the state that the one before ended with, and step numbers run on. `--every`
  and `--stir` go by those numbers, so the tolerance can't end a stirred run's rung before step 6.
- `--steps` and `--tolerance` end a rung. Step 0 isn't counted, and a rung's first step is compared
  with the step before it.
- A rung's last row is always printed, then any line about the tolerance or a falling energy, then
  `# end of rung N`.
- The extrapolation uses each rung's last energy and variance, unrounded. With E and V for the last
  rung's, each earlier rung has x, its variance minus V, and y, its energy minus E. The slope is the
  sum of x·y over the sum of x². The result is E minus the slope times V, or the lowest estimate if
  that's lower.
- It's printed to 6 digits, just above the last line. It's `none` unless V is below 0.9 times the first
  rung's variance, the slope is above 0, and the slope times V is at most twice the square root of V.
  Either way the run exits with 0.
- A run prints the same on any number of cores.

### Warnings
- Without `--tolerance`, `# the energy was still falling` follows the last row of a run or a rung, if that
  step lowered the energy by more than a millionth of the new energy's magnitude. That goes by the
  unrounded energies, stirred or not. Step 0 never counts as a fall.
- If the start has more than one arrangement once it's added up, and any step's `discarded` is above 0,
  `# pruning began at step N, and may have broken the start's symmetry` is printed once. N is the first
  such step, printed or not. It goes just above the extrapolation, or else just above the last line.

### The rest
- Of two weights with the same magnitude, the one with the higher bit pattern is kept.
- A weight that cancels to exactly zero counts as reached, and is never kept.
- How much each table may hold is fixed at the start, at 16 bytes of the limit for each slot. A small
  model or a small `--keep` gets fewer slots. Occupancy is 1 when three quarters of the second table's
  slots are taken.
- A model's size is how many arrangements hops can reach from its start. For a mix, each that can be
  reached from any of its arrangements counts once. Lines that cancel, and bonds whose hopping adds up
  to 0, reach nothing. `occupancy` and what fits go by that size.
- `--keep` is a ceiling: a step keeps fewer if their sums wouldn't fit.
- Remembered routes get the room that's spare in the memory limit. K, M and G are powers of 1,024.
- A limit too small for one arrangement and a neighbor for each hopping bond is refused with 2. One that
  has room for those, but not for the start, is refused with 1. Both name the least higher limit in which
  the same command runs. If there's none, the exit is with 1, and names the last start line and no size.
- A limit a little above one that's enough can still be refused, and then names a higher size. That's
  because the second table is divided again just past each power of two from 512K, and not quite evenly.
- A start needs at least one particle, since the empty pattern marks a free slot.
- A strength as it's written is 0, or from 1e-100 to 1e100 in magnitude.
- A ring or a torus doesn't wrap a side of one or two sites, so it never doubles a bond.
- The last line has the lowest energy of any step on any rung, which needn't be the last step's.
