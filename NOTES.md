# Notes

## Open questions about the spec
None.

## Rules that must always hold
1. Every stored arrangement has exactly as many particles as the start.
2. No arrangement appears twice in a table.
3. All contributions to an arrangement, of either sign, are added up before anything is pruned.
4. Nothing that a step discards is larger in magnitude than something that it keeps.
5. The two tables never take more memory than `--memory` allows.
6. An estimate is never below the true lowest energy, apart from rounding.
7. A row's variance is that of the very state whose energy is beside it, and is never negative.
8. The extrapolation never counts as an estimate. Before it's rounded, it's never above the lowest
   estimate. Unless it is that estimate, it's never more than twice the root of the last rung's variance
   below that rung's energy.
9. A run's output doesn't depend on the number of cores, the order of the start lines, or the weight of
   a lone start line.
10. Going by what hops can reach never prunes a model that tables for all its arrangements would keep
    whole.
11. A size that a refusal names is always enough, and one byte less isn't.

They hold on every rung of a ladder, within one `--memory`.

## Other rules
These are the ones that neither SPEC.md nor README.md gives.

### Decided by the owner
- A model has to say whether it means spinless fermions or hard-core bosons.
- If the second table fills in the middle of a step, pruning it would break rule 3. So the step throws
  the unfinished sums away, keeps fewer arrangements, and sums again.
- The second table needn't all be in memory at once, so long as each sum is completed.
- The lists' headers and rounding count as overhead, which `--memory` doesn't cover. They alone can take
  the tables a few K past a limit of less than about 12K.
- The extrapolation is rounded to the nearest, so it can look just above the lowest estimate.
- A new rung goes on from as many as were found to fit, and doesn't try its full number again.
- An arrangement whose start lines cancel is left out, and isn't counted in step 0. In a later step, a
  sum that cancels to exactly zero counts as reached, but is never kept.

### Models
- A start needs at least one particle, since the empty pattern marks a free slot.
- A strength as it's written is 0, or from 1e-100 to 1e100 in magnitude.
- A weight is written as a strength is, and read to a float's precision, which holds any 15 digits. Lines
  with the same arrangement then add up exactly, as decimals, so 0.1, 0.2 and -0.3 cancel.
- A mistake in a start line prints nothing on standard output, and its message names that line. If the
  lines all cancel, or their sum doesn't fit, it names the last of them.
- A ring or a torus doesn't wrap a side of one or two sites, so it never doubles a bond.

### Tables and memory
- K, M and G are powers of 1,024.
- How much each table may hold is fixed at the start, at 16 bytes of the limit for each slot. A small
  model or a small `--keep` gets fewer slots, and a ladder gets those of `--keep` with its last rung.
  Remembered routes get the room that's spare.
- The tables, `occupancy` and what fits go by the model's size, and not by how many start lines it has.
  For a mix, each arrangement that hops can reach from any part of it counts once. Lines that cancel,
  and bonds whose hopping adds up to 0, reach nothing.
- Occupancy is 1 when three quarters of the second table's slots are taken, leaving out any that spare
  memory added to a split model's.
- A step keeps fewer than `--keep` if their sums wouldn't fit.
- Of two weights with the same magnitude, the one with the higher bit pattern is kept.
- A limit too small for one arrangement and a neighbor for each hopping bond is refused with 2. One that
  has room for those, but not for the start, is refused with 1. Both name the least higher limit in which
  the same command runs. If there's none, the exit is with 1, and no size is named.
- A limit a little above one that's enough can still be refused, and then names a higher size. That's
  because the second table is divided again just past each power of two from 512K, and not quite evenly.

### Stirring and the variance
- A stirred step that has to keep fewer to fit still chooses by its sums before they're multiplied. The
  next step goes on from the stirred state, and takes its shift from that state's energy.
- With `--stir`, the first change that `--tolerance` judges is from step 5 to step 6. A run or a rung
  that `--steps` stops sooner hasn't met the tolerance.
- The variance counts every arrangement one hop away, kept or not.

### Ladders and the last lines
- A ladder's numbers are whole, and at least 1.
- Step 0 doesn't count toward `--steps`, and a rung's first step is compared with the step before it.
- A rung's last row is always printed, then any line about the tolerance or a falling energy, then
  `# end of rung N`.
- The extrapolation uses each rung's last energy and variance, unrounded. Each earlier rung has x, its
  variance minus the last rung's, and y, its energy minus the last rung's. The slope is the sum of x·y
  over the sum of x². A run whose extrapolation is `none` still exits with 0.
- Whether the energy was still falling goes by the unrounded energies, stirred or not. Step 0 never
  counts as a fall.
- The line about pruning is for a start that has more than one arrangement once it's added up. It's
  printed once, and names the first step whose `discarded` is above 0, whether or not that row is
  printed. It goes just above the extrapolation, or else just above the last line.
- The last line has the lowest energy of any step on any rung, which needn't be the last step's.
