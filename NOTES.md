# Notes

## Open questions about the spec
None. The owner has decided all seven, as "Other rules" records.

## Rules that must always hold
1. Every stored arrangement has exactly as many particles as I started with.
2. No arrangement appears twice in a table.
3. All contributions to an arrangement, of either sign, are added up before anything is pruned.
4. Nothing that a step discards is larger in magnitude than something that it keeps.
5. The two tables never take more memory than I allowed.
6. An estimate is never below the true lowest energy, apart from rounding.

## Other rules

### Decided by the owner
- **Kinds of particle.** A model has to say whether it means spinless fermions or hard-core bosons.
- **A table that fills in the middle of a step.** Pruning it then would break rule 3. So the step
  throws the unfinished sums away, keeps fewer arrangements, and sums again.
- **Discarded weight** is the discarded share of the sum of squared weights.
- **Summing a bucket at a time.** The second table needn't all be in memory at once. Each bucket is
  summed in full, and the sums that pruning won't need are dropped once they've been counted. Any
  that it does need are summed again first.
- **`--memory`** covers what the tables and their remembered routes hold, and not the whole process.
  Scratch space and the heap's overhead are extra. The lists' headers and rounding count as overhead,
  and they alone can take the tables a few K past a limit of less than about 12K.
- **`--tolerance`** judges one step's change, and not the error.
- **A start's symmetry** is kept by default, so a run settles on the lowest level that overlaps its
  start. `-s` or `--stir`, which takes no value, breaks it, but needn't find the ground state.

### With `--stir`
- In each of steps 1 to 5, once pruning has chosen what's kept, each kept weight is multiplied once by
  its arrangement's factor. That's so for every model, kept whole or pruned.
- The factor is 1 + R/100, where R is the exact remainder of 37 A on division by 101, and A is the
  arrangement as a whole number in which site i is worth 2 to the power i.
- What's kept, ties included, and the discarded weight go by the step's sums before they're
  multiplied, also when the step has to keep fewer to fit.
- A row's energy is the stirred state's, under the model as it's written. The next step goes on from
  that state, and takes its shift from that energy.
- `--tolerance` can't stop a run before step 6, whose energy is compared with step 5's. If `--steps`
  stops it sooner, the tolerance wasn't met.
- A run prints the same each time, on any number of cores.

### The rest
- Of two weights with the same magnitude, the one with the higher bit pattern is kept.
- A weight that cancels to exactly zero counts as reached, and is never kept.
- How much each table may hold is fixed at the start, at 16 bytes of the limit for each slot. A small
  model or a small `--keep` gets fewer slots. Occupancy is 1 when three quarters of the second table's
  slots are taken.
- `--keep` is a ceiling: a step keeps fewer if their sums wouldn't fit.
- Remembered routes get the room that's spare in the memory limit. K, M and G are powers of 1,024.
- A limit too small for one arrangement and a neighbor for each hopping bond is refused, with the
  least that would do.
- A start needs at least one particle, since the empty pattern marks a free slot.
- A strength as it's written is 0, or from 1e-100 to 1e100 in magnitude.
- A ring or a torus doesn't wrap a side of one or two sites, so it never doubles a bond.
- The last line has the lowest energy of any step, which needn't be the last step's.
