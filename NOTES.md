# Notes

## Open questions about the spec
- **Which particles?** The spec speaks of bit patterns and signed weights, which fits both spinless
  fermions and hard-core bosons. Their energies differ, so a model has to say which it means.
- **What if the second table fills up in the middle of a step?** Pruning it then would break rule 3.
  So the program throws the unfinished sums away, keeps fewer arrangements, and sums again.
- **What is "discarded weight"?** Signed weights could cancel, so it's taken to be the discarded
  share of the sum of squared weights.
- **Must all of the second table be in memory at once?** It's taken not to. Each bucket is hashed and
  summed in full, and the sums that pruning won't need are dropped once they've been counted. Any
  that it does need are summed again first, so rules 3 and 4 hold.
- **Does the memory limit cover the whole process?** It's taken to cover what the two tables hold.
  README.md has measured peaks, whose excess is scratch space and freed pages. Giving the members and
  routes half of the limit, in place of four fifths, would bring its five fermions in 128M from 173 MB
  to 112 MB, but can double a large run's time, and still isn't a cap. The lists' headers and
  rounding count as the heap's overhead, and they alone can take the tables a few K past a limit of
  less than about 12K. Charging for them would mean refusing the smallest limits.
- **Lowest among which states?** Those that overlap the starting arrangement. If a symmetry makes
  the start orthogonal to the ground state, the estimate settles on a higher level, with no warning.
  That's common on small lattices: for two bosons with `torus 3 -0.5 1` on nine sites, half of all
  starts give -1.5 and not -2. The alternative is to vary the first steps' weights a little, which
  would break the symmetry but change every run's numbers.
- **When has a run settled?** `--tolerance` looks at one step's change, and not at the error. Bosons
  with `start 10100000`, `ring 1 10000` and `-t 1e-3` stop after one step at -0.0008, and their true
  energy is -3.46. The alternative is to test the size of (H - energy) times the state, which pruning
  would keep from ever getting small.

## Rules that must always hold
1. Every stored arrangement has exactly as many particles as I started with.
2. No arrangement appears twice in a table.
3. All contributions to an arrangement, of either sign, are added up before anything is pruned.
4. Nothing that a step discards is larger in magnitude than something that it keeps.
5. The two tables never take more memory than I allowed.
6. An estimate is never below the true lowest energy, apart from rounding.

## Other rules
- Of two weights with the same magnitude, the one with the higher bit pattern is kept.
- A weight that cancels to exactly zero counts as reached, and is never kept.
- How much each table may hold is fixed at the start, at 16 bytes of the limit for each slot. A small
  model or a small `--keep` gets fewer slots. Occupancy is 1 when three quarters of the second table's
  slots are taken.
- `--keep` is a ceiling: a step keeps fewer if their sums wouldn't fit.
- The memory limit covers what the tables store and their remembered routes, which get the room that's
  spare. It doesn't cover scratch space or the heap's overhead. K, M and G are powers of 1,024.
- A limit too small for one arrangement and a neighbor for each hopping bond is refused, with the
  least that would do.
- A start needs at least one particle, since the empty pattern marks a free slot.
- A strength as it's written is 0, or from 1e-100 to 1e100 in magnitude.
- A ring or a torus doesn't wrap a side of one or two sites, so it never doubles a bond.
- The last line has the lowest energy of any step, which needn't be the last step's.
