# Notes

## Open questions about the spec
- **Which particles?** The spec speaks of bit patterns and signed weights, which fits both spinless
  fermions and hard-core bosons. Their energies differ, so a model has to say which it means.
- **What if the second table fills up in the middle of a step?** Pruning it then would break rule 3.
  So the program throws the unfinished sums away, keeps fewer arrangements, and sums again.
- **What is "discarded weight"?** Signed weights could cancel, so it's taken to be the discarded
  share of the sum of squared weights.
- **Lowest among which states?** Those that overlap the starting arrangement. If a symmetry makes
  the start orthogonal to the ground state, the estimate settles on a higher level.

## Rules that must always hold
1. Every stored arrangement has exactly as many particles as I started with.
2. No arrangement appears twice in a table.
3. All contributions to an arrangement, of either sign, are added up before anything is pruned.
4. Nothing that a step discards is larger in magnitude than something that it keeps.
5. The two tables never take more memory than I allowed.
6. An estimate is never below the true lowest energy, apart from rounding.
