# Reviews

## 2027-01-08, at 269e91e (mixed starts)

I found one small bug, in a message, and no wrong energy, panic or hang.

### Bug: for a mix, the memory that a refusal asks for isn't enough
- **Input:** `lattice-stepper examples/ring_gap.txt --memory 64`
- **Right answer:** 656 bytes, the least in which this model runs. NOTES.md says that such a limit is
  refused "with the least that would do", as it is for examples/ring.txt.
- **What it did:** it exited with 2 and "this model needs a --memory of at least 304 bytes". With
  `--memory 304`, or 655, it exits with 1 and "line 4: the start doesn't fit", which names no size.

### For the owner to decide
README.md warns of each of these, but the run itself doesn't, and exits with 0.
1. **A gap can come out wrong with the default options.** Fermions from `1111100000` minus `0111110000`
   with `ring 1 2` end on `# lowest estimate: -3.18507729805`. That's near enough to the level,
   -3.18441, to be believed, but rounding has begun to pull it down. With `--steps 700` it's -4.03089.
2. **Pruning one arrangement can erase a gap.** examples/ring_gap.txt with `--keep 251` of its 252 ends
   at -4.03089, the lowest level. With `--keep 200 -t 1e-9` it ends at -4.0219, and says that the
   tolerance was met. Should a mixed run print a `#` line when it first discards anything?
3. **A met tolerance can be far from the answer.** examples/ring.txt with `--keep 1 -t 1e-9` meets it
   at step 1, with an energy of 0. Fermions from `100100` with `grid 3 1 1` meet it at -2.508, and not -3.206.
4. **`--memory` doesn't cap the process.** README.md's five fermions took 59 MB with `-m 32M`, and a
   million start lines took 189 MB with 64M. A batch job that's sized by the limit could be killed.

### What I tried
- About 11,000 random models of 2 to 64 sites, with up to 20,000 start lines, strengths near 1e-90, 1
  and 1e90, limits from 512 bytes to 45M, `--keep`, `--ladder` and `--stir`. About 7,000 matched a separate
  stepper in energy, reached, discarded and variance, given the program's `kept`. The rest were refused,
  weren't compared, or came to a tie or a weight that only rounding decides. A third of those that ran
  were run again with their lines shuffled, on fewer cores, and printed the same.
- About 600 symmetric mixes and lone starts, for 30 to 300 steps in up to 128M, looking for a panic.
- 1,500 one-line models with a weight, which printed just what the program did before the ticket.
- 324 rings at 44 bytes for each arrangement, none of which discarded anything.
- A million start lines, a product of 16 singlets, all 2,016 bonds, and limits up to 8,000,000T.
- Weights at and past their limits and oddly written, lines that cancel, CR LF, a byte-order mark, a
  full output device, a folder as the model, and the program's own output as a model.
