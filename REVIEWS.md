# Reviews

## 2027-01-08, at c3495bf (a second look: long runs, large limits and ladders)

I found one bug, in speed, and no wrong energy, panic or hang. The bug in the review below is still there.

### Bug: a generous `--memory` turns half a second's work into minutes
- **Input:** a Hubbard ring of 32 sites with 31 up spins and one down, whose hops reach just 1,024
  arrangements. Run it with `--memory 16G --steps 2000`.

      { echo particles fermions
        echo start 11111111111111111111111111111110 10000000000000000000000000000000
        for i in $(seq 0 31); do j=$(((i + 1) % 32))
          echo "bond $i $j 1 0"; echo "bond $((i + 32)) $((j + 32)) 1 0"; echo "bond $i $((i + 32)) 0 4"
        done; } > model

- **Right answer:** -1.64924635828 in about 0.5 s, as with the default 64M. `--memory` is only "the most
  that the two tables may take", and README.md sends users to higher limits. Every arrangement is kept
  either way, so there's no more to do.
- **What it did:** it printed that energy after 110 s on four cores, and used only 50 MB. The time goes with
  the limit: 500 steps take 0.03 s in 1M, 1.8 s in 1G, 31 s in 16G and 142 s in 64G. Adding `--keep 2000`
  avoids it, but nothing tells a user so.
- **Also seen** with 8 fermions on a 4 by 4 torus beside 8 fixed ones (a Falicov-Kimball model, which
  reaches 12,870 arrangements). Its 500 steps take 0.2 s in 64M, and 31 s in 16G.

### For the owner to decide
README.md names both gaps, but not how large they can be. Each run exits with 0.
1. **An extrapolation can be an energy that no state could have.** Bosons from `100000110010` with
   `torus 4 1 1` and `--ladder 10,20,40` give -34.0106. The true energy is -10.48, and four particles with
   four bonds each can't go below -16. Of 543 extrapolations from three doubling rungs, the first of 10 to 200,
   on 12 to 16 sites, 206 were further from the truth than the lowest estimate was. Should a line that
   has to reach so far give `none`?
2. **Strong repulsion leaves the default run far short.** Fermions from `1000100010001000` with
   `ring 1 1000` end on -3.29, and the true energy is -6.565. With `ring 1 1e6` they end on -0.0036.
   Nothing is discarded, and without `--tolerance` no line says that the energy was still falling.

### What I tried
- 1,200 random models of up to 3,000 arrangements, on chains, rings, stars and dense graphs, run to the end
  at 44 bytes each and compared with a separate Lanczos solver. None discarded anything, rose in a step, or
  went below the true energy. Nine ended above it: one ran out of steps, and eight met a tolerance of
  1e-13 on a higher level, as in point 3 of the review below.
- About 730 models of 16 to 64 sites in 1M to 40M, for up to 1,200 steps, with `--variance` and at times
  `--stir`, `--keep` or `--ladder`. They had dimers, fixed particles, long-range bonds, or hops spread over
  30 powers of ten. None panicked, and each extrapolation agreed with NOTES.md's formula.
- Free fermions on rings of 28 and 30 (40 and 155 million arrangements), which matched their formulas, and
  examples/torus.txt in 12G, which I stopped after step 18.
- That 44 bytes each is enough for the tables of every ring with up to 500 million arrangements.
- Odd and extreme values for each option, strengths such as `nan`, `0x10` and `1,5`, UTF-16 and bare CRs,
  and a model given twice, cut short, through a link or through a slow pipe. Also a slow reader, closed
  input and output, and a run killed midway, which keeps its rows.

## 2027-01-08, at 269e91e (mixed starts)

I found one small bug, in a message, and no wrong energy, panic or hang.

### Bug: for a mix, the memory that a refusal asks for isn't enough
- **Input:** `lattice-stepper examples/ring_gap.txt --memory 64`
- **Right answer:** 656 bytes, the least in which this model runs. NOTES.md says that such a limit is
  refused "with the least that would do", as it is for examples/ring.txt.
- **What it did:** it exited with 2 and "this model needs a --memory of at least 304 bytes". With
  `--memory 304`, or 655, it exits with 1 and "line 4: the start doesn't fit", which names no size.

### For the owner to decide
README.md warns of each of these, but the run itself doesn't, and exits with 0.
1. **A gap can come out wrong with the default options.** Fermions from `1111100000` minus `0111110000`
   with `ring 1 2` end on `# lowest estimate: -3.18507729805`. That's near enough to the level,
   -3.18441, to be believed, but rounding has begun to pull it down. With `--steps 700` it's -4.03089.
2. **Pruning one arrangement can erase a gap.** examples/ring_gap.txt with `--keep 251` of its 252 ends
   at -4.03089, the lowest level. With `--keep 200 -t 1e-9` it ends at -4.0219, and says that the
   tolerance was met. Should a mixed run print a `#` line when it first discards anything?
3. **A met tolerance can be far from the answer.** examples/ring.txt with `--keep 1 -t 1e-9` meets it
   at step 1, with an energy of 0. Fermions from `100100` with `grid 3 1 1` meet it at -2.508, and not -3.206.
4. **`--memory` doesn't cap the process.** README.md's five fermions took 59 MB with `-m 32M`, and a
   million start lines took 189 MB with 64M. A batch job that's sized by the limit could be killed.

### What I tried
- About 11,000 random models of 2 to 64 sites, with up to 20,000 start lines, strengths near 1e-90, 1
  and 1e90, limits from 512 bytes to 45M, `--keep`, `--ladder` and `--stir`. About 7,000 matched a separate
  stepper in energy, reached, discarded and variance, given the program's `kept`. The rest were refused,
  weren't compared, or came to a tie or a weight that only rounding decides. A third of those that ran
  were run again with their lines shuffled, on fewer cores, and printed the same.
- About 600 symmetric mixes and lone starts, for 30 to 300 steps in up to 128M, looking for a panic.
- 1,500 one-line models with a weight, which printed just what the program did before the ticket.
- 324 rings at 44 bytes for each arrangement, none of which discarded anything.
- A million start lines, a product of 16 singlets, all 2,016 bonds, and limits up to 8,000,000T.
- Weights at and past their limits and oddly written, lines that cancel, CR LF, a byte-order mark, a
  full output device, a folder as the model, and the program's own output as a model.
