# Sparse lattice state stepper

This command estimates the lowest energy of quantum particles on a lattice of up to 64 sites. It's for
a quick check on a model that has too many arrangements of its particles to list. It keeps only the most
important ones, within a memory limit that you choose, and its estimate is an upper bound on the true
energy. A model that's small enough to be kept whole can be solved to many digits.

## A first run

A model is a short text that says what the particles are, where they start, and how the sites are joined.
This one is examples/ring.txt:

    # Five fermions that repel each other, on a ring of ten sites.
    particles fermions
    start 1010101010
    ring 1 2

The `start` line has a digit for each site, and puts a particle on every other one. The `ring` line joins
each site to the next, with a hopping strength of 1, and an energy of 2 for two particles side by side.
Build the program, and run the model until its energy settles:

    stet build -o tmp/lattice-stepper
    tmp/lattice-stepper examples/ring.txt --tolerance 1e-9 --every 40

It prints every 40th step and the last, and then its answer:

    # step              energy     reached  occupancy        kept  discarded
         0                   0           1     0.0027           1  0.000e+00
        40      -4.02685894641         252     0.6684         252  0.000e+00
        80      -4.03088323119         252     0.6684         252  0.000e+00
       120      -4.03089268682         252     0.6684         252  0.000e+00
       129      -4.03089270331         252     0.6684         252  0.000e+00
    # the tolerance was met
    # lowest estimate: -4.03089270331

The program holds a *state*, which gives a signed weight to each *arrangement* of the particles. Each
step multiplies the state by `shift - H`, where the shift is a number that makes the lowest level grow
fastest. The step adds up the new weights in a second table, and then *prunes* them, by keeping only the
largest in the first table. This ring has just 252 arrangements, so all of them were kept, and the run
found its true lowest energy of -4.0308927.

A half-filled 6 by 6 torus has nine billion, so most have to be discarded:

    tmp/lattice-stepper examples/torus.txt --memory 64M --steps 60 --every 20

This prints

    # step              energy     reached  occupancy        kept  discarded
         0                   0           1     0.0000           1  0.000e+00
        20       -5.2146544267     2231304     0.9458      148931  1.009e-03
        40      -5.33249871504     2231304     0.9458      148931  1.841e-03
        60      -5.33453865773     2231718     0.9460      148931  1.958e-03
    # the energy was still falling
    # lowest estimate: -5.33453865773

That's well above its true energy of -6.44. [Reading the estimate](#reading-the-estimate) says how to
judge such a result, and [What's proved, and what's tested](#whats-proved-and-whats-tested) says how far
the program itself can be trusted.

## Columns and options

| Column | Meaning |
|-|-|
| energy | `<H>` in the state that was kept, which is an upper bound on the lowest energy |
| reached | How many arrangements the second table held, before pruning |
| occupancy | Their share of that table's capacity |
| kept | How many went into the first table |
| discarded | The share of the sum of squared weights that this step pruned |
| variance | `<H²> - <H>²` in the same state as the energy, with `--variance` or `--ladder` |

| Option | Meaning |
|-|-|
| `-m`, `--memory SIZE` | The most that the two tables may take (64M by default) |
| `-k`, `--keep N` | Keep at most N arrangements, even if more would fit |
| `-n`, `--steps N` | Stop after N steps (500 by default) |
| `-t`, `--tolerance ENERGY` | Stop sooner, once a step changes the energy by less than this |
| `-e`, `--every N` | Print only every Nth step, and the last |
| `-s`, `--stir` | Vary the weights in steps 1 to 5, to escape the start's symmetry (see Stirring) |
| `-v`, `--variance` | Add the last column, which changes no other number |
| `-l`, `--ladder N,N,...` | Run as with `--keep` for each N in turn, and extrapolate (see Ladders) |

The program exits with 1 for a mistake in the model or a start that doesn't fit, 2 for a bad option or an
unreadable file, 3 if output was lost, 141 if its reader has gone, and 102 if the machine refuses the
memory.

## Models

The model is read from the file that you name, or else from standard input. Its particles are spinless
fermions or hard-core bosons, and its Hamiltonian is a sum over bonds (i, j):

    H = sum of  -HOPPING * (c†_i c_j + c†_j c_i) + ENERGY * n_i n_j

A `#` begins a comment. A model needs its `particles` line and at least one `start`.

| Line | Meaning |
|-|-|
| `particles fermions` or `particles bosons` | Whether exchanging two particles flips the sign |
| `start 1010` | A digit for each site, from site 0, with any spaces. It comes before the bonds |
| `start 0101 weight -1` | Several starts add up, each times its weight, which is 1 if it's left out (see Gaps) |
| `bond I J HOPPING ENERGY` | Joins two sites |
| `chain HOPPING ENERGY` | Joins each site to the next. `ring` also joins the ends |
| `grid WIDTH HOPPING ENERGY` | Joins neighbors, with the sites in rows. `torus` also wraps both ways |

Bonds between the same sites add up. For a Hubbard model, give each spin its own sites, and join
each site to its twin by a bond with no hopping.

## Reading the estimate

- A model is kept whole if there are about 44 bytes for each arrangement that hops can reach from the
  start, and 22 for each bond. Otherwise the estimate settles above the true energy, even when little
  is discarded in each step, so compare several limits, or climb a ladder. The torus above gives -5.33
  in 64M and -5.80 in 1G, and its true energy is -6.44.
- What's kept stays near the start, so start from an arrangement that you expect to matter.
- A start that a symmetry makes orthogonal to the ground state leads to a higher level, with no
  warning. With `grid 3 1 1`, fermions settle on -2.508 from `100100`, and with `--stir` on the true
  -3.206.
- Without `--tolerance`, a run or a rung says `# the energy was still falling` if its last step lowered
  the energy by more than a millionth of the new energy's magnitude. Give it more `--steps`. That line's
  absence doesn't prove that a run has settled, since steps can be tiny while it's still far from done.
- A tolerance that's met doesn't bound the error. Steps are small when neighbor energies dwarf the
  hopping, and heavy pruning can leave the state swapping between two sets of the same energy.

## Gaps

A run settles on the lowest level that overlaps its start. So a start of another symmetry finds another
level, and the difference is a gap. This is examples/ring_gap.txt, a pattern minus its shifted copy:

    particles fermions
    start 1010101010
    start 0101010101 weight -1
    ring 1 2

With `--tolerance 1e-9 --every 1000`, it prints

    # step              energy     reached  occupancy        kept  discarded
         0                   0           2     0.0053           2  0.000e+00
        31      -3.18441469287         252     0.6684         252  0.000e+00
    # the tolerance was met
    # lowest estimate: -3.18441469287

The ring's lowest level is -4.0309 and this is the next, -3.1844, so the gap is 0.8465.

**A run can slip down to a lower level.** Only the start has the symmetry, and no step restores it. An
estimate is still a bound on the lowest energy, but not on the level that you wanted. Of these three
causes, only the first gets a warning.
- **Pruning** can keep an arrangement and drop its partner, so keep the model whole if you can. With
  `--keep 200`, the run above ends at -4.02. Any run from a mix that discards weight has a line near its
  end, such as `# pruning began at step 4, and may have broken the start's symmetry`.
- **Stirring** breaks the symmetry on purpose. With `--stir`, it ends at -4.0309.
- **Rounding** can leave a trace of a lower level, which grows with each step. From `1111100000` minus
  `0111110000`, the ring is at -3.1844 from step 100 to step 450, and at -4.0309 by step 650. Use
  `--tolerance`, or read the first plateau and not the last line.

**Writing the starts**
- All have the same numbers of digits and of particles, and come before the bonds, in any order.
- A weight's magnitude is from 1e-100 to 1e100, and only the ratios matter. Lines with the same
  arrangement add up, and something has to be left.
- For fermions, a hop's sign flips once for each particle on a site numbered between its two ends. So a
  shift that carries one of an even number of fermions around a ring's ends flips that pattern's sign.
- Step 0 reports on the whole start, which is never pruned to fit. It's refused if it has more
  arrangements than `--keep`, a ladder's first rung or `--memory` allows, or if their sums would
  overflow the second table. If more memory would help, the refusal names a size in bytes that's just
  enough.

## Stirring

Use `--stir` when you want the ground state, and your start shares a symmetry with the model, such as
a mirror, a rotation or a swap of the spins. If you aren't sure, run both ways and trust the lower
estimate. Leave it off if you want the lowest level of your start's symmetry. A stirred run can take
several times as many steps to settle, and `grid 3 1 1` from `100100` takes 73 in place of 29, with
`-t 1e-9`.

In each of steps 1 to 5, once pruning has chosen what's kept, each kept weight is multiplied by
1 + R/100. R is the remainder of 37 A on division by 101, and A is the arrangement as a number, in
which site i is worth 2 to the power i. The row has the stirred state's energy, which is still an upper
bound, and `discarded` goes by the sums before they're multiplied. `--tolerance` can't stop the run
before step 6. Nothing is random, so a run prints the same each time.

It doesn't always find the ground state:
- It can't reach arrangements that no hops lead to, such as those with other numbers of each spin.
  Those need a start of their own.
- A run can still linger on a higher level, and meet a tolerance there. Stirred fermions with
  `start 11010000` and `grid 4 1 4` are at -3.158 after 500 steps, and at -3.189 after 3,000.

## Ladders

A level of H has a variance of zero, and a pruned state's energy tends to fall in step with its
variance. So `--ladder` runs under several limits, and follows a line through them down to zero.

    tmp/lattice-stepper examples/torus.txt --ladder 16000,32000,64000 --steps 60 --every 60

This prints

    # step              energy     reached  occupancy        kept  discarded   variance
         0                   0           1     0.0000           1  0.000e+00  1.800e+01
        60      -4.72783307574      303836     0.0986       16000  3.236e-03  5.783e+00
    # end of rung 1
       120      -4.96302101087      539861     0.1752       32000  2.785e-03  5.004e+00
    # end of rung 2
       180      -5.22164048918     1057284     0.3431       64000  2.225e-03  4.022e+00
    # end of rung 3
    # extrapolated: -6.33336 (not a bound)
    # lowest estimate: -5.22164048918

A ladder has 2 to 16 rising numbers, and can't be used with `--keep` or `--steps 0`. Each rung goes on
from where the last one ended, until `--steps` more steps or `--tolerance` ends it. `--every` and
`--stir` go by the run's step numbers, and one `--memory` covers all the rungs.

The line goes through the last rung's energy and variance, with the slope that best fits the others.
If it ends above the lowest estimate, that's printed instead. Either is rounded to 6 digits. You get
`# extrapolated: none` unless the last variance, V, is below 0.9 times the first, the slope is above 0,
and the slope times V is at most twice the square root of V.

**Choosing rungs**
- Start with three, each twice the one before. Make the last as large as you can afford.
- Look at `kept`. A rung is only a limit, and those that don't fit all end up alike. The torus keeps
  about 158,000 in 64M, so 200,000, 400,000 and 800,000 give `none` there.
- Give each rung enough steps for its energy and variance to settle. The torus needs about 60.
- If the variance hardly falls, spread the rungs further apart, or raise them all.
- Try a second, higher ladder, and see how far the answer moves.

These were measured with `--steps 60`. The true energies come from whole runs, a formula or
published results.

| Model | Rungs | Lowest estimate | Extrapolated | True energy |
|-|-|-|-|-|
| examples/ring.txt | 25, 50, 100 | -3.61 | -3.84 | -4.03 |
| examples/long_ring.txt | 16,000, 32,000, 64,000 | -4.45 | -4.66 | -4.67 |
| examples/torus.txt | The same | -5.22 | -6.33 | -6.44 |
| examples/hubbard.txt | The same | -11.45 | -15.01 | -13.62 |
| Free fermions on every other site of a ring of 30 | The same | -15.00 | -20.74 | -19.13 |
| examples/torus.txt, in 1G | 500,000, 1,000,000, 2,000,000 | -5.73 | -6.34 | -6.44 |

**Limits**
- The extrapolation isn't a bound. It can overshoot, as it does for the Hubbard model and the free
  fermions, whose last rungs are still far from a variance of zero. Only the lowest estimate is a bound.
- An extrapolation that's printed can still be further from the true energy than the lowest estimate is.
- A small variance means that the state is near some level, and not always the lowest. With
  `grid 3 1 1` and `-t 1e-9`, fermions from `100100` end at -2.508 with 5e-10, and the lowest is -3.206.
- A variance keeps its digits down to 1e-16 for strengths near 1, and that floor goes with the square
  of the energies in the state. Far below it there's only rounding, so even a level seldom shows 0.

## Time and memory

These are for `--memory 256M --steps 40`, on four cores:

| Model | Time | Peak memory |
|-|-|-|
| examples/torus.txt | 1.7 s | 186 MB |
| examples/fermion_torus.txt | 1.3 s | 138 MB |
| examples/hubbard.txt | 2.9 s | 270 MB |
| examples/long_ring.txt | 0.37 s | 45 MB |

Steps are quickest once few arrangements come and go, as the program remembers the *routes* that their
weights take. If what's kept fills most of the limit, there's no room for those, and a step takes several
times as long. Some models that are kept whole get quicker tables, with a *perfect hash*. A stirred step
that doesn't use the perfect hash sums twice: to find how many fit, and then with the stirred weights.
`--variance` adds about a quarter to a step with the perfect hash, and too little to measure otherwise.
A start of several arrangements never uses the perfect hash. So examples/long_ring.txt minus its shifted
copy takes 4 s and 239 MB.

A model's size is what its hops can reach, so a generous limit costs a small one little. A Hubbard ring
of 32 sites that reaches 1,024 arrangements takes 0.03 s for 500 steps, in 64M or in 16G. But if hops
reach between a tenth and a third of a model, and the limit has room for all of it, it may get the
perfect hash. That can be quicker for a few dozen steps, but several times as slow for many.

The limit covers the tables and the routes, and isn't a cap on the process. Scratch space, the heap's
overhead and the freed memory that it holds on to are extra, and nothing bounds those. So is reading
the model, which takes about 2 s and 250 MB for a million start lines. These peaks were measured on four
cores, and vary by several MB from run to run:

| Model | Options | Peak memory |
|-|-|-|
| Five fermions on sites 0, 1, 16, 32 and 48 of 64, with `torus 8 1 1` | `-m 2M -n 40` | 17 MB |
| The same | `-m 32M -n 50` | 61 MB |
| The same | `-m 128M -n 50` | 171 MB |
| The same | `-m 512M -n 30` | 551 MB |
| examples/hubbard.txt | `-m 1G -n 25` | 1,059 MB |

## What's proved, and what's tested

Stet's compiler proves some of the program's bookkeeping, for every model, with or without stirring, and
on every rung of a ladder. It proves nothing about the value of an energy.

These things are **proved**:
- After every step, each kept arrangement has the start's number of particles, and is stored just once.
- A step doesn't begin to prune until every part of its second table has reported its sums.
- No weight that's counted as discarded is larger in magnitude than one that's kept.
- Before it's rounded, an extrapolation is never above the lowest estimate.
- If a refusal names a size of memory, the start is accepted in that size, and refused in one byte less.

The first three rest in part on checks that the program makes as it runs. If one of those ever failed,
it would stop with exit code 101.

These things are **only tested**:
- The weights, signs, energies and variances are right. They're compared with a slow, plain version of
  the method on generated models, and with the known energies of free particles and Heisenberg models.
- Every contribution gets into its sum, and every sum is either kept or counted as discarded.
- An estimate is never below the true lowest energy, apart from rounding.
- The tables stay within `--memory`, if that's 12K or more. The process as a whole can take more.
- The model and the options are read rightly, and the rows and warnings are printed rightly.
- The output is the same on any number of cores.

The rest of this page is for programmers, and ends with the same account in full.

## How it works

Both tables are divided into shards, and those into buckets, by a hash that's linear over XOR. So each
bond maps a whole bucket onto one other. A thread therefore fetches all of a bucket's contributions
itself, with no locks, and the output doesn't depend on the number of cores.

- **Routes.** Hashing a bucket's hops into the second table shows which contributions make up each
  sum. That's remembered, at two bytes a hop, so later steps only gather and add. A few newcomers are
  patched in, and many cause a fresh hashing.
- **Sums.** Every sum is completed in every step. Those of the first table's members are stored. Of
  the rest, a bucket stores its totals and its largest, and is summed again if pruning needs more.
- **Order.** Symmetry makes many weights equal apart from rounding, which then decides what's kept.
  So the order of every sum is fixed, as src/reference.tests spells out. Much of the pruning code
  is there to keep that order.
- **Whole models.** If all of a model is kept, it starts from one arrangement and its signs can't cancel,
  nothing hangs on rounding. It then usually gets two tables with a perfect hash, which need no keys or
  routes. Those have a slot for every arrangement, so they're only used if hops reach a tenth or more.
- **Split models.** Hops can't take a particle out of its connected set of sites, such as its spin's.
  So what they reach is counted exactly, and sets the tables' capacity. Spare memory lets such a
  model have more shards than it needs, which keeps the cores busy and makes up for an uneven hash.

## A map of the code

Begin with src/run.stet, and then src/stepper.stet. `stet doc FILE --code` prints a file without its
proofs. The modules below are all in src/.

| Job | Modules |
|-|-|
| Read the command and the model | main, options, ladder, model_file, mix, model |
| Size the tables, or refuse the start | limits, reach, layout, sizes, fitting, refusal |
| Run the rungs, and print | run, progress, extrapolation, output |
| Choose a stepper, and claim the rules of a step | engine |
| Describe the physics | arrangement, hamiltonian, stirring, variance |
| Step with hash tables | stepper, roster (the first table), sums (the second), pruning, and their helpers |
| Step with the perfect hash | whole, census, patterns, sweep |

| Word | Meaning | Modules |
|-|-|-|
| shard | A part of either table, which is a hash table by itself | sharding |
| bucket | A part of a shard, which is summed all at once | roster |
| member | An arrangement in the first table. It's *kept*, or else *idle* with a weight of 0 | roster |
| outsider | An arrangement that has a sum, but isn't a member | outsiders |
| leader | An outsider whose sum is large enough to be stored for pruning | outsiders |
| recruit | An outsider that pruning brings into the first table | candidates, sample |
| cutoff | The rank, by magnitude and then bit pattern, that a sum needs to be kept | ranking |
| seat | An arrangement's slot in its shard, which fixes the order of adding up | seating, clusters |
| stage | A list of every contribution that could reach one bucket | stage, aims |
| routes | Which places in a stage make up each of its bucket's sums | routes, router, patching |
| ceiling | An energy that no state is above | hamiltonian |

Five numbers say how many arrangements may be kept: `keep`, `rung`, `max_kept`, `thought_to_fit` and
`quota`. The top of src/limits.stet sets them side by side.

A module's tests are beside it, in a .tests file of the same name. The rest are here:

| Place | What's there |
|-|-|
| src/main.tests, src/end_to_end/ | Runs of the whole command, with a file for each feature |
| src/plain.tests | The physics in its slow and obvious form |
| src/reference.tests | A slow stepper, which fixes the order of every sum |
| src/helpers/ | Generators of models and states, and readers of the tables |
| test/ | Scripts that run the built program on large models, and the checks.sh that they share |

## The proofs and tests, rule by rule

The rules are numbered as in NOTES.md. What's *checked* is tested on every call, and the program exits
with 101 if it fails. Indexes and integer arithmetic are either proved safe or checked.

Two gaps apply throughout:
- The proofs begin once the model and the options have been read. Reading them, passing them to the
  stepper and printing its answers are only tested.
- No proof follows work out to the cores and back (src/crew.stet). So rules 3 and 4 are proved in parts,
  and that the parts add up to a right step is only tested.

**Rules 1 and 2: the right number of particles, and nothing stored twice**
- Proved: after every step, each arrangement in the first table has the start's number of particles
  and is there once. Except with the perfect hash, that rests on checking each one as it enters or
  moves. Rearranging that table neither loses nor changes a kept weight.
- Proved: a hop moves just one particle, along its bond.
- Proved: fresh routes give each arrangement that's reached just one sum in the second table, and
  patching them keeps that so. This assumes that kept arrangements are in the right buckets, and that
  remembered routes are up to date. Both are only tested.
- Proved, for the perfect hash: each hop looks up the arrangement that it leads to. How it places the
  start and moves weight is only tested.

**Rule 3: everything is summed before pruning**
- Proved: if its routes are right, a sum has each of its contributions once, in a fixed order.
- Proved: a step only prunes once every bucket has reported, and then sums what it kept afresh. If the
  second table overflows, it goes back to the finished sums that it had kept, and prunes those further.
- Checked: that every bucket did report.
- Only tested: each contribution's value and sign, and that summing a bucket again gives the same.

**Rule 4: nothing discarded is larger than something kept**
- Proved: nothing that's counted in `discarded` is larger in magnitude than a weight that's kept, even
  after an overflow, and both before and after stirring.
- Checked: that the search for the largest sums reports none left behind, and that pruning further
  never lowers the bar for being kept. The proof rests on those checks.
- Only tested: that every sum ends up either kept or counted in `discarded`, that each kept weight
  goes with its own arrangement, and that a step keeps as many as it should.
- Proved, for the perfect hash: each step adds every slot of the second table into the weights.

**Rule 5: memory**
- Proved: the limit on how many may be kept leaves a fifth of `--memory` free, at 34 bytes each. No
  shard adds routes beyond the share that it's given.
- Proved: 64K is enough to set up the tables for any model. A mixed start can still be refused as too
  large for them.
- Only tested: that a step keeps within that limit, `--keep` and its rung, that 34 bytes and the routes'
  share are right, and so that the tables fit any `--memory` of 12K or more. The tests leave out the
  lists' spare capacity, and the whole process's peak is only measured by hand.

**Rule 6: an estimate is never below the true energy**
- Only tested, on generated models, and on free particles and two Heisenberg models whose energies are
  known. That a run heads for the lowest level is only tested too.

**Rules 7 and 8: the variance and the extrapolation**
- Proved: a step reports a variance just if it's asked for one. Except with the perfect hash, that and
  the energy come from one summing of what was finally kept, after any overflow or stirring.
- Checked: that a variance isn't negative.
- Proved: before they're rounded for printing, the extrapolation isn't above the last line's number.
  Unless it is that number, it's at most twice the root of V below the last rung's energy.
- Only tested: the variance's value, which state it's of with the perfect hash, and that it changes no
  other number. So are where rungs end, the extrapolation's value, and that the last line has the
  lowest step's energy.

**Stirring**
- Proved: a step that's told to stir does so once, after all its pruning, and then sums afresh. Any
  other step doesn't stir. R is exact for every arrangement.
- Proved, except with the perfect hash: stirring keeps the same arrangements, and multiplies each weight
  once, by its own factor.
- Checked: that the stirred sums fit where the unstirred ones did.
- Only tested: which steps stir, that the factor is 1 + R/100, that each weight gets its own with the
  perfect hash, and that the tolerance waits for step 6.

**Mixed starts, and rules 9 and 11**
- Proved: once a mix's lines have been added up, each of its arrangements is put in the first table
  with its weight. A mix never goes to the perfect hash, which would lose its signs.
- Proved: a start that's accepted has no more arrangements than `--keep` or the first rung, and they
  leave a fifth of `--memory` free, at 34 bytes each.
- Proved: with the same model, `--keep` and first rung, a start is accepted in the size that its refusal
  names, and refused in one byte less.
- Checked: that a start's arrangements all have the same number of particles, and none is there twice.
- Only tested: adding up the lines, that just the starts that don't fit are refused, and that step 0
  reports on exactly the start. So is that the lines' order, the weights' scale and the number of cores
  change no output.
- Only tested: that a size is named whenever one would do, and that the sums of an accepted start are
  counted rightly, so that step 0 doesn't overflow.

**Rule 10: what hops can reach**
- Only tested: the count, against a plain search, that `occupancy` and what fits go by it, and that no
  model that would otherwise be kept whole is pruned.

**Warnings**
- Only tested: when a run says that its energy was still falling, or that pruning began.

**The numbers themselves** are only tested, mostly against a slow, plain stepper on generated models.
Kept weights and energies match it bit for bit, however many routes fit. With the perfect hash, the
arrangements and counts match, and the weights' magnitudes and the energies do to within rounding.
