// Chooses between the two steppers, whose reports differ only in how their sums are rounded.
import ./census
import ./fitting
import ./limits { Limits }
import ./model { Model }
import ./pruning
import ./ranking { Count }
import ./refusal { Refusal }
import ./roster { Roster }
import ./sizes
import ./stepper { Report, Stepper }
import ./sums { SumTable }
import ./sweep { Sweep }
import ./variance { Moments }
import ./whole { WholeStepper }

pub type Engine = general(Stepper) | whole(WholeStepper)

// How many particles the start had.
pub spec fn Engine.particles(self) -> Int {
  match self {
    :general(state) => state.particles
    :whole(state) => state.hops.slots.particles
  }
}

spec fn Engine.stores_each_once(self) -> Bool {
  match self {
    :general(state) => state.source.members.has_each_once(@particles())
    :whole(state) => state.hops.slots.has_each_once(@particles())
  }
}

// What a step needs of the one before it.
pub spec fn Engine.is_ready(self) -> Bool {
  match self {
    :general(state) => state.is_ready()
    :whole(_) => true
  }
}

pub fn Engine.new(lattice: Model, limits: Limits) -> Engine {
  claim if succeeds {
    result.is_ready() and result.particles() == lattice.particles()
  }

  // Rule 1 holds for every part of the start, and no start is larger than a step may keep.
  claim if succeeds {
    (every entry in lattice.start { entry.arrangement.count_ones() == result.particles() })
      and not (limits.keep is some(most) and lattice.start.size > most)
      and not (limits.first_rung is some(first) and lattice.start.size > first)
      and 5 * lattice.start.size * sizes.member_bytes <= 4 * limits.memory_bytes
  }

  // Rule 11: it runs in any size that a refusal names, and not in one byte less.
  claim succeeds == fitting.fits(lattice, limits)
  claim if fails Refusal { enough_bytes: some(bytes), .. } {
    fitting.is_just_enough(lattice, limits, bytes)
  }

  // The perfect hash, which leaves out the signs, never gets a mixed start.
  claim if succeeds and result is :whole(_) { lattice.start.size == 1 }

  plan = fitting.layout_for(lattice, limits)
  if whole.suits(lattice, plan, limits) {
    :whole(WholeStepper(lattice, plan))
  } else {
    :general(Stepper(lattice, plan, limits))
  }
}

// The perfect hash ignores rungs, as it's only used if the first lets it keep everything.
pub fn Engine.climb_to(edit self, rung: Count) {
  proved require @is_ready()
  claim @is_ready() and @particles() == old @particles()

  if edit self is :general(state) { state.set_rung(rung) }
}

// The report has a variance just if the step `measures` it.
pub fn Engine.step(edit self, stirs: Bool, measures: Bool = false) -> Report {
  proved require @is_ready()
  claim @is_ready() and @particles() == old @particles()

  // Rules 1 and 2: each stored arrangement has the start's number of particles, and is stored once.
  claim @stores_each_once() by {
    if self is :general(state) {
      roster.scopes_keep_members_apart(state.source.members, state.particles)
    }

    if self is :whole(state) { census.each_slot_has_its_own_arrangement(state.hops.slots) }
  }

  // Rule 3: pruning starts from a table whose every bucket has been summed.
  claim before pruning.prune(source, summed, _) { summed.is_complete_for(source.members) }

  // What's kept is summed afresh, so the next step doesn't prune this one's sums again.
  claim if self is :general(_) { SumTable.spread returned _ }
  claim after pruning.prune(_, _, _) returned _ { SumTable.spread returned _ }
  claim after pruning.keep_fewer(_, _, _) returned _ { SumTable.spread returned _ }

  // Rule 4: nothing that's discarded, even after an overflow, is larger than a weight that's kept.
  claim every pruning.discarded(members, shards) returned _ {
    self is :general(state) and pruning.discards_less_than(members, shards, state.source.members)
  }

  claim after pruning.prune(_, _, _) returned _ { pruning.discarded called }
  claim after pruning.keep_fewer(_, _, _) returned _ { pruning.discarded called }

  // A step stirs once if it's asked to, after all of its pruning, and sums what it has stirred.
  claim Roster.stir.calls.size + WholeStepper.stir.calls.size == if stirs { 1 } else { 0 }
  claim before pruning.prune(_, _, _) { Roster.stir never called }
  claim before pruning.keep_fewer(_, _, _) { Roster.stir never called }
  claim after Roster.stir(_) returned _ { SumTable.spread returned _ }
  claim after WholeStepper.stir(_) returned _ { Sweep.spread returned _ }

  // With the perfect hash, the last sums that a step makes become its weights.
  claim if self is :whole(_) { Sweep.spread returned _ }
  claim after Sweep.spread(_, _, _, _) returned _ { WholeStepper.add_shift called }

  // Rule 7: a variance that's asked for is of the state whose energy is beside it.
  claim (result.variance is not none) == measures
  claim if self is :general(state) {
    state.has_just_measured(Moments { energy: result.energy, variance: result.variance })
  }

  match edit self {
    :general(state) => state.step(stirs, measures)
    :whole(state) => {
      if stirs { state.stir() }
      state.step(measures)
    }
  }
}
