// The power method on a pair of tables: prune the sums into one, and spread that back into the
// other.
import ./candidates { Candidates }
import ./hamiltonian { Hamiltonian }
import ./layout { Layout }
import ./model { Model }
import ./pruning
import ./ranking { Entry, Quota }
import ./roster { Roster }
import ./seating { Seat }
import ./sharding
import ./stage
import ./sums { Overflow, Source, SumShard }

// How many sums a kept arrangement leads to depends on the state, so the quota is found by trial.
// It's cut after an overflow, and raised until the fullest shard is this close to its capacity.
const target_fill = 0.93

// A member has an arrangement, a weight, a sum, a slot, two places in an order and at times a seat.
const member_bytes = 34

// Buckets are divided until an average stage is this small, which leaves room for uneven ones.
const target_stage_size = 45_000

pub type Stepper {
  operator: Hamiltonian,
  plan: Layout,
  memory_bytes: Int,
  members: Roster,
  shards: List<SumShard>,  // Between steps, these have the complete sums that the next will prune.
  norm: F64,               // The sum of the kept weights' squares.
  stage_size: Int,
  quota: Quota,
  reserve: Int,  // How many members the roster should have beyond those that are kept.
}

pub data Report {
  energy: F64,     // The energy of the state that was kept.
  reached: Int,    // How many arrangements had a sum, before pruning.
  occupancy: F64,  // The share of the second table's capacity that they took.
  kept: Int,
  discarded: F64,  // The share of the squared weight that was pruned.
}

pub fn Stepper.new(lattice: Model, plan: Layout, memory_bytes: Int) -> Stepper {
  var members = Roster(plan.shard_count), shards = List.filled(plan.shard_count, SumShard {})
  index = sharding.shard_of(lattice.start, plan.shard_count)
  shards[index] = SumShard { sums: [1.0], reached: 1 }
  members.shards[index].enroll([lattice.start])
  _ = members.shards[index].keep([Seat { id: 0, slot: 0 }], [1.0], ranking.lowest_nonzero_rank)
  Stepper {
    operator: Hamiltonian(lattice),
    plan,
    memory_bytes,
    members,
    shards,
    norm: 1.0,
    stage_size: 0,
    quota: plan.max_kept,
    reserve: 0,
  }
}

// The first call reports on the start itself, which is kept already.
pub fn Stepper.step(edit self) -> Report {
  reached = @shards.sum(shard => shard.reached)
  if @members.is_grouped() { @prune() }
  while not @members.is_grouped() and @is_sure_to_overflow() { @back_off() }
  var discarded = 0.0
  loop {
    discarded += pruning.discarded(@members, @shards)
    if not @members.is_grouped() { @regroup() }
    route_bytes = @memory_bytes - member_bytes * @members.size()
    var shards = @shards.take()
    energy = sums.spread(@source(), edit shards, route_bytes) catch Overflow {} {
      @shards = shards
      @restore_sums()
      @back_off()
      continue
    }

    @shards = shards
    @raise_quota()
    return Report {
      energy,
      reached,
      occupancy: F64(reached) / F64(@plan.capacity()),
      kept: @members.kept_count(),
      discarded: discarded / (@norm + discarded),
    }
  }
}

fn Stepper.source(self) -> Source {
  Source {
    operator: @operator,
    members: @members,
    scale: 1.0 / @norm.sqrt(),
    shard_slots: @plan.shard_slots(),
    stage_size: @stage_size,
  }
}

// In most steps the largest sums are all in the roster, and so the routes stay as they are.
fn Stepper.prune(edit self) {
  var shards = @shards.take()
  var cutoff = pruning.cutoff_among_members(@members, shards, @quota)
  var found = List<Candidates?>()
  if shards.any(shard => ranking.might_survive(shard.outsiders.largest, cutoff)) {
    @reserve = min(@quota / 16, @plan.max_kept - @quota)
    found = pruning.candidates_among_all(@source(), edit shards, @quota, @reserve)
    pruning.enroll(edit @members, edit shards, edit found)
    cutoff = pruning.cutoff_among_members(@members, shards, @quota)
  } else {
    found = pruning.candidates_among_members(@source(), edit shards, cutoff)
  }

  @norm = pruning.keep(edit @members, shards, found, cutoff)
  @shards = shards
}

fn Stepper.is_sure_to_overflow(self) -> Bool {
  sums.first_shard_overflows(@operator, @members, @plan.shard_capacity())
}

// Trims the roster to its reserve, and sorts it into buckets whose stages fit.
fn Stepper.regroup(edit self) {
  size = min(@members.kept_count() + @reserve, @members.size())
  floor = pruning.cutoff_among_members(@members, @shards, size)
  sections = 1 + @operator.hoppings.size
  var per_shard = 1
  while sections * (size / (@plan.shard_count * per_shard) + roster.lanes / 2) > target_stage_size {
    per_shard *= 2
  }

  shards = replace(edit @shards, List.filled(@plan.shard_count, SumShard {}))
  @members.regroup(per_shard, (index, arrangement, id) => {
    ranking.survives(Entry { arrangement, weight: shards[index].sums[id] }, floor)
  })

  loop {
    @stage_size = stage.largest_size(@operator, @members)
    if @stage_size <= stage.max_size { return }
    @members.regroup(2 * @members.buckets_per_shard(), (_, _, _) => true)
  }
}

// Replaces unfinished sums with what was kept, to be pruned further. Those are still this step's
// complete sums, so it's as if the quota had been lower all along.
fn Stepper.restore_sums(edit self) {
  for index, edit shard in @shards {
    kept = @members.shards[index]
    shard = SumShard { sums: kept.weights[..kept.size()], routes: shard.routes.take() }
  }
}

fn Stepper.back_off(edit self) {
  if @members.kept_count() == 1 {
    panic("the layout leaves room for all that one arrangement reaches")
  }

  @quota = @members.kept_count() * 3 / 4
  @norm = pruning.keep_fewer(edit @members, @shards, @quota)
}

fn Stepper.raise_quota(edit self) {
  fullest = @shards.map(shard => shard.reached).max() else panic("a table has at least one shard")
  fill = F64(fullest) / F64(@plan.shard_capacity())
  if fill >= target_fill { return }

  // A newly kept arrangement shares fewer neighbors with the rest than an average one does. Growing
  // in proportion to the room that's left would overflow again and again, so take a third of it.
  growth = 1.0 + (1.0 / fill - 1.0) / 3.0
  @quota = (F64(@members.kept_count()) * growth).to_int_clamped(@quota, @plan.max_kept)
}
