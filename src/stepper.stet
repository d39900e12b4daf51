// The power method on a pair of tables: prune the sums into one, and spread that back into the
// other.
import ./fitting
import ./hamiltonian { Hamiltonian }
import ./layout { Layout }
import ./limits { Limits }
import ./model { Model }
import ./pruning
import ./ranking { Entry, Count }
import ./roster { Roster }
import ./seating { Seat }
import ./sharding { ShardCount }
import ./sizes { member_bytes }
import ./stage
import ./sums { Overflow, Source, SumShard, SumTable }
import ./variance { Moments, Variance }

// How many sums a kept arrangement leads to depends on the state, so `thought_to_fit` is found by
// trial. It's cut after an overflow, and raised until the fullest shard is this near its capacity.
const target_fill = 0.93

// Spare ids and routes leave this much for the lists' headers and rounding.
const min_spare_bytes = 4096

// Buckets are divided until an average stage is this small, which leaves room for uneven ones.
const target_stage_size = 64_000

pub type Stepper {
  pub readonly particles: ProofOnly<Int>,  // How many the start had.
  plan: Layout,
  memory_bytes: Int,
  pub readonly source: Source,
  // Between steps, this has the complete sums that the next one will prune.
  pub readonly summed: SumTable,
  pub readonly thought_to_fit: Count,
  rung: Count,  // Without a ladder, it's `max_kept`.
}

pub data Report {
  energy: F64,     // The energy of the state that was kept.
  reached: Int,    // How many arrangements had a sum, before pruning.
  occupancy: F64,  // The share of the second table's capacity that they took.
  kept: Int,
  discarded: F64,       // The share of the squared weight that was pruned.
  variance: Variance?,  // That of the state that was kept, if the step measured it.
}

// What holds between steps. The roster is only ungrouped before the first.
pub spec fn Stepper.is_ready(self) -> Bool {
  @source.members.is_for(@particles)
    and if @source.members.buckets.size > 0 {
      @summed.is_complete_for(@source.members)
        and sums.has_true_extremes(@source.members, @summed.shards)
    } else {
      pruning.is_pruned(@source, @summed.shards)
    }
}

// Rule 7: the energy and the variance come from one summing, the last, which was of what's kept
// now.
pub spec fn Stepper.has_just_measured(self, reported: Moments) -> Bool {
  last SumTable.spread(_, source, _, _) returned moments
    and identical(source, @source)
    and identical(moments, reported)
}

pub fn Stepper.new(lattice: Model, plan: Layout, limits: Limits) -> Stepper {
  // The first step reports on the whole start, so it must never have to prune it.
  proved require fitting.holds_start(plan, lattice)
  claim result.is_ready() and result.particles == lattice.particles()

  // Nothing of the start is lost on its way into the first table.
  claim every entry in lattice.start { result.source.members.keeps(entry) }

  var members = Roster(lattice.particles(), plan.shard_count)
  var summed = SumTable(plan.shard_count, plan.shard_slots())
  var norm = 0.0
  by_shard = split_by_shard(lattice.start, plan.shard_count)
  for index, entries in by_shard {
    invariant every done in 0..index {
      every entry in by_shard[done] { members.shards[done].keeps(entry) }
    }

    invariant every later in index..plan.shard_count { members.shards[later].size() == 0 }

    if entries.is_empty() { continue }
    weights = entries.map(entry => entry.weight)
    seats = List.filled_by(entries.size, id => Seat { id: u16(id), slot: u16(id) })
    members.shards[index].enroll(entries.map(entry => entry.arrangement))
    norm += members.shards[index].keep(seats, weights, ranking.lowest_nonzero_rank)
    prove every id, entry in entries {
      members.shards[index].arrangements[id] == entry.arrangement
        and identical(members.shards[index].weights[id], entry.weight)
    }

    summed.shards[index] = SumShard { sums: weights, reached: entries.size }
  }

  source = Source { operator: Hamiltonian(lattice), members, norm, shard_slots: plan.shard_slots() }
  Stepper {
    particles: proof_only(lattice.particles()),
    plan,
    memory_bytes: limits.memory_bytes,
    source,
    summed,
    thought_to_fit: plan.max_kept,
    rung: limits.first_rung else plan.max_kept,
  }
}

fn split_by_shard(start: [Entry], shard_count: ShardCount) -> List<List<Entry>> {
  proved require every entry in start { entry.arrangement != 0 and entry.weight != 0.0 }
  claim result.size == shard_count
  claim every entries in result {
    every entry in entries { entry.arrangement != 0 and entry.weight != 0.0 }
  }

  claim every entry in start {
    any listed in result[sharding.shard_of(entry.arrangement, shard_count)] {
      identical(listed, entry)
    }
  }

  var by_shard = List.filled(shard_count, List<Entry>())
  for entry in start {
    by_shard[sharding.shard_of(entry.arrangement, shard_count)].push(entry)
  }

  by_shard
}

// What's been learned about how many fit still holds, so `thought_to_fit` stays as it is.
pub fn Stepper.set_rung(edit self, rung: Count) { @rung = rung }

// How many the next step will try to keep.
pub fn Stepper.quota(self) -> Count { min(@thought_to_fit, @rung) }

// The first call reports on the start itself, which is kept already.
pub fn Stepper.step(edit self, stirs: Bool = false, measures: Bool = false) -> Report {
  proved require @is_ready()
  claim @is_ready() and @particles == old @particles
  claim every pruning.discarded(members, shards) returned _ {
    pruning.discards_less_than(members, shards, @source.members)
  }

  claim (result.variance is not none) == measures
  claim @has_just_measured(Moments { energy: result.energy, variance: result.variance })

  report = @prune_and_sum(measures)
  if not stirs { return report }

  spec chosen = @source.members
  moments = @stir(measures)
  proof pruning.stirring_leaves_the_kept_largest(chosen, @source.members)
  Report { ..report, energy: moments.energy, variance: moments.variance }
}

fn Stepper.prune_and_sum(edit self, measures: Bool) -> Report {
  proved require @is_ready()
  claim @is_ready() and @particles == old @particles
  claim every pruning.discarded(members, shards) returned _ {
    pruning.discards_less_than(members, shards, @source.members)
  }

  claim (result.variance is not none) == measures
  claim @has_just_measured(Moments { energy: result.energy, variance: result.variance })

  reached = @summed.shards.sum(shard => shard.reached)
  if @source.members.is_grouped() { pruning.prune(edit @source, edit @summed, @quota()) }
  while not @source.members.is_grouped() and @is_sure_to_overflow() {
    invariant @source.members.is_for(@particles) and pruning.is_pruned(@source, @summed.shards)

    @back_off()
  }

  var discarded = pruning.discarded(@source.members, @summed.shards)
  proof pruning.a_cutoff_divides_the_sums(@source, @summed.shards)
  prove @source.members.is_for(@particles)
  @place_recruits()
  loop {
    invariant @source.members.is_for(@particles)
      and @source.members.keeps_only_above(@source.cutoff)
    invariant every pruning.discarded(members, shards) returned _ {
      pruning.discards_only_below(members, shards, @source.cutoff)
    }

    moments = @summed.spread(@source, @route_bytes(), measures) catch Overflow {} {
      @restore_sums()
      @back_off()
      discarded += pruning.discarded(@source.members, @summed.shards)
      proof pruning.a_cutoff_divides_the_sums(@source, @summed.shards)
      continue
    }

    @raise_thought_to_fit()
    return Report {
      energy: moments.energy,
      reached,
      occupancy: @plan.occupancy(reached),
      kept: @kept_count(),
      discarded: discarded / (@source.norm + discarded),
      variance: moments.variance,
    }
  }
}

// Stirs what's kept, sums it afresh, and returns its moments. This has to wait until the unstirred
// sums have fitted, as an overflow has to prune the weights further while they're still unstirred.
fn Stepper.stir(edit self, measures: Bool) -> Moments {
  proved require @is_ready()
  claim @is_ready() and @particles == old @particles
  claim @source.members.is_stirred_from(old @source.members)
  claim (result.variance is not none) == measures and @has_just_measured(result)

  @source.norm = @source.members.stir()
  @summed.spread(@source, @route_bytes(), measures) catch Overflow {} {
    panic("the same arrangements reach the same sums, which have just fitted")
  }
}

fn Stepper.kept_count(self) -> Int { @source.members.kept_count() }

// The routes get what the members leave. A fifth is set aside for leaders, the next recruits and
// the heap's overhead.
fn Stepper.route_bytes(self) -> Int {
  @memory_bytes / 5 * 4 - min_spare_bytes - member_bytes * @source.members.size()
}

// Trying just the first shard finds a quota that's far too high at little cost.
fn Stepper.is_sure_to_overflow(self) -> Bool {
  sums.shard_overflows(@source.operator, @source.members, 0, @plan.shard_capacity())
}

// A few recruits join the buckets and the routes as they are, unless those are largely idle.
fn Stepper.place_recruits(edit self) {
  claim @source.cutoff == old @source.cutoff
  claim if (old @source.members).keeps_only_above(@source.cutoff) {
    @source.members.keeps_only_above(@source.cutoff)
  } by {
    roster.moving_members_changes_no_rule(old @source.members, @source.members, @source.cutoff)
  }

  claim @source.members.keeps_the_same_as(old @source.members)

  if not @source.members.is_grouped() { return @regroup() }
  if not @source.members.has_recruits() { return }
  before = copy @source.members.buckets
  idle = before.sum(bucket => Int(bucket.size)) - @kept_count()
  if idle <= @kept_count() / 4 and @source.members.admit() {
    @summed.patch_routes(@source, before, @route_bytes())
  } else {
    @regroup()
  }
}

// Sorts the kept members into buckets whose stages fit, and forgets all the routes.
fn Stepper.regroup(edit self) {
  claim @source.members.keeps_the_same_as(old @source.members)

  @summed.shards = List.filled(@plan.shard_count, SumShard {})
  has_spare_memory = 2 * member_bytes * @kept_count() < @memory_bytes - min_spare_bytes
  sections = 1 + @source.operator.hoppings.size
  var per_shard = 1
  loop {
    invariant @source.members.keeps_the_same_as(old @source.members)

    average = room_for(@kept_count() / (@plan.shard_count * per_shard), has_spare_memory)
    if sections * (average + roster.lanes / 2) <= target_stage_size {
      @source.members.regroup(per_shard, size => room_for(size, has_spare_memory))
      if stage.largest_size(@source.operator, @source.members) <= stage.max_size { return }
    }

    per_shard *= 2
  }
}

fn room_for(size: Int, has_spare_memory: Bool) -> Int {
  if has_spare_memory { size + size / 6 + 4 } else { size }
}

// Replaces unfinished sums with what was kept, to be pruned further. Those are still this step's
// complete sums, so it's as if the quota had been lower all along.
fn Stepper.restore_sums(edit self) {
  proved require @source.members.keeps_only_above(@source.cutoff)
  require @summed.shards.size == @source.members.shards.size
  claim pruning.is_pruned(@source, @summed.shards)

  for index, edit shard in @summed.shards {
    kept = @source.members.shards[index]
    shard = SumShard { sums: kept.weights[..kept.size()], routes: shard.routes.take() }
  }
}

fn Stepper.back_off(edit self) {
  proved require pruning.is_pruned(@source, @summed.shards)
  claim pruning.is_pruned(@source, @summed.shards) and @source.cutoff >= old @source.cutoff
  claim @source.members.has_scopes_of(old @source.members)

  if @kept_count() == 1 {
    panic("the layout leaves room for all that one arrangement reaches")
  }

  @thought_to_fit = @kept_count() * 3 / 4
  pruning.keep_fewer(edit @source, @summed.shards, @thought_to_fit)
}

fn Stepper.raise_thought_to_fit(edit self) {
  fullest =
    @summed.shards.map(shard => shard.reached).max() else panic("a table has at least one shard")
  fill = F64(fullest) / F64(@plan.shard_capacity())
  if fill >= target_fill { return }

  // A newly kept arrangement shares fewer neighbors with the rest than an average one does. Growing
  // in proportion to the room that's left would overflow again and again, so take a third of it.
  growth = 1.0 + (1.0 / fill - 1.0) / 3.0
  @thought_to_fit = (F64(@kept_count()) * growth).to_int_clamped(@thought_to_fit, @plan.max_kept)
}
