// The power method on a pair of tables: prune the sums into one, and spread that back into the
// other.
import ./hamiltonian { Hamiltonian }
import ./layout { Demand, Layout }
import ./model { Model }
import ./pruning { Quota }
import ./shard { Entry, Overflow }
import ./spreading
import ./table { Table }

// How many sums a kept arrangement leads to depends on the state, so the quota is found by trial.
// It's cut after an overflow, and raised until the fullest shard is this close to its capacity.
const target_fill = 0.93

pub type Stepper {
  operator: Hamiltonian,
  kept: Table,
  sums: Table,  // Between steps, this has the complete sums that the next one will prune.
  quota: Quota,
  max_quota: Quota,
}

pub data Report {
  energy: F64,     // The energy of the state that was kept.
  reached: Int,    // How many arrangements had a sum, before pruning.
  occupancy: F64,  // The share of the second table's capacity that they took.
  kept: Int,
  discarded: F64,  // The share of the squared weight that was pruned.
}

pub fn Stepper.new(lattice: Model, memory_bytes: Int, keep: Quota?) -> Stepper {
  Stepper.with_layout(lattice, layout.plan(Demand.of_model(lattice, keep), memory_bytes))
}

pub fn Stepper.with_layout(lattice: Model, plan: Layout) -> Stepper {
  operator = Hamiltonian(lattice)
  var sums = Table(plan.sum_slots, plan.shard_count)
  sums.load([Entry { arrangement: lattice.start, weight: 1.0 }])
  kept = Table(plan.kept_slots, plan.shard_count)
  Stepper { operator, kept, sums, quota: plan.max_kept, max_quota: plan.max_kept }
}

// The first call reports on the start itself.
pub fn Stepper.step(edit self) -> Report {
  reached = @sums.size()
  var discarded = 0.0
  loop {
    split = pruning.prune(@sums, edit @kept, @quota)
    discarded += split.discarded
    scale = 1.0 / split.kept.sqrt()
    energy = spreading.spread(@operator, @kept, scale, edit @sums) catch Overflow {} {
      @back_off()
      continue
    }

    @raise_quota()
    return Report {
      energy,
      reached,
      occupancy: F64(reached) / F64(@shard_capacity() * @sums.shard_count()),
      kept: @kept.size(),
      discarded: discarded / (split.kept + discarded),
    }
  }
}

// Lowers the quota, and replaces the unfinished sums with what was kept, to be pruned further.
// Those are still this step's complete sums, so it's as if the quota had been lower all along.
fn Stepper.back_off(edit self) {
  if @kept.size() == 1 {
    panic("the layout leaves room for all that one arrangement reaches")
  }

  @quota = @kept.size() * 3 / 4
  _ = pruning.prune(@kept, edit @sums, @kept.size())
}

fn Stepper.raise_quota(edit self) {
  fullest = @sums.shard_sizes.max() else panic("a table has at least one shard")
  fill = F64(fullest) / F64(@shard_capacity())
  if fill >= target_fill { return }

  // A newly kept arrangement shares fewer neighbors with the rest than an average one does. Growing
  // in proportion to the room that's left would overflow again and again, so take a third of it.
  growth = 1.0 + (1.0 / fill - 1.0) / 3.0
  @quota = (F64(@kept.size()) * growth).to_int_clamped(@quota, @max_quota)
}

fn Stepper.shard_capacity(self) -> Int { shard.capacity(@sums.slot_count() / @sums.shard_count()) }
