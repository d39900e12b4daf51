// Follows a run's reports, to say when a rung ends and what the user should be warned of.
import ./options { Options }
import ./stepper { Report }

// A step that lowers the energy by more than this share of it shows that a run isn't done.
const max_settled_fall = 1e-6

// How a rung ended. The last two are for runs without --tolerance.
pub type Ending = tolerance_met | tolerance_missed | still_falling | stopped_falling

pub type Progress {
  is_mixed: Bool,
  pub readonly next_step: Int = 0,
  pub readonly lowest: F64 = F64.infinity(),
  steps_on_rung: Int = 0,        // Step 0 only reports on the start, so it isn't counted.
  energy: F64 = F64.infinity(),  // The last step's.
  fall: F64 = 0.0,               // How far the last step lowered it.
  first_pruned: Int? = none,     // The first step that discarded any weight.
}

pub fn Progress.new(is_mixed: Bool) -> Progress { Progress { is_mixed } }

pub fn Progress.begin_rung(edit self) { @steps_on_rung = 0 }

pub fn Progress.record(edit self, report: Report) {
  if @first_pruned is none and report.discarded > 0.0 { @first_pruned = @next_step }
  if @next_step > 0 { @steps_on_rung += 1 }
  @next_step += 1
  @fall = @energy - report.energy
  @energy = report.energy
  @lowest = min(@lowest, report.energy)
}

// Returns none if the rung should go on after the step that was just recorded.
pub fn Progress.ending(self, options: Options) -> Ending? {
  if @meets_tolerance(options) { return :tolerance_met }
  if @steps_on_rung < options.steps { return none }
  if options.tolerance is not none { return :tolerance_missed }
  if @is_still_falling() { :still_falling } else { :stopped_falling }
}

fn Progress.last_step(self) -> Int { @next_step - 1 }

fn Progress.meets_tolerance(self, options: Options) -> Bool {
  options.tolerance is some(limit) and @fall.abs() < limit and not options.stirs_in(@last_step())
}

fn Progress.is_still_falling(self) -> Bool {
  @last_step() > 0 and @fall > max_settled_fall * @energy.abs()
}

// The step from which pruning may have broken a mixed start's symmetry.
pub fn Progress.symmetry_at_risk_from(self) -> Int? {
  if @is_mixed { @first_pruned } else { none }
}
