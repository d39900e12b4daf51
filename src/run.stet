// Steps a model through its rungs, and prints a row of numbers as each step ends.
import io
import ./engine { Engine }
import ./extrapolation { Point }
import ./ladder { Ladder }
import ./model { Model }
import ./options { Options }
import ./output
import ./progress { Progress }
import ./stepper { Report }

pub type Run { options: Options, state: Engine, progress: Progress }
  // So the claims of `Engine.step` hold at every step of a run.
  claim @state.is_ready()

// Fails with a Refusal if the start doesn't fit.
pub fn Run.new(lattice: Model, options: Options) -> Run {
  Run { options, state: Engine(lattice, options.limits()), progress: Progress(lattice.is_mixed()) }
}

pub fn Run.finish(edit self) {
  // Rule 8: no extrapolation that's printed is above the lowest estimate.
  claim before output.conclusion(lowest) {
    every output.extrapolated(energy) returned _ { not (energy is some(found) and found > lowest) }
  }

  io.write_stdout(output.heading(@options.shows_variance()))
  if @options.ladder is some(ladder) {
    ends = @climb(ladder)
    @warn_of_pruning()
    io.write_stdout(output.extrapolated(extrapolation.to_zero_variance(ends, @progress.lowest)))
  } else {
    _ = @run_rung()
    @warn_of_pruning()
  }

  io.write_stdout(output.conclusion(@progress.lowest))
}

// Returns where each rung ended.
fn Run.climb(edit self, ladder: Ladder) -> List<Point> {
  var ends = List<Point>()
  for rung in ladder.rungs {
    @state.climb_to(rung)
    last = @run_rung()
    variance = last.variance else panic("a ladder turns on --variance")
    ends.push(Point { energy: last.energy, variance })
    io.write_stdout(output.end_of_rung(ends.size))
  }

  ends
}

// Steps until the rung ends, and returns its last report. A run without a ladder is a single rung.
fn Run.run_rung(edit self) -> Report {
  @progress.begin_rung()
  loop {
    step = @progress.next_step
    report = @state.step(@options.stirs_in(step), @options.shows_variance())
    @progress.record(report)
    if @progress.ending(@options) is some(ending) {
      io.write_stdout(output.row(step, report) + output.ending_note(ending))
      return report
    }

    if step % @options.interval == 0 { io.write_stdout(output.row(step, report)) }
  }
}

fn Run.warn_of_pruning(self) {
  if @progress.symmetry_at_risk_from() is some(step) { io.write_stdout(output.pruning_note(step)) }
}
