// lattice-stepper [OPTIONS] [MODEL]
//
// Reads a model, steps its state, and prints a row of numbers as each step ends.
import cli
import io
import ./engine { Engine }
import ./extrapolation { Point }
import ./ladder { Ladder }
import ./model_file { ModelError }
import ./options { Options, read_options }
import ./output
import ./refusal { Refusal }
import ./stepper { Report }

// A step that lowers the energy by more than this share of it shows that a run isn't done.
const max_settled_fall = 1e-6

fn prepare(options: Options) -> Engine {
  claim if succeeds { result.is_ready() }

  text = io.reader_or_stdin(options.model?.path()).read_all().utf8_lossy()
  Engine(model_file.parse(text), options.limits())
}

// How far a run has come.
type Progress {
  next_step: Int = 0,
  previous: F64 = F64.infinity(),
  lowest: F64 = F64.infinity(),
  is_mixed: Bool = false,
  first_pruned: Int? = none,  // The first step that discarded any weight.
}

fn Progress.record(edit self, report: Report) {
  if @next_step == 0 { @is_mixed = report.kept > 1 }  // Step 0 keeps all of the start.
  if @first_pruned is none and report.discarded > 0.0 { @first_pruned = @next_step }
  @next_step += 1
  @previous = report.energy
  @lowest = min(@lowest, report.energy)
}

fn run(edit state: Engine, options: Options) {
  proved require state.is_ready()

  // Rule 8: no extrapolation that's printed is above the lowest estimate.
  claim before output.conclusion(lowest) {
    every output.extrapolated(energy) returned _ { not (energy is some(found) and found > lowest) }
  }

  io.write_stdout(output.heading(options.shows_variance()))
  var progress = Progress {}, ends = List<Point>()
  if options.ladder is some(ladder) {
    ends = climb(edit state, edit progress, options, ladder)
  } else {
    _ = run_rung(edit state, edit progress, options)
  }

  if progress.is_mixed and progress.first_pruned is some(step) {
    io.write_stdout(output.pruning_note(step))
  }

  if options.ladder is not none {
    io.write_stdout(output.extrapolated(extrapolation.to_zero_variance(ends, progress.lowest)))
  }

  io.write_stdout(output.conclusion(progress.lowest))
}

// Returns where each rung ended.
fn climb(
  edit state: Engine,
  edit progress: Progress,
  options: Options,
  ladder: Ladder,
) -> List<Point> {
  proved require state.is_ready()

  var ends = List<Point>()
  for rung in ladder.rungs {
    state.climb_to(rung)
    last = run_rung(edit state, edit progress, options)
    variance = last.variance else panic("a ladder turns on --variance")
    ends.push(Point { energy: last.energy, variance })
    io.write_stdout(output.end_of_rung(ends.size))
  }

  ends
}

// Steps until --steps or --tolerance says to stop, and returns the last report. A run without a
// ladder is a single rung.
fn run_rung(edit state: Engine, edit progress: Progress, options: Options) -> Report {
  proved require state.is_ready()
  claim state.is_ready()

  // Step 0 only reports on the start, so it isn't counted.
  first_counted = max(progress.next_step, 1)
  loop {
    // So the claims of `Engine.step` hold at every step of a run.
    invariant state.is_ready()

    step = progress.next_step
    stirs = options.stirs_in(step)
    report = state.step(stirs, options.shows_variance())
    fall = progress.previous - report.energy
    progress.record(report)

    has_settled = not stirs and options.tolerance is some(limit) and fall.abs() < limit
    is_last = has_settled or progress.next_step - first_counted == options.steps
    if is_last or step % options.interval == 0 { io.write_stdout(output.row(step, report)) }
    if is_last {
      if options.tolerance is not none {
        io.write_stdout(output.tolerance_note(has_settled))
      } else if step > 0 and fall > max_settled_fall * report.energy.abs() {
        io.write_stdout(output.falling_note)
      }

      return report
    }
  }
}

fn report_error(exit_code: u8, message: LogLine) -> u8 {
  io.report(exit_code, "lattice-stepper: {message}")
}

fn main() -> u8 {
  options = read_options() catch e { return cli.report(e) }
  var state = prepare(options) catch e {
    return match e {
      ModelError(mistake) => report_error(1, "{mistake}")
      io.Error(reason) => report_error(2, "{reason}")
      Refusal(refused) => report_error(refused.exit_code(), "{refused}")
    }
  }

  run(edit state, options) catch e {
    if e.reason is :closed { return 141 }  // End quietly after `| head`, as a C program does.
    return report_error(3, "the output is incomplete: {e}")
  }

  0
}
