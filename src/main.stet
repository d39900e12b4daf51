// lattice-stepper [OPTIONS] [MODEL]
//
// Reads a model, steps its state, and prints a row of numbers as each step ends.
import cli
import io
import ./engine { Engine }
import ./extrapolation { Point }
import ./ladder { Ladder }
import ./model_file { ModelError }
import ./options { Options, read_options }
import ./output
import ./progress { Progress }
import ./refusal { Refusal }
import ./stepper { Report }

fn prepare(options: Options) -> (Engine, Progress) {
  claim if succeeds { result.0.is_ready() }

  text = io.reader_or_stdin(options.model?.path()).read_all().utf8_lossy()
  lattice = model_file.parse(text)
  (Engine(lattice, options.limits()), Progress(lattice.is_mixed()))
}

fn run(edit state: Engine, edit progress: Progress, options: Options) {
  proved require state.is_ready()

  // Rule 8: no extrapolation that's printed is above the lowest estimate.
  claim before output.conclusion(lowest) {
    every output.extrapolated(energy) returned _ { not (energy is some(found) and found > lowest) }
  }

  io.write_stdout(output.heading(options.shows_variance()))
  var ends = List<Point>()
  if options.ladder is some(ladder) {
    ends = climb(edit state, edit progress, options, ladder)
  } else {
    _ = run_rung(edit state, edit progress, options)
  }

  if progress.symmetry_at_risk_from() is some(step) { io.write_stdout(output.pruning_note(step)) }

  if options.ladder is not none {
    io.write_stdout(output.extrapolated(extrapolation.to_zero_variance(ends, progress.lowest)))
  }

  io.write_stdout(output.conclusion(progress.lowest))
}

// Returns where each rung ended.
fn climb(
  edit state: Engine,
  edit progress: Progress,
  options: Options,
  ladder: Ladder,
) -> List<Point> {
  proved require state.is_ready()

  var ends = List<Point>()
  for rung in ladder.rungs {
    state.climb_to(rung)
    last = run_rung(edit state, edit progress, options)
    variance = last.variance else panic("a ladder turns on --variance")
    ends.push(Point { energy: last.energy, variance })
    io.write_stdout(output.end_of_rung(ends.size))
  }

  ends
}

// Steps until --steps or --tolerance says to stop, and returns the last report. A run without a
// ladder is a single rung.
fn run_rung(edit state: Engine, edit progress: Progress, options: Options) -> Report {
  proved require state.is_ready()
  claim state.is_ready()

  progress.begin_rung()
  loop {
    // So the claims of `Engine.step` hold at every step of a run.
    invariant state.is_ready()

    step = progress.next_step
    report = state.step(options.stirs_in(step), options.shows_variance())
    progress.record(report)
    if progress.ending(options) is some(ending) {
      io.write_stdout(output.row(step, report) + output.ending_note(ending))
      return report
    }

    if step % options.interval == 0 { io.write_stdout(output.row(step, report)) }
  }
}

fn report_error(exit_code: u8, message: LogLine) -> u8 {
  io.report(exit_code, "lattice-stepper: {message}")
}

fn main() -> u8 {
  options = read_options() catch e { return cli.report(e) }
  var prepared = prepare(options) catch e {
    return match e {
      ModelError(mistake) => report_error(1, "{mistake}")
      io.Error(reason) => report_error(2, "{reason}")
      Refusal(refused) => report_error(refused.exit_code(), "{refused}")
    }
  }

  run(edit prepared.0, edit prepared.1, options) catch e {
    if e.reason is :closed { return 141 }  // End quietly after `| head`, as a C program does.
    return report_error(3, "the output is incomplete: {e}")
  }

  0
}
