// lattice-stepper [OPTIONS] [MODEL]
//
// Reads a model, steps its state, and prints a row of numbers as each step ends.
import cli
import io
import settings
import ./engine { Engine }
import ./extrapolation { Point }
import ./ladder { Ladder }
import ./limits { Limits }
import ./model_file { ModelError }
import ./output
import ./ranking { Count }
import ./refusal { Refusal }
import ./stepper { Report }
import ./stirring

const default_memory = ByteSize { bytes: 64 << 20 }

// A step that lowers the energy by more than this share of it shows that a run isn't done.
const max_settled_fall = 1e-6

// Estimates the lowest energy of particles on a lattice. Reads standard input if there's no MODEL.
data Options {
  model: cli.File?,
  memory: ByteSize = default_memory,  // the most that the two tables may take, such as 500K or 2G
  keep: Count?,  // keep at most N arrangements, even if more would fit
  steps: Int where it >= 0 = 500,  // stop after N steps
  tolerance: Tolerance?,  // stop sooner, once a step changes the energy by less than this
  interval: Int where it >= 1 = 1,  // print only every Nth step, and the last
  stir: Bool,  // vary the weights in steps 1 to 5, to escape the start's symmetry
  variance: Bool,  // add a column with the variance of each state's energy
  ladder: Ladder?,  // run as with --keep for each N in turn, and extrapolate to zero variance
}

fn Options.shows_variance(self) -> Bool { @variance or @ladder is not none }

fn Options.limits(self) -> Limits {
  Limits {
    memory_bytes: @memory.bytes,
    keep: @ladder?.top() else @keep,
    first_rung: @ladder?.bottom(),
  }
}

Options is cli.Cli {
  model as "MODEL",
  memory as "-m --memory SIZE",
  keep as "-k --keep N",
  steps as "-n --steps N",
  tolerance as "-t --tolerance ENERGY",
  interval as "-e --every N",
  stir as "-s --stir",
  variance as "-v --variance",
  ladder as "-l --ladder N,N,..."
}

type Tolerance = F64 where it > 0.0, "has to be above 0"

data ByteSize { bytes: Int }

ByteSize is Shown {
  fn text(self) -> Text { "{@bytes}" }
}

ByteSize is FromText {
  misfit = "has to be a size, such as 500K, 64M or 2G"
  fn read(text: Str) -> ByteSize? {
    ByteSize { bytes: try settings.SizeBase.binary.parse_size(text) }
  }
}

// This rule isn't a `where` on Options, which would hide that the only file read is the MODEL.
fn read_options() -> Options {
  options = cli.read<Options>("lattice-stepper")
  if options.ladder is not none and (options.keep is not none or options.steps == 0) {
    fail cli.invalid("lattice-stepper", "--ladder can't be used with --keep or --steps 0")
  }

  options
}

fn prepare(options: Options) -> Engine {
  claim if succeeds { result.is_ready() }

  text = io.reader_or_stdin(options.model?.path()).read_all().utf8_lossy()
  Engine(model_file.parse(text), options.limits())
}

// How far a run has come.
type Progress {
  next_step: Int = 0,
  previous: F64 = F64.infinity(),
  lowest: F64 = F64.infinity(),
  is_mixed: Bool = false,
  first_pruned: Int? = none,  // The first step that discarded any weight.
}

fn Progress.record(edit self, report: Report) {
  if @next_step == 0 { @is_mixed = report.kept > 1 }  // Step 0 keeps all of the start.
  if @first_pruned is none and report.discarded > 0.0 { @first_pruned = @next_step }
  @next_step += 1
  @previous = report.energy
  @lowest = min(@lowest, report.energy)
}

fn run(edit state: Engine, options: Options) {
  proved require state.is_ready()

  // Rule 8: no extrapolation that's printed is above the lowest estimate.
  claim before output.conclusion(lowest) {
    every output.extrapolated(energy) returned _ { not (energy is some(found) and found > lowest) }
  }

  io.write_stdout(output.heading(options.shows_variance()))
  var progress = Progress {}, ends = List<Point>()
  if options.ladder is some(ladder) {
    ends = climb(edit state, edit progress, options, ladder)
  } else {
    _ = run_rung(edit state, edit progress, options)
  }

  if progress.is_mixed and progress.first_pruned is some(step) {
    io.write_stdout(output.pruning_note(step))
  }

  if options.ladder is not none {
    io.write_stdout(output.extrapolated(extrapolation.to_zero_variance(ends, progress.lowest)))
  }

  io.write_stdout(output.conclusion(progress.lowest))
}

// Returns where each rung ended.
fn climb(
  edit state: Engine,
  edit progress: Progress,
  options: Options,
  ladder: Ladder,
) -> List<Point> {
  proved require state.is_ready()

  var ends = List<Point>()
  for rung in ladder.rungs {
    state.climb_to(rung)
    last = run_rung(edit state, edit progress, options)
    variance = last.variance else panic("a ladder turns on --variance")
    ends.push(Point { energy: last.energy, variance })
    io.write_stdout(output.end_of_rung(ends.size))
  }

  ends
}

// Steps until --steps or --tolerance says to stop, and returns the last report. A run without a
// ladder is a single rung.
fn run_rung(edit state: Engine, edit progress: Progress, options: Options) -> Report {
  proved require state.is_ready()
  claim state.is_ready()

  // Step 0 only reports on the start, so it isn't counted.
  first_counted = max(progress.next_step, 1)
  loop {
    // So the claims of `Engine.step` hold at every step of a run.
    invariant state.is_ready()

    step = progress.next_step
    stirs = options.stir and stirring.is_due(step)
    report = state.step(stirs, options.shows_variance())
    fall = progress.previous - report.energy
    progress.record(report)

    has_settled = not stirs and options.tolerance is some(limit) and fall.abs() < limit
    is_last = has_settled or progress.next_step - first_counted == options.steps
    if is_last or step % options.interval == 0 { io.write_stdout(output.row(step, report)) }
    if is_last {
      if options.tolerance is not none {
        io.write_stdout(output.tolerance_note(has_settled))
      } else if step > 0 and fall > max_settled_fall * report.energy.abs() {
        io.write_stdout(output.falling_note)
      }

      return report
    }
  }
}

fn report_error(exit_code: u8, message: LogLine) -> u8 {
  io.report(exit_code, "lattice-stepper: {message}")
}

fn main() -> u8 {
  options = read_options() catch e { return cli.report(e) }
  var state = prepare(options) catch e {
    return match e {
      ModelError(mistake) => report_error(1, "{mistake}")
      io.Error(reason) => report_error(2, "{reason}")
      Refusal(refused) => report_error(refused.exit_code(), "{refused}")
    }
  }

  run(edit state, options) catch e {
    if e.reason is :closed { return 141 }  // End quietly after `| head`, as a C program does.
    return report_error(3, "the output is incomplete: {e}")
  }

  0
}
