// lattice-stepper [OPTIONS] [MODEL]
//
// Reads the options and the model, runs it, and turns each failure into a message and an exit code.
import cli
import io
import ./model_file { ModelError }
import ./options { Options, read_options }
import ./refusal { Refusal }
import ./run { Run }

// The model and its text can be large, so they're dropped before the first step.
fn prepare(options: Options) -> Run {
  text = io.reader_or_stdin(options.model?.path()).read_all().utf8_lossy()
  Run(model_file.parse(text), options)
}

fn report_error(exit_code: u8, message: LogLine) -> u8 {
  io.report(exit_code, "lattice-stepper: {message}")
}

fn main() -> u8 {
  options = read_options() catch e { return cli.report(e) }
  var run = prepare(options) catch e {
    return match e {
      ModelError(mistake) => report_error(1, "{mistake}")
      io.Error(reason) => report_error(2, "{reason}")
      Refusal(refused) => report_error(refused.exit_code(), "{refused}")
    }
  }

  run.finish() catch e {
    if e.reason is :closed { return 141 }  // End quietly after `| head`, as a C program does.
    return report_error(3, "the output is incomplete: {e}")
  }

  0
}
