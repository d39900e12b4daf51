// The command line. The comments on Options are what --help prints.
import cli
import settings
import ./ladder { Ladder }
import ./limits { Limits }
import ./ranking { Count }
import ./stirring

const default_memory = ByteSize { bytes: 64 << 20 }

// Estimates the lowest energy of particles on a lattice. Reads standard input if there's no MODEL.
pub data Options {
  model: cli.File?,
  memory: ByteSize = default_memory,  // the most that the two tables may take, such as 500K or 2G
  keep: Count?,  // keep at most N arrangements, even if more would fit
  steps: Int where it >= 0 = 500,  // stop after N steps
  tolerance: Tolerance?,  // stop sooner, once a step changes the energy by less than this
  interval: Int where it >= 1 = 1,  // print only every Nth step, and the last
  stir: Bool,  // vary the weights in steps 1 to 5, to escape the start's symmetry
  variance: Bool,  // add a column with the variance of each state's energy
  ladder: Ladder?,  // run as with --keep for each N in turn, and extrapolate to zero variance
}

pub Options is cli.Cli {
  model as "MODEL",
  memory as "-m --memory SIZE",
  keep as "-k --keep N",
  steps as "-n --steps N",
  tolerance as "-t --tolerance ENERGY",
  interval as "-e --every N",
  stir as "-s --stir",
  variance as "-v --variance",
  ladder as "-l --ladder N,N,..."
}

pub type Tolerance = F64 where it > 0.0, "has to be above 0"

pub data ByteSize { bytes: Int }

pub ByteSize is Shown {
  fn text(self) -> Text { "{@bytes}" }
}

pub ByteSize is FromText {
  misfit = "has to be a size, such as 500K, 64M or 2G"
  fn read(text: Str) -> ByteSize? {
    ByteSize { bytes: try settings.SizeBase.binary.parse_size(text) }
  }
}

// This rule isn't a `where` on Options, which would hide that the only file read is the MODEL.
pub fn read_options() -> Options {
  options = cli.read<Options>("lattice-stepper")
  if options.ladder is not none and (options.keep is not none or options.steps == 0) {
    fail cli.invalid("lattice-stepper", "--ladder can't be used with --keep or --steps 0")
  }

  options
}

pub fn Options.shows_variance(self) -> Bool { @variance or @ladder is not none }

pub fn Options.limits(self) -> Limits {
  Limits {
    memory_bytes: @memory.bytes,
    keep: @ladder?.top() else @keep,
    first_rung: @ladder?.bottom(),
  }
}

pub fn Options.stirs_in(self, step: Int) -> Bool { @stir and stirring.is_due(step) }
