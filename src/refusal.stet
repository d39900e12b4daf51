// Why a run can't begin within its limits, and what the user is told. fitting.stet decides that.
import ./model_file

pub type Cause =
  | too_many_to_keep    // The start has more arrangements than `keep` or the first rung.
  | no_room_for_tables  // There's none for one arrangement and a neighbor for each hopping bond.
  | no_room_for_start   // The tables can't keep all of the start, or hold all its sums.

pub data Refusal {
  cause: Cause,
  enough_bytes: Int?,  // The least higher memory limit that would do, if any would.
  start_line: Int?,
}

// A limit with no room for the tables is a bad option. Otherwise it's the start that's at fault.
fn Refusal.blames_the_option(self) -> Bool {
  @cause is :no_room_for_tables and @enough_bytes is not none
}

pub fn Refusal.exit_code(self) -> u8 {
  if @blames_the_option() { 2 } else { 1 }
}

pub Refusal is Shown {
  fn text(self) -> LogLine {
    message: LogLine = match @enough_bytes {
      some(bytes) if @blames_the_option() => "this model needs a --memory of at least {bytes} bytes"
      some(bytes) => "the start doesn't fit, but would in a --memory of {bytes} bytes"
      none => "the start doesn't fit in any --memory, so raise --keep or the first rung of --ladder"
    }

    if @blames_the_option() { message } else { model_file.at_line(@start_line, message) }
  }
}
