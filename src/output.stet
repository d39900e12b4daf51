// The output is columns of numbers. Every other line begins with #, so plotting tools skip it.
import printf { format_double }
import ./progress { Ending }
import ./stepper { Report }

const column_widths = [6, 19, 11, 10, 11, 10, 10]

pub fn heading(has_variance: Bool) -> Text {
  var cells: List<Text> = ["# step", "energy", "reached", "occupancy", "kept", "discarded"]
  if has_variance { cells.push("variance") }
  line(cells)
}

pub fn row(step: Int, report: Report) -> Text {
  var cells: List<Text> = [
    "{step}",
    energy_text(report.energy),
    "{report.reached}",
    report.occupancy.to_fixed(4),
    "{report.kept}",
    format_double(report.discarded, 'e', 3),
  ]
  if report.variance is some(variance) { cells.push(format_double(variance, 'e', 3)) }
  line(cells)
}

pub table ending_note(ending: Ending) -> Str {
  :tolerance_met    => "# the tolerance was met\n"
  :tolerance_missed => "# the steps ran out before the tolerance was met\n"
  :still_falling    => "# the energy was still falling\n"
  :stopped_falling  => ""
}

pub fn pruning_note(first_step: Int) -> Text {
  "# pruning began at step {first_step}, and may have broken the start's symmetry\n"
}

pub fn end_of_rung(number: Int) -> Text { "# end of rung {number}\n" }

pub fn extrapolated(energy: F64?) -> Text {
  match energy {
    some(found) => "# extrapolated: {energy_text(found, digits: 6)} (not a bound)\n"
    none => "# extrapolated: none\n"
  }
}

pub fn conclusion(lowest_energy: F64) -> Text {
  "# lowest estimate: {energy_text(lowest_energy)}\n"
}

// Adding 0 turns -0 into 0.
fn energy_text(energy: F64, digits: Int = 12) -> Text { format_double(energy + 0.0, 'g', digits) }

fn line(cells: [Text]) -> Text {
  List.filled_by(cells.size, at => cells[at].pad_start(column_widths[at])).join(" ") + "\n"
}
