// Runs the real main on a simulated machine, and reads what it prints.
import server/scenarios { CommandResult, run_command }
import ../main
import ./models { pair }

// The machine has one file, which is called "pair".
pub fn with_tool(scene: fn()) {
  scenarios.run(main.main, autostart: false, files: [("pair", pair)], scene)
}

pub fn column(stdout: Str, index: Int) -> List<Text> {
  stdout.lines()
    .filter(line => not line.starts_with("#"))
    .map(line => "{line.words().list()[index]}")
}

// The rows are all that's printed below the heading.
pub fn expect_rows(options: Str, model: Str, rows: Str, more_columns: Str = "") {
  heading = "# step              energy     reached  occupancy        kept  discarded{more_columns}"
  with_tool(() => {
    expect run_command(options, input: model) == CommandResult { stdout: "{heading}\n{rows}\n" }
  })
}

pub fn expect_measured_rows(options: Str, model: Str, rows: Str) {
  expect_rows(options, model, rows, more_columns: "   variance")
}
