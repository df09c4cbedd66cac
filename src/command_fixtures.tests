// Runs the real main on a simulated machine, for the tests of any rule.
import server/scenarios { run_command }
import ./fixtures { export_of }
import ./main

pub const command = "cells.csv --out new --places 2"

// Runs a test's commands on a machine that has an export of these grids.
pub fn with_export(grids: Str, scene: fn()) {
  scenarios.run(main.main, autostart: false, files: [("cells.csv", export_of(grids))], scene)
}

// Runs the command inside `with_export`, expects it to succeed, and returns its summary.
pub fn summary_lines(arguments: Str = command) -> List<Text> {
  result = run_command(arguments)
  expect result.exit_code == 0
  result.stdout.lines().map(line => "{line}")
}

// Does both, for a test that looks at no file.
pub fn summary_of(grids: Str) -> List<Text> {
  var lines = List<Text>()
  with_export(grids, () => { lines = summary_lines() })
  lines
}
