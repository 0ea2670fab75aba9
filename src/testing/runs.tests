// Runs the real command on a simulated machine. A test that uses these says `with scenarios`.
import server/scenarios { CommandResult, run_command }
import ../main { with_tool }

// The smallest session that has a comparison to spare.
pub const pair = "reference R 1g +0.5\nweight A 1g\nA vs R = 2.0\nR vs A = -1.8\nA vs R = 2.3\n"

const saved_reports = embed "whole_reports/"

pub fn result_of(input: Str, options: Str = "") -> CommandResult {
  var result = CommandResult {}
  with_tool(() => { result = run_command(options, input: input) })
  result
}

// Expects the command to print just what's in whole_reports/NAME.txt, and returns that. A test then
// spells out only the rows that it's about, and the rest are still compared.
pub fn checked_report(input: Str, name: Str, options: Str = "") -> Text {
  (_, saved) = saved_reports.first_where(file => file.0 == "{name}.txt") else panic("it was saved")
  stdout = saved.utf8() else panic("it's text")
  expect result_of(input, options) == CommandResult { stdout }
  stdout
}
