// Runs the real command on a simulated machine. A test that uses these says `with scenarios`.
import server/scenarios { CommandResult, run_command }
import ../main { with_tool }

// The smallest session that has a comparison to spare.
pub const pair = "reference R 1g +0.5\nweight A 1g\nA vs R = 2.0\nR vs A = -1.8\nA vs R = 2.3\n"

// A real set, with a weight that passes, one that's borderline and one that fails.
pub const hundred_gram_set = """
  unit mg
  reference R 100g +0.012
  uncertainty 0.030
  deviation 0.003
  tolerance 100g 0.16
  tolerance 50g 0.10
  tolerance 20g 0.08
  tolerance 10000mg 0.06
  tolerance 5g 0.05
  weight 50 50g
  weight 20 20g
  weight 20* 20g
  weight 10 10g
  weight 10* 10g
  R vs 50 + 20 + 20* + 10 = 0.012
  50 + 20 + 20* + 10* vs R = 0.091
  50 vs 20 + 20* + 10 = 0.067
  20 vs 20* = 0.108
  10 + 10* vs 20 = -0.138
  10 vs 10* = -0.089
  20* vs 10 + 10* = 0.056
  20 + 20* + 10* vs 50 = 0.051
  20* + 10 vs 20 + 10* = -0.185
  20 + 10 vs 20* + 10* = 0.018
  """

const saved_reports = embed "whole_reports/"

pub fn result_of(input: Str, options: Str = "") -> CommandResult {
  var result = CommandResult {}
  with_tool(() => { result = run_command(options, input: input) })
  result
}

pub fn saved_report(name: Str) -> Text {
  (_, saved) = saved_reports.first_where(file => file.0 == "{name}.txt") else panic("it was saved")
  saved.utf8() else panic("it's text")
}

// Expects the command to print just what's in whole_reports/NAME.txt, and returns that. A test then
// spells out only the rows that it's about, and the rest are still compared.
pub fn checked_report(input: Str, name: Str, options: Str = "") -> Text {
  stdout = saved_report(name)
  expect result_of(input, options) == CommandResult { stdout }
  stdout
}
