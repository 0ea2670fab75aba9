import ./calibration { calibrate }
import ./testing/model
import ./testing/samples { Sample }
import ./testing/signs { comparison_text }
import ./parse { parse }

// Returns the outlook for the last line, from the lines before it.
fn outlook_of_last(text: Str) -> Outlook {
  last = parse(text).weighings.last() else panic("there's a comparison")
  session = parse(text.trim().cut_last('\n').0)
  fit = calibrate(session).fit
  Forecaster(session, fit).outlook(last.comparison)
}

test "reversing a comparison cancels drift, and so helps more than repeating it" {
  start = "reference R 1g 0\nweight A 1g\nA vs R = 0\nA vs R = 0\n"
  repeated = outlook_of_last(start + "A vs R = 0")
  reversed = outlook_of_last(start + "R vs A = 0")
  expect repeated.total_variance.exact_text() == "5/6"
  expect reversed.total_variance.exact_text() == "5/14"
  expect reversed.is_better_than(repeated) and not repeated.is_better_than(reversed)
  expect not repeated.is_better_than(repeated)
}

test "one comparison can determine two weights" {
  start = "reference R 2g 0\nweight A 1g\nweight B 1g\nA vs B = 0\nA vs B = 0\n"
  expect outlook_of_last(start + "R vs A + B = 0").newly_determined == [1, 2]
}

test "each forecast is what solving again gives" (sample: Sample) {
  taken = sample.taken()
  for done in 0..min(taken.size, 8) {
    shorter = Sample { ..sample, steps: copy sample.steps[..done] }
    outlook = outlook_of_last(shorter.text() + "{comparison_text(taken[done])} = 0")
    before = shorter.design()
    after = before.then(taken[done])
    (count, total_variance) = model.precision(after)
    expect outlook.newly_determined.size == count - model.precision(before).0
    expect outlook.is_independent == (model.rank(after) > model.rank(before))
    expect outlook.total_variance.compare(total_variance) == 0
  }
}
