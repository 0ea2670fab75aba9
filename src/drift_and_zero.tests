// Skips keep the drift in step, and an unknown zero is solved for. The solver's own handling of
// drift is tested in calibration.tests.
import server/scenarios
import ./testing/reports { cells_for, corrections_in, lines_under, report_on }
import ./testing/runs { checked_report }
import ./testing/samples { Number, Sample, decimal, most_places }

test "a skip keeps a spoiled reading's step of drift" with scenarios {
  input = """
    reference R 1g 0
    weight A 1g
    A vs R = 2.0
    R vs A = -1.9
    skip # A vs R = 9.9, door opened
    A vs R = 2.3
    A vs R = 2.4
    """

  stdout = checked_report(input, "spoiled-reading")
  expect corrections_in(stdout)[1..]
    == ["A 1g +2.000 0.000 2", "balance drift per step +0.100 0.000 1/10"]
}

test "skips count at the start and at the end, and a weight may be named skip" with scenarios {
  input = """
    reference R 1g +0.5
    weight skip 1g
    skip
    skip vs R = 1.6
    skip 2
    skip
    R vs skip = -1.0
    skip 20
    """

  stdout = checked_report(input, "skips-at-both-ends")
  expect corrections_in(stdout)[1..]
    == ["skip 1g +2.000 unknown 2", "balance drift per step +0.100 unknown 1/10"]
}

test "an unknown zero is solved for, and a weight may be named zero" with scenarios {
  input = """
    reference R 20g +0.012
    weight A 10g
    weight zero 10g
    R vs A + zero = 0.022
    A vs zero = 0.133
    zero vs A = -0.027
    skip 3
    A + zero vs R = 0.091
    A vs zero = 0.145
    R vs A + zero = 0.037
    zero unknown
    """

  stdout = checked_report(input, "unknown-zero")
  expect corrections_in(stdout)[2] == "zero 10g -0.02012 0.00019 -161/8000"
  expect corrections_in(stdout)[4] == "balance zero at start +0.05037 0.00030 33443/664000"
}

// Returns what's reported about the weights, the leftover errors and the next comparison, when the
// balance reads too high by `offset`, and by `drift` more at each step.
fn findings_with(sample: Sample, offset: Number, drift: Number) -> List<Text> {
  (readings, steps) = (sample.readings(), sample.design().drift_steps)
  text = report_on(sample.text_with(List.filled_by(readings.size, at => {
    reading = readings[at].whole().add(offset.whole()).add(drift.whole().mul_int(steps[at]))
    decimal(reading, most_places)
  })))

  weights = List.filled_by(sample.weights(), at => cells_for("W{at}", sample, text).join(" "))
  leftovers = lines_under("Leftover errors", text).map(line => {
    if line.starts_with("y") {
      line.words().list().last_items(2).join(" ")
    } else {
      line.words().list().join(" ")
    }
  })

  weights + leftovers + lines_under("Undetermined", text) + lines_under("Next comparison", text)
}

test "with an unknown zero, neither an offset nor drift changes a finding" (
  plain: Sample,
  offset: Number,
  drift: Number,
) {
  sample = Sample { ..plain, zero: :unknown(0) }
  nothing = Number { digits: 0, places: 0 }
  expected = findings_with(sample, nothing, nothing)
  expect findings_with(sample, offset, nothing) == expected
  expect findings_with(sample, offset, drift) == expected
}
