import server/scenarios
import ./calibration { calibrate }
import ./parse { parse }
import ./testing/certificate_model
import ./testing/reports { certificate_in, lines_under, listed, report_on }
import ./testing/runs { checked_report, hundred_gram_set }
import ./testing/trials { Trial }

fn doubts_in(lines: Str) -> Doubts {
  session = parse("reference R 1g 0\nweight A 1g\nweight B 1g\nuncertainty 1\n" + lines)
  find_doubts(session, calibrate(session), session.criteria?.deviation)
}

const no_doubts = Doubts { suspect: [], unchecked: [], barely_checked: [], leaning: Set() }

// Suspect readings.

test "a leftover of just four standard deviations isn't suspect" {
  // The leftovers are 8, -16 and 8, and their variances are 1/6, 4/6 and 1/6 of one reading's. So
  // each is 4 standard deviations if S is the root of 24, which is 4.89897...
  line = "A vs R = 48\nA vs R = 0\nA vs R = 0\n"
  expect doubts_in(line + "deviation 4.8989") == Doubts { ..no_doubts, suspect: [0, 1, 2] }
  expect doubts_in(line + "deviation 4.8990") == no_doubts

  // Here the leftovers are all 4 in size, and their variances are all 1/4.
  square = "zero unknown\nA vs R = 4\nR vs A = -4\nA vs R = -4\nR vs A = 4\n"
  expect doubts_in(square + "deviation 2").suspect.is_empty()
  expect doubts_in(square + "deviation 1.99999999999999999999").suspect == [0, 1, 2, 3]
}

test "nothing is suspect without a deviation" {
  expect doubts_in("A vs R = 1000\nA vs R = 0\nA vs R = 0").suspect.is_empty()
}

test "a slipped sign is named, and every weight has to be rechecked" with scenarios {
  input = hundred_gram_set.replace("= 0.108", "= -0.108")
  stdout = checked_report(input, "slipped-sign")
  rows = certificate_in(stdout)
  expect rows[1..=5].all(row => row.ends_with(" recheck"))
  expect rows[6..] == ["The readings disagree more than this balance should. Check y4."]
}

test "suspect readings that tie are named, and then the unchecked ones" with scenarios {
  input = """
    reference R 1g 0
    weight A 1g
    weight B 1g
    weight C 1g
    weight D 2g
    uncertainty 0.01
    deviation 0.002
    tolerance 1g 0.1
    A vs R = 0.020
    R vs A = -0.020
    R vs A = -0.020
    A vs R = 0.020
    B vs R = 0.030
    C vs R = 0.010
    skip
    B vs R = -0.030
    A vs R = 0.020
    R vs A = -0.020
    R vs A = -0.020
    A vs R = 0.020
    """

  stdout = checked_report(input, "suspects-that-tie")
  expect certificate_in(stdout)[5..] == [
    "The readings disagree more than this balance should. Check y5 and y7.",
    "No other reading checks y6.",
  ]
}

// Unchecked readings.

test "with no comparison to spare, every reading is unchecked and none is suspect" {
  expect doubts_in("deviation 0.001\nA vs R = 9\nR vs A = 9\nB vs R = 9")
    == Doubts { ..no_doubts, unchecked: [0, 1, 2], leaning: Set.of([1, 2]) }
  expect doubts_in("deviation 0.001") == no_doubts
}

test "unchecked readings are named even if no weight's formula uses them" with scenarios {
  input = """
    reference R 5g 0
    weight A 1g
    weight B 1g
    uncertainty 0.1
    A vs B = 0.2
    B vs A = -0.1
    """

  stdout = checked_report(input, "unchecked-and-unused")
  expect certificate_in(stdout)[1..]
    == ["A 1g undetermined", "B 1g undetermined", "No other reading checks y1 and y2."]
}

test "a leftover that only happens to be zero is checked" {
  expect doubts_in("A vs R = 1\nR vs A = -1\nA vs R = 1").unchecked.is_empty()
}

test "skips and an unknown zero change which readings are checked" {
  expect doubts_in("A vs R = 1\nA vs R = 1\nR vs A = 1").unchecked.is_empty()
  expect doubts_in("zero unknown\nA vs R = 1\nA vs R = 1\nA vs R = 1\nR vs A = 1").unchecked == [3]

  // Steps 1 and 2 add up to step 3, so these three check each other, but can't show the drift.
  (start, loop_of_three) = ("A vs R = 1\n", "A vs R = 1\nB vs A = 1\nB vs R = 1\n")
  expect doubts_in(start + loop_of_three).unchecked == [0]
  expect doubts_in(start + "skip\n" + loop_of_three).unchecked.is_empty()
}

// Weights that lean on a reading, which is then barely checked.

test "a weight that leans on one reading is unchecked, and the reading is named" with scenarios {
  input = """
    reference R 1g 0
    weight A 1g
    weight B 1g
    uncertainty 0.1
    deviation 0.05
    tolerance 1g 3
    A vs R = 1.0
    R vs A = -1.0
    A vs R = 1.0
    R vs A = -1.0
    B vs R = 0.5
    skip 100
    R vs B = -5.0
    """

  stdout = checked_report(input, "leaning")
  expect certificate_in(stdout)[1..] == [
    "A 1g +0.979 0.132 3 pass",
    "B 1g +0.670 0.194 3 unchecked",
    "The other readings barely check y5.",
  ]
}

test "a variance that would be just ten times as large isn't leaning" with scenarios {
  input = """
    reference R 1g 0
    weight A 1g
    weight B 1g
    uncertainty 0.1
    deviation 0.05
    tolerance 1g 3
    B vs R = 0.50
    skip 2
    R vs A = -1.02
    B vs R = 0.51
    B vs A = -0.49
    """

  stdout = checked_report(input, "just-ten-times")
  expect certificate_in(stdout)[1..] == ["A 1g +1.0175 0.1651 3 pass", "B 1g +0.5050 0.1379 3 pass"]
}

test "a reading that only the drift leans on isn't barely checked" {
  expect doubts_in("A vs R = 1\nR vs A = 1\nR vs A = 1\nA vs R = 1\nskip 1000\nA vs R = 1")
    == no_doubts
}

test "a weight passes though the drift leans on a reading" with scenarios {
  input = """
    reference R 1g 0
    weight A 1g
    uncertainty 0.1
    deviation 0.05
    tolerance 1g 3
    A vs R = 1.0
    R vs A = -1.0
    R vs A = -1.1
    A vs R = 1.0
    skip 1000
    A vs R = 1.5
    """

  stdout = checked_report(input, "drift-leans")
  expect certificate_in(stdout)[1..] == ["A 1g +1.025 0.113 3 pass"]
}

test "barely checked readings are named last, and may be suspect too" with scenarios {
  input = """
    reference R 1g 0
    weight A 1g
    weight B 1g
    uncertainty 0.1
    deviation 0.05
    tolerance 1g 3
    weight C 1g
    A vs R = 1.0
    R vs A = -1.0
    A vs R = 1.0
    R vs A = -1.0
    B vs R = 50.0
    C vs R = 0.2
    skip 100
    R vs B = -5.0
    """

  stdout = checked_report(input, "every-doubt")
  expect certificate_in(stdout)[4..] == [
    "The readings disagree more than this balance should. Check y5 and y7.",
    "No other reading checks y6.",
    "The other readings barely check y5.",
  ]
}

// All three kinds, against the slow model.

fn readings_listed(positions: [Int]) -> Text { listed(positions.map(at => "y{at + 1}")) }

pub fn expect_doubts(trial: Trial, text: Str) {
  (suspect, unchecked) = (certificate_model.most_suspect(trial), certificate_model.unchecked(trial))
  var expected = List<Text>()
  if not suspect.is_empty() {
    expected.push(
      "The readings disagree more than this balance should. Check {readings_listed(suspect)}."
    )
  }

  if not unchecked.is_empty() {
    expected.push("No other reading checks {readings_listed(unchecked)}.")
  }

  barely_checked = certificate_model.barely_checked(trial)
  if not barely_checked.is_empty() {
    expected.push("The other readings barely check {readings_listed(barely_checked)}.")
  }

  expect lines_under("Certificate", text)[trial.plain.weights() + 1..] == expected
}

test "the printed doubts are the model's" (trial: Trial) {
  expect_doubts(trial, report_on(trial.text()))
}
