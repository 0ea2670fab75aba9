import ./calibration { calibrate }
import ./parse { parse }

// A's correction is just this, and its uncertainty is the root of 3^2 + 4^2.
fn verdict_for(correction: Str, tolerance: Str) -> Verdict? {
  session = parse("""
    reference R 1g {correction}
    weight A 1g
    uncertainty 3
    deviation 4
    tolerance 1g {tolerance}
    A vs R = 0
    R vs A = 0
    R vs A = 0
    A vs R = 0
    """)

  certify(session, calibrate(session))?.assessments[1]?.verdict
}

const hair = ".000000000000000000000000000001"

test "each limit is judged on exact values, either way" {
  sign = each("+", "-")
  expect verdict_for("{sign}10", "15") == :passed
  expect verdict_for("{sign}10{hair}", "15") == :borderline
  expect verdict_for("{sign}15", "15") == :borderline
  expect verdict_for("{sign}20", "15") == :borderline
  expect verdict_for("{sign}20{hair}", "15") == :failed
  expect verdict_for("0", "14.999999999999999999999999999999") == :too_uncertain
}

test "a weight that's far enough out fails, however uncertain it is" {
  expect verdict_for("6", "1") == :too_uncertain
  expect verdict_for("6{hair}", "1") == :failed
}
