import server/scenarios
import ./calibration { calibrate }
import ./doubts { expect_doubts }
import ./parse { parse }
import ./rounding { expect_rounding }
import ./testing/certificate_model
import ./testing/model
import ./testing/reports { certificate_in, certified_cells, report_for, report_on }
import ./testing/runs { checked_report, hundred_gram_set }
import ./testing/trials { Trial, realistic, short_with_pauses }
import ./uncertainty { expect_uncertainties }

test "a certificate says which weights pass" with scenarios {
  stdout = checked_report(hundred_gram_set, "100g-set")
  expect certificate_in(stdout) == [
    "R 100g +0.01200 0.03000 none reference",
    "50 50g +0.03173 0.01531 0.10 pass",
    "20 20g +0.07708 0.00639 0.08 borderline",
    "20* 20g -0.02406 0.00640 0.08 pass",
    "10 10g -0.08428 0.00391 0.06 fail",
    "10* 10g +0.01578 0.00393 0.06 pass",
  ]
}

test "a certificate allows for skips and an unknown zero, and a weight may be named tolerance"
    with scenarios {
  input = """
    unit ug
    reference R 1g +5
    uncertainty 2.0001
    zero unknown
    tolerance 1g 30
    tolerance 2g +12.0
    weight A 1g
    weight tolerance 2g
    weight E 3g
    weight F 5g
    A vs R = 9
    R vs A = -2
    skip 3
    tolerance vs R + A = -10
    R + A vs tolerance = 19
    A vs R = 12
    E vs tolerance + A = 4
    tolerance + A vs E = 6
    R vs A = 1
    """

  stdout = checked_report(input, "certificate-with-skips-and-zero")
  expect certificate_in(stdout) == [
    "F 5g undetermined",
    "E 3g +11.34 7.48 none no tolerance",
    "tolerance 2g +1.42 4.83 12.0 too uncertain",
    "R 1g +5.00 2.01 none reference",
    "A 1g +10.78 2.55 30 pass",
  ]
}

test "criteria add a certificate before the advice, and change nothing else" (trial: Trial) {
  var sections = report_on(trial.text()).split_text("\n\n").map(part => Text(part))
  expect sections.remove(sections.size - 2).starts_with("Certificate, in ")
  expect sections.join("\n\n") == report_for(trial.sample())
}

// The limits between verdicts.

// A's correction is just this, and its uncertainty is the root of 3^2 + 4^2.
fn verdict_for(correction: Str, tolerance: Str) -> Verdict? {
  session = parse("""
    reference R 1g {correction}
    weight A 1g
    uncertainty 3
    deviation 4
    tolerance 1g {tolerance}
    A vs R = 0
    R vs A = 0
    R vs A = 0
    A vs R = 0
    """)

  certify(session, calibrate(session))?.assessments[1]?.verdict
}

const hair = ".000000000000000000000000000001"

test "each limit is judged on exact values, either way" {
  sign = each("+", "-")
  expect verdict_for("{sign}10", "15") == :passed
  expect verdict_for("{sign}10{hair}", "15") == :borderline
  expect verdict_for("{sign}15", "15") == :borderline
  expect verdict_for("{sign}20", "15") == :borderline
  expect verdict_for("{sign}20{hair}", "15") == :failed
  expect verdict_for("0", "14.999999999999999999999999999999") == :too_uncertain
}

test "a weight that's far enough out fails, however uncertain it is" {
  expect verdict_for("6", "1") == :too_uncertain
  expect verdict_for("6{hair}", "1") == :failed
}

test "a weight may be just on either limit of borderline" with scenarios {
  input = """
    reference R 1g 0
    weight A 1g
    weight B 1g
    weight C 1g
    weight D 1g
    A vs R = 0.010
    R vs A = -0.010
    R vs A = -0.010
    A vs R = 0.010
    B vs R = 0.011
    R vs B = -0.011
    R vs B = -0.011
    B vs R = 0.011
    C vs R = -0.020
    R vs C = 0.020
    R vs C = 0.020
    C vs R = -0.020
    D vs R = -0.021
    R vs D = 0.021
    R vs D = 0.021
    D vs R = -0.021
    tolerance 1g 0.015
    deviation 0.004
    uncertainty 0.003
    """

  stdout = checked_report(input, "borderline-limits")
  expect certificate_in(stdout)[1..] == [
    "A 1g +0.01000 0.00500 0.015 pass",
    "B 1g +0.01100 0.00500 0.015 borderline",
    "C 1g -0.02000 0.00500 0.015 borderline",
    "D 1g -0.02100 0.00500 0.015 fail",
  ]
}

// Against the slow model.

fn expect_verdicts(trial: Trial, text: Str) {
  sample = trial.sample()
  expect certified_cells(0, sample, text)[2..] == ["none", "reference"]
  for weight in 1..sample.weights() {
    if model.estimate(sample, weight) is none { continue }
    cells = certified_cells(weight, sample, text)
    expect cells[2] == (trial.tolerance_for(sample.masses()[weight])?.text() else "none")
    expect cells[3..].join(" ") == certificate_model.verdict(trial, weight)
  }
}

test "each printed tolerance and verdict is the model's" (trial: Trial) {
  expect_verdicts(trial, report_on(trial.text()))
}

test "realistic sessions get the model's certificate, and between them every verdict" {
  set_time_limit(120s)
  var seen = Set<Verdict>()
  for seed in 0..200 {
    trial = realistic(u16(seed))
    text = report_on(trial.text())
    expect_uncertainties(trial, text)
    expect_doubts(trial, text)
    expect_verdicts(trial, text)
    expect_rounding(trial, text)
    seen.extend(Verdict.all.filter(verdict => text.contains("  {verdict.words}\n")))
  }

  expect seen == Set.of(Verdict.all)
}

test "short sessions with pauses get the model's doubts and verdicts" {
  set_time_limit(120s)
  var with_barely_checked = 0
  for seed in 0..400 {
    trial = short_with_pauses(u16(seed))
    text = report_on(trial.text())
    expect_verdicts(trial, text)
    expect_doubts(trial, text)
    with_barely_checked += Int(text.contains("barely check"))
  }

  expect with_barely_checked >= 50
}
