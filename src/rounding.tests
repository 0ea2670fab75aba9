import server/scenarios
import ./testing/certificate_model
import ./testing/model
import ./testing/printed { is_root_up_to_two_digits, is_rounded_at, place_of_second_digit }
import ./testing/reports { certificate_in, certified_cells, report_for, report_on }
import ./testing/runs { checked_report, pair, result_of }
import ./testing/samples { Number, Sample }
import ./testing/trials { Trial }

// Rounding to a given number of places.

test "rounds ties to even, and never prints a signed zero" {
  expect nearest(Fraction.of(1, 8), 2).signed_text() == "+0.12"
  expect nearest(Fraction.of(-3, 8), 2).signed_text() == "-0.38"
  expect nearest(Fraction.of(-1, 1000), 2).signed_text() == "0.00"
  expect nearest(Fraction.of(1, 1000), 2).signed_text() == "0.00"
  expect nearest(Fraction.of(25, 2), 0).text() == "12"
}

test "rounds square roots to the nearest" {
  expect nearest_root(Fraction.of(2, 1), 4).text() == "1.4142"
  expect nearest_root(Fraction.of(3, 1), 4).text() == "1.7321"
  expect nearest_root(Fraction.of(1, 16), 1).text() == "0.3"
  expect nearest_root(Fraction.of(0, 5), 2).text() == "0.00"
}

test "rounds square roots up, however little is over" {
  expect root_rounded_up(Fraction.of(2, 1), 4).text() == "1.4143"
  expect root_rounded_up(Fraction.of(1, 16), 2).text() == "0.25"
  expect root_rounded_up(Fraction.of(4_000_000_000_000_001, 1_000_000_000_000_000), 1).text()
    == "2.1"
  expect root_rounded_up(Fraction.of(1, 1_000_000_000), 2).text() == "0.01"
  expect root_rounded_up(Fraction.of(0, 5), 2).text() == "0.00"
}

type Places = Int where 0 <= it <= 30

test "a printed decimal reads back unchanged" (digits: Int, places: Places) {
  written = Written { digits: Integer.from_int(digits), places }
  value = Fraction { numerator: written.digits, denominator: power_of_ten(places) }
  expect Written.parse(nearest(value, places).signed_text()) == written
}

// The two figures of --round, by themselves.

fn number(text: Str) -> Fraction { Written.parse(text)?.value() else panic("it's a decimal") }

fn shown(uncertainty: Str) -> Text {
  root_up_to_two_digits(number(uncertainty).squared()).0.text()
}

fn beside(uncertainty: Str, correction: Str) -> Text {
  (_, places) = root_up_to_two_digits(number(uncertainty).squared())
  nearest(number(correction), places).text()
}

test "an uncertainty gets two significant digits, and no exponent" {
  expect ["0.02164", "0.00887", "0.1", "0.0997", "127"].map(text => shown(text))
    == ["0.022", "0.0089", "0.10", "0.10", "130"]
  expect ["1", "9.9", "10", "99", "100", "4500000"].map(text => shown(text))
    == ["1.0", "9.9", "10", "99", "100", "4500000"]
}

test "an uncertainty goes up, however little is over" {
  expect shown("0.021") == "0.021"
  expect shown("0.021000000000000000000000000000001") == "0.022"
  expect ["0.0991", "0.1001", "9.901", "99.01", "121"].map(text => shown(text))
    == ["0.10", "0.11", "10", "100", "130"]
  expect root_up_to_two_digits(Fraction.of(2, 1)).0.text() == "1.5"
}

test "an uncertainty may be far from 1, either way" {
  zeros = "0".repeat(each(0, 1, 19, 400, 3000))
  expect shown("0.{zeros}1") == "0.{zeros}10"
  expect shown("0.{zeros}99") == "0.{zeros}99"
  expect shown("991{zeros}") == "1000{zeros}"
}

test "a correction goes to the place of the rounded uncertainty's second digit" {
  expect beside("0.02164", "0.05700") == "0.057"
  expect beside("0.004", "1") == "1.0000"
  expect beside("0.0997", "0.1234") == "0.12"
  expect beside("99", "1234.4") == "1234"
  expect beside("99.1", "1234.4") == "1230"
  expect beside("127", "1234") == "1230"
}

test "a correction is rounded once, with ties to even and no signed zero" {
  expect ["1225", "1235", "-1225", "-1235", "1225.001", "1234.999"].map(text => beside("130", text))
    == ["1220", "1240", "-1220", "-1240", "1230", "1230"]
  expect beside("130", each("-5", "-4", "0", "5")) == "0"
  expect beside("0.13", "-0.005") == "0.00"
}

test "a number needs its places up to its last digit other than 0" {
  zeros = "0".repeat(each(0, 1, 2, 3, 7, 100))
  texts = ["0.{zeros}", "1200.{zeros}", "-0.5{zeros}", "0.016{zeros}", "1.{zeros}1"]
  expect texts.filter_map(text => Written.parse(text)).map(read => fewest_places(read))
    == [0, 0, 1, 3, zeros.size + 1]
}

// A certificate with --round.

fn rounded_rows(input: Str) -> List<Text> { certificate_in(result_of(input, "--round").stdout) }

// A weighs just what the reference does, and has about the same uncertainty.
fn twins(certified: Str, uncertainty: Str) -> Text {
  "reference R 1g {certified}\nweight A 1g\nuncertainty {uncertainty}\ndeviation 0.001\n"
    + "A vs R = 0.000\nR vs A = 0.000\nA vs R = 0.000\n"
}

test "--round gives an uncertainty two digits, and the correction the same place" with scenarios {
  input = """
    reference R 1g +0.5
    weight A 1g
    uncertainty 0.1
    deviation 0.05
    tolerance 1g 3.0
    A vs R = 2.0
    R vs A = -1.8
    A vs R = 2.3
    """

  stdout = checked_report(input, "round-two-digits", "--round")
  expect certificate_in(stdout) == ["R 1g +0.50 0.10 none reference", "A 1g +2.48 0.12 3.0 pass"]
}

test "--round never makes an uncertainty smaller" with scenarios {
  expect rounded_rows(pair + "uncertainty 0.0211\ndeviation 0.1")
    == ["R 1g +0.500 0.022 none reference", "A 1g +2.48 0.13 none no tolerance"]
}

test "with --round, each row goes by its own uncertainty" with scenarios {
  input = """
    reference R 100g +0.020
    weight A 50g
    weight B 20g
    weight C 20g
    weight D 10g
    weight E 10g
    uncertainty 0.043
    deviation 0.002
    tolerance 50g 0.10
    tolerance 20g 0.08
    tolerance 10g 0.06
    R vs A + B + C + D = 0.007
    A + B + C + E vs R = 0.008
    A vs B + C + D = 0.104
    B + C + E vs A = -0.083
    B vs C = 0.165
    D + E vs B = -0.072
    C vs D + E = -0.084
    E vs D = 0.026
    C + D vs B + E = -0.173
    """

  stdout = checked_report(input, "round-each-row", "--round")
  expect certificate_in(stdout)[1..=2]
    == ["A 50g +0.057 0.022 0.10 pass", "B 20g +0.0652 0.0089 0.08 unchecked"]
}

test "with --round, an uncertainty that reaches a power of ten still has two digits"
    with scenarios {
  input = """
    reference R 1g +0.1
    weight A 1g
    uncertainty 0.0997
    deviation 0.001
    tolerance 1g 1
    A vs R = 0.035
    R vs A = -0.035
    A vs R = 0.035
    R vs A = -0.034
    """

  stdout = checked_report(input, "round-power-of-ten", "--round")
  expect certificate_in(stdout)[1] == "A 1g +0.13 0.10 1 pass"
}

test "--round may round to the tens, with ties to even, and goes with --max-weights"
    with scenarios {
  input = """
    unit ug
    reference R 1kg +500
    weight A 1kg
    weight B 1kg
    weight C 1kg
    uncertainty 126
    deviation 10
    tolerance 1kg 1600
    A vs R = 725
    B vs R = -1735
    C vs R = -504
    R vs C = 504
    R vs B = 1735
    R vs A = -725
    """

  stdout = checked_report(input, "round-to-tens", "--round --max-weights 2")

  // The exact corrections are +1225, -1235 and -4.
  expect certificate_in(stdout)[1..]
    == ["A 1kg +1220 130 1600 pass", "B 1kg -1240 130 1600 pass", "C 1kg 0 130 1600 pass"]
}

test "--round may take more places than the rest of the report" with scenarios {
  input = """
    reference R 1g 0
    weight A 1g
    uncertainty 0.004
    deviation 0.002
    A vs R = 1
    R vs A = -1
    A vs R = 1
    """

  stdout = checked_report(input, "round-more-places", "--round")
  expect certificate_in(stdout)[0] == "R 1g 0.0000 0.0040 none reference"
}

test "--round goes from the exact correction, and not the printed one" with scenarios {
  // A is 9/26, or 0.346..., and the 0.35 that's printed for that would round to 0.4.
  input = "reference R 1g 0\nweight A 1g\nuncertainty 2\ndeviation 1\n"
    + "A vs R = 0\nR vs A = 0\nA vs R = 1\nR vs A = 0\n"
  expect rounded_rows(input)[1] == "A 1g +0.3 2.3 none no tolerance"
}

test "--round keeps the reference's certified value, in no more places than it needs"
    with scenarios {
  (certified, uncertainty, reference, other) = each(
    ("+0.012", "0.0997", "+0.012 0.10", "+0.01 0.10"),
    ("-0.00400", "0.0997", "-0.004 0.10", "0.00 0.10"),
    ("+0.50000", "0.0997", "+0.50 0.10", "+0.50 0.10"),
    ("1234", "127", "+1234 130", "+1230 130"),
    ("1230.0", "1270", "+1230 1300", "+1200 1300"),
    ("0.000", "127", "0 130", "0 130"),
  )

  expect rounded_rows(twins(certified, uncertainty))
    == ["R 1g {reference} none reference", "A 1g {other} none no tolerance"]
}

test "--round leaves a verdict that the rounded figures wouldn't give" with scenarios {
  expect rounded_rows(twins("0.876", "0.121") + "tolerance 1g 1")[1] == "A 1g +0.88 0.13 1 pass"
}

test "a rounded row may pass beside a reference that has more places" with scenarios {
  input = """
    reference R 1g +0.01200
    weight A 1g
    uncertainty 0.1
    deviation 0.06
    tolerance 1g 1
    A vs R = 0.864
    R vs A = -0.864
    A vs R = 0.864
    """

  stdout = checked_report(input, "round-beside-reference", "--round")
  expect certificate_in(stdout) == ["R 1g +0.012 0.10 none reference", "A 1g +0.88 0.13 1 pass"]
}

test "--round leaves an unknown or undetermined row as it is" with scenarios {
  input = """
    reference R 1g -0.02
    weight A 1g
    weight B 1g
    uncertainty 0.03
    tolerance 1g 0.3
    A vs R = 0.125
    R vs A = -0.120
    """

  stdout = checked_report(input, "round-unknown-rows", "--round")
  expect certificate_in(stdout)[1..=2]
    == ["A 1g +0.10500 unknown 0.3 unchecked", "B 1g undetermined"]
}

test "--round changes nothing in a file with no uncertainty" with scenarios {
  expect checked_report(pair, "pair", "--round") == result_of(pair).stdout
}

// A certificate with --round, against the slow model.

// Returns a report's lines, apart from those of the certificate's table.
fn outside_table(text: Str, sample: Sample) -> List<Text> {
  var lines = text.lines().map(line => Text(line))
  title = lines.find_where(line => line.starts_with("Certificate")) else panic("there is one")
  lines.remove_range(title + 1, title + 2 + sample.weights())
  lines
}

// The reference is shown down to this place, or to its last digit other than 0 if that's lower.
fn expect_certified(text: Str, certified: Number, place: Int) {
  var last = -certified.places, digits = certified.digits
  while last < place and digits % 10 == 0 {
    last += 1
    digits /= 10
  }

  expect is_rounded_at(text, certified.value(), min(last, place))
}

// `plain` is the report without --round.
pub fn expect_rounding(trial: Trial, plain: Str) {
  (sample, text) = (trial.sample(), report_on(trial.text(), should_round: true))
  expect outside_table(text, sample) == outside_table(plain, sample)
  for weight in 0..sample.weights() {
    (cells, before) =
      (certified_cells(weight, sample, text), certified_cells(weight, sample, plain))
    if before is ["undetermined"] | [_, "unknown", ..] {
      expect cells == before
      continue
    }

    square = certificate_model.squared_uncertainty(trial, weight) else panic("it's known")
    expect is_root_up_to_two_digits(cells[1], square) and cells[2..] == before[2..]
    place = place_of_second_digit(cells[1]) else panic("it has two digits")
    if weight == 0 {
      expect_certified(cells[0], sample.certified, place)
    } else {
      correction = model.estimate(sample, weight) else panic("it's determined")
      expect is_rounded_at(cells[0], correction, place)
    }
  }
}

test "rounding gives the model's figures, and changes nothing else" (trial: Trial) {
  expect_rounding(trial, report_on(trial.text()))
}

test "rounding changes nothing where there's no certificate" (sample: Sample) {
  expect report_on(sample.text(), should_round: true) == report_for(sample)
}
