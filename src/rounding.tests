fn number(text: Str) -> Fraction { Written.parse(text)?.value() else panic("it's a decimal") }

fn quoted(uncertainty: Str) -> Figure { root_up_to_two_digits(number(uncertainty).squared()) }

fn shown(uncertainty: Str) -> Text { quoted(uncertainty).written().text() }

fn beside(uncertainty: Str, correction: Str) -> Text {
  round_to_place(number(correction), quoted(uncertainty).exponent).written().text()
}

test "an uncertainty gets two significant digits, and no exponent" {
  expect ["0.02164", "0.00887", "0.1", "0.0997", "127"].map(text => shown(text))
    == ["0.022", "0.0089", "0.10", "0.10", "130"]
  expect ["1", "9.9", "10", "99", "100", "4500000"].map(text => shown(text))
    == ["1.0", "9.9", "10", "99", "100", "4500000"]
}

test "an uncertainty goes up, however little is over" {
  expect shown("0.021") == "0.021"
  expect shown("0.021000000000000000000000000000001") == "0.022"
  expect ["0.0991", "0.1001", "9.901", "99.01", "121"].map(text => shown(text))
    == ["0.10", "0.11", "10", "100", "130"]
  expect root_up_to_two_digits(Fraction.of(2, 1)).written().text() == "1.5"
}

test "an uncertainty may be far from 1, either way" {
  zeros = "0".repeat(each(0, 1, 19, 400, 3000))
  expect shown("0.{zeros}1") == "0.{zeros}10"
  expect shown("0.{zeros}99") == "0.{zeros}99"
  expect shown("991{zeros}") == "1000{zeros}"
}

test "a correction goes to the place of the rounded uncertainty's second digit" {
  expect beside("0.02164", "0.05700") == "0.057"
  expect beside("0.004", "1") == "1.0000"
  expect beside("0.0997", "0.1234") == "0.12"
  expect beside("99", "1234.4") == "1234"
  expect beside("99.1", "1234.4") == "1230"
  expect beside("127", "1234") == "1230"
}

test "a correction is rounded once, with ties to even and no signed zero" {
  expect ["1225", "1235", "-1225", "-1235", "1225.001", "1234.999"].map(text => beside("130", text))
    == ["1220", "1240", "-1220", "-1240", "1230", "1230"]
  expect beside("130", each("-5", "-4", "0", "5")) == "0"
  expect beside("0.13", "-0.005") == "0.00"
}
