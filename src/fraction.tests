fn ratio(numerator: Int, denominator: Int) -> Fraction {
  Fraction { numerator: Integer.from_int(numerator), denominator: Integer.from_int(denominator) }
}

test "reads decimals exactly" {
  expect Written.parse("12") == Written { digits: Integer.from_int(12), places: 0 }
  expect Written.parse("-0.030") == Written { digits: Integer.from_int(-30), places: 3 }
  expect Written.parse("+.5") == Written { digits: Integer.from_int(5), places: 1 }
}

test "refuses what isn't a decimal" {
  expect Written.parse(
    each("", ".", "-", "-.", ".-5", "1.2.3", "1e3", "1,5", "--1", "1 2", "1_0", "0x1", "+-1")
  ) is none
}

test "prints lowest terms" {
  expect ratio(-6, 8).exact_text() == "-3/4"
  expect ratio(8, 4).exact_text() == "2"
  expect ratio(0, 7).exact_text() == "0"
}

test "rounds ties to even, and never prints a signed zero" {
  expect ratio(1, 8).signed_text(2) == "+0.12"
  expect ratio(-3, 8).signed_text(2) == "-0.38"
  expect ratio(-1, 1000).signed_text(2) == "0.00"
  expect ratio(1, 1000).signed_text(2) == "0.00"
  expect ratio(25, 2).rounded_text(0) == "12"
}

test "rounds square roots to the nearest" {
  expect ratio(2, 1).square_root_text(4) == "1.4142"
  expect ratio(3, 1).square_root_text(4) == "1.7321"
  expect ratio(1, 16).square_root_text(1) == "0.3"
  expect ratio(0, 5).square_root_text(2) == "0.00"
}

test "rounds square roots up, however little is over" {
  expect ratio(2, 1).root_rounded_up(4).text() == "1.4143"
  expect ratio(1, 16).root_rounded_up(2).text() == "0.25"
  expect ratio(4_000_000_000_000_001, 1_000_000_000_000_000).root_rounded_up(1).text() == "2.1"
  expect ratio(1, 1_000_000_000).root_rounded_up(2).text() == "0.01"
  expect ratio(0, 5).root_rounded_up(2).text() == "0.00"
}

test "compares by value" {
  expect ratio(1, 2).compare(ratio(2, 4)) == 0
  expect ratio(-1, 2).compare(ratio(-1, 3)) == -1
}

type Places = Int where 0 <= it <= 30

test "a printed decimal reads back unchanged" (digits: Int, places: Places) {
  written = Written { digits: Integer.from_int(digits), places }
  value = Fraction { numerator: written.digits, denominator: power_of_ten(places) }
  expect Written.parse(value.signed_text(places)) == written
}
