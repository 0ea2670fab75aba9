test "reads decimals exactly" {
  expect Written.parse("12") == Written { digits: Integer.from_int(12), places: 0 }
  expect Written.parse("-0.030") == Written { digits: Integer.from_int(-30), places: 3 }
  expect Written.parse("+.5") == Written { digits: Integer.from_int(5), places: 1 }
}

test "refuses what isn't a decimal" {
  expect Written.parse(
    each("", ".", "-", "-.", ".-5", "1.2.3", "1e3", "1,5", "--1", "1 2", "1_0", "0x1", "+-1")
  ) is none
}

test "prints lowest terms" {
  expect Fraction.of(-6, 8).exact_text() == "-3/4"
  expect Fraction.of(8, 4).exact_text() == "2"
  expect Fraction.of(0, 7).exact_text() == "0"
}

test "rounds ties to even, and never prints a signed zero" {
  expect Fraction.of(1, 8).signed_text(2) == "+0.12"
  expect Fraction.of(-3, 8).signed_text(2) == "-0.38"
  expect Fraction.of(-1, 1000).signed_text(2) == "0.00"
  expect Fraction.of(1, 1000).signed_text(2) == "0.00"
  expect Fraction.of(25, 2).rounded_text(0) == "12"
}

test "rounds square roots to the nearest" {
  expect Fraction.of(2, 1).square_root_text(4) == "1.4142"
  expect Fraction.of(3, 1).square_root_text(4) == "1.7321"
  expect Fraction.of(1, 16).square_root_text(1) == "0.3"
  expect Fraction.of(0, 5).square_root_text(2) == "0.00"
}

test "rounds square roots up, however little is over" {
  expect Fraction.of(2, 1).root_rounded_up(4).text() == "1.4143"
  expect Fraction.of(1, 16).root_rounded_up(2).text() == "0.25"
  expect Fraction.of(4_000_000_000_000_001, 1_000_000_000_000_000).root_rounded_up(1).text()
    == "2.1"
  expect Fraction.of(1, 1_000_000_000).root_rounded_up(2).text() == "0.01"
  expect Fraction.of(0, 5).root_rounded_up(2).text() == "0.00"
}

test "compares by value" {
  expect Fraction.of(1, 2).compare(Fraction.of(2, 4)) == 0
  expect Fraction.of(-1, 2).compare(Fraction.of(-1, 3)) == -1
}

type Places = Int where 0 <= it <= 30

test "a printed decimal reads back unchanged" (digits: Int, places: Places) {
  written = Written { digits: Integer.from_int(digits), places }
  value = Fraction { numerator: written.digits, denominator: power_of_ten(places) }
  expect Written.parse(value.signed_text(places)) == written
}
