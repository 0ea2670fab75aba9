test "reads decimals exactly" {
  expect Written.parse("12") == Written { digits: Integer.from_int(12), places: 0 }
  expect Written.parse("-0.030") == Written { digits: Integer.from_int(-30), places: 3 }
  expect Written.parse("+.5") == Written { digits: Integer.from_int(5), places: 1 }
}

test "refuses what isn't a decimal" {
  expect Written.parse(
    each("", ".", "-", "-.", ".-5", "1.2.3", "1e3", "1,5", "--1", "1 2", "1_0", "0x1", "+-1")
  ) is none
}

test "prints lowest terms" {
  expect Fraction.of(-6, 8).exact_text() == "-3/4"
  expect Fraction.of(8, 4).exact_text() == "2"
  expect Fraction.of(0, 7).exact_text() == "0"
}

test "compares by value" {
  expect Fraction.of(1, 2).compare(Fraction.of(2, 4)) == 0
  expect Fraction.of(-1, 2).compare(Fraction.of(-1, 3)) == -1
}
