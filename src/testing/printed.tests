// Reads numbers back from a report, without the code that printed them.
import big { Integer }
import ../fraction { Fraction }
import ./samples { ten_to }

pub fn whole_number(text: Str) -> Integer {
  Integer.parse_decimal(text) else panic("it's a whole number")
}

// Returns a decimal's digits as a whole number, if it has just this many places.
fn digits_of(text: Str, places: Size) -> Integer? {
  (whole, decimals) = text.cut('.')
  if (decimals?.size else 0) != places { return none }
  Integer.parse_decimal(whole + (decimals else ""))
}

// Whether the text is the value in lowest terms.
pub fn is_exactly(text: Str, value: Fraction) -> Bool {
  (above, below) = text.cut('/')
  (numerator, denominator) = (whole_number(above), whole_number(below else "1"))
  numerator.mul(value.denominator) == value.numerator.mul(denominator)
    and numerator.magnitude.gcd(denominator.magnitude).to_integer().to_int() == 1
}

// Whether it's within half a step of the value, with a tie going to the even digit.
pub fn is_rounded(text: Str, value: Fraction, places: Size) -> Bool {
  digits = digits_of(text, places) else return false
  error = digits.mul(value.denominator).sub(value.numerator.mul(ten_to(places)))
  against_half = error.abs().mul_int(2).compare(value.denominator)
  against_half < 0 or (against_half == 0 and digits.shr(1).mul_int(2) == digits)
}

// Whether it's within half a step of the square root, with a tie going up.
pub fn is_root(text: Str, square: Fraction, places: Size) -> Bool {
  digits = digits_of(text, places) else return false
  scaled = square.numerator.mul(ten_to(2 * places)).mul_int(4)
  low = digits.mul_int(2).sub_int(1).pow(2).mul(square.denominator)
  high = digits.mul_int(2).add_int(1).pow(2).mul(square.denominator)
  not digits.negative
    and (digits.is_zero() or low.compare(scaled) <= 0)
    and scaled.compare(high) < 0
}

// Returns the square of a decimal that has just this many places, and no sign.
pub fn square_of(text: Str, places: Size) -> Fraction? {
  digits = try digits_of(text, places)
  if not text[0].is_digit() { return none }
  Fraction { numerator: digits.pow(2), denominator: ten_to(2 * places) }
}

// Whether it's at or above the square root, by less than a step.
pub fn is_root_rounded_up(text: Str, square: Fraction, places: Size) -> Bool {
  printed = square_of(text, places) else return false
  below = whole_number(text.replace(".", "")).sub_int(1)
  lower = Fraction { numerator: below.mul(below.abs()), denominator: printed.denominator }
  lower.compare(square) < 0 and square.compare(printed) <= 0
}

test "tells a rightly printed number from its neighbors" {
  eighth = Fraction { numerator: Integer.from_int(2), denominator: Integer.from_int(16) }
  expect ["1/8", "2/16", "-1/8", "8"].filter(text => is_exactly(text, eighth)) == ["1/8"]
  expect ["0.11", "0.12", "0.13", "-0.12", "0.125"].filter(text => is_rounded(text, eighth, 2))
    == ["0.12"]
  expect ["0.34", "0.35", "0.36", "-0.35", "0.4"].filter(text => is_root(text, eighth, 2))
    == ["0.35"]
  expect ["0.35", "0.36", "0.37", "+0.36", "0.4"].filter(
    text => is_root_rounded_up(text, eighth, 2)
  ) == ["0.36"]
}

// Returns the power of ten that a number's last significant digit stands for, if it has just two.
// The zeros that fill out a whole number don't count.
pub fn place_of_second_digit(text: Str) -> Int? {
  digits = "{whole_number(text.replace(".", ""))}"
  if not text[0].is_digit() or digits.size < 2 { return none }
  if text.cut('.').1 is some(decimals) {
    return if digits.size == 2 { -decimals.size } else { none }
  }

  if digits[2..].bytes.all(byte => byte == '0') { digits.size - 2 } else { none }
}

// Whether it has two significant digits, and is the first such number at or above the square root.
pub fn is_root_up_to_two_digits(text: Str, square: Fraction) -> Bool {
  place = place_of_second_digit(text) else return false

  // These count tenths of that place, since the number below 10 is 9.9.
  digits = "{whole_number(text.replace(".", ""))}"[..2].to_int() else panic("it has two digits")
  tenths = digits * 10
  below = if tenths == 100 { 99 } else { tenths - 10 }
  scaled = square.times(shift(2 * (1 - place)))
  Fraction.of(below * below, 1).compare(scaled) < 0
    and scaled.compare(Fraction.of(tenths * tenths, 1)) <= 0
}

// 10 to this power.
fn shift(exponent: Int) -> Fraction {
  Fraction { numerator: ten_to(max(exponent, 0)), denominator: ten_to(max(-exponent, 0)) }
}

// The same as `is_rounded`, for the place that stands for this power of ten. It has a sign unless
// it's zero.
pub fn is_rounded_at(text: Str, value: Fraction, place: Int) -> Bool {
  if text[0].is_digit() != whole_number(text.replace(".", "")).is_zero() { return false }
  if place <= 0 { return is_rounded(text, value, -place) }
  if text[0].is_digit() and text != "0" { return false }
  count = if text == "0" { text } else { text.strip_suffix("0".repeat(place)) else return false }
  is_rounded(count, value.times(shift(-place)), 0)
}

test "tells rightly rounded figures from their neighbors" {
  expect ["0.099", "0.1", "0.10", "0.100", "0.11", "+0.10"].filter(
    text => is_root_up_to_two_digits(text, Fraction.of(991, 10_000).squared())
  ) == ["0.10"]
  expect ["0.098", "0.099", "0.10"].filter(
    text => is_root_up_to_two_digits(text, Fraction.of(99, 1000).squared())
  ) == ["0.099"]
  expect ["120", "121", "130", "130.0", "140"].filter(
    text => is_root_up_to_two_digits(text, Fraction.of(121 * 121, 1))
  ) == ["130"]
  expect ["+1220", "1220", "+1225", "+1230", "+1220.0", "+122"].filter(
    text => is_rounded_at(text, Fraction.of(1225, 1), 1)
  ) == ["+1220"]
  expect ["0", "00", "-0", "+0", "-10"].filter(text => is_rounded_at(text, Fraction.of(-4, 1), 1))
    == ["0"]
}
