// Reads numbers back from a report, without the code that printed them.
import big { Integer }
import ./fraction { Fraction }
import ./samples { ten_to }

pub fn whole_number(text: Str) -> Integer {
  Integer.parse_decimal(text) else panic("it's a whole number")
}

// Returns a decimal's digits as a whole number, if it has just this many places.
fn digits_of(text: Str, places: Size) -> Integer? {
  (whole, decimals) = text.cut('.')
  if (decimals?.size else 0) != places { return none }
  Integer.parse_decimal(whole + (decimals else ""))
}

// Whether the text is the value in lowest terms.
pub fn is_exactly(text: Str, value: Fraction) -> Bool {
  (above, below) = text.cut('/')
  (numerator, denominator) = (whole_number(above), whole_number(below else "1"))
  numerator.mul(value.denominator) == value.numerator.mul(denominator)
    and numerator.magnitude.gcd(denominator.magnitude).to_integer().to_int() == 1
}

// Whether it's within half a step of the value, with a tie going to the even digit.
pub fn is_rounded(text: Str, value: Fraction, places: Size) -> Bool {
  digits = digits_of(text, places) else return false
  error = digits.mul(value.denominator).sub(value.numerator.mul(ten_to(places)))
  against_half = error.abs().mul_int(2).compare(value.denominator)
  against_half < 0 or (against_half == 0 and digits.shr(1).mul_int(2) == digits)
}

// Whether it's within half a step of the square root, with a tie going up.
pub fn is_root(text: Str, square: Fraction, places: Size) -> Bool {
  digits = digits_of(text, places) else return false
  scaled = square.numerator.mul(ten_to(2 * places)).mul_int(4)
  low = digits.mul_int(2).sub_int(1).pow(2).mul(square.denominator)
  high = digits.mul_int(2).add_int(1).pow(2).mul(square.denominator)
  not digits.negative
    and (digits.is_zero() or low.compare(scaled) <= 0)
    and scaled.compare(high) < 0
}

// Returns the square of a decimal that has just this many places, and no sign.
pub fn square_of(text: Str, places: Size) -> Fraction? {
  digits = try digits_of(text, places)
  if not text[0].is_digit() { return none }
  Fraction { numerator: digits.pow(2), denominator: ten_to(2 * places) }
}

// Whether it's at or above the square root, by less than a step.
pub fn is_root_rounded_up(text: Str, square: Fraction, places: Size) -> Bool {
  printed = square_of(text, places) else return false
  below = whole_number(text.replace(".", "")).sub_int(1)
  lower = Fraction { numerator: below.mul(below.abs()), denominator: printed.denominator }
  lower.compare(square) < 0 and square.compare(printed) <= 0
}

test "tells a rightly printed number from its neighbors" {
  eighth = Fraction { numerator: Integer.from_int(2), denominator: Integer.from_int(16) }
  expect ["1/8", "2/16", "-1/8", "8"].filter(text => is_exactly(text, eighth)) == ["1/8"]
  expect ["0.11", "0.12", "0.13", "-0.12", "0.125"].filter(text => is_rounded(text, eighth, 2))
    == ["0.12"]
  expect ["0.34", "0.35", "0.36", "-0.35", "0.4"].filter(text => is_root(text, eighth, 2))
    == ["0.35"]
  expect ["0.35", "0.36", "0.37", "+0.36", "0.4"].filter(
    text => is_root_rounded_up(text, eighth, 2)
  ) == ["0.36"]
}
