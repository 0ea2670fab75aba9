// Exact numbers of any size: fractions with their arithmetic, and decimals as they're read and
// printed. Nothing here rounds. That's all in rounding.stet.
import big { Integer }
import ./ratios

// It isn't kept in lowest terms, so compare values with `compare`, and not with `==`.
pub data Fraction { numerator: Integer, denominator: Integer }
  where not denominator.negative and not denominator.is_zero()

// A decimal as it was read, or as it's to be printed: `digits` divided by 10 to the power `places`.
pub data Written { digits: Integer, places: Size }

pub fn power_of_ten(exponent: Size) -> Integer {
  claim result.value() == big.power(10, exponent)

  Integer.from_int(10).pow(exponent)
}

// Reads a decimal number such as 12, -0.030 or +.5.
pub fn Written.parse(text: Str) -> Written? {
  (whole, after_point) = text.cut('.')
  decimals = after_point else ""
  if not decimals.bytes.all(byte => byte.is_digit()) { return none }
  digits = try Integer.parse_decimal("{whole}{decimals}", text.size)
  Written { digits, places: decimals.size }
}

pub spec fn in_places(number: Written, places: Int) -> Int {
  number.digits.value() * big.power(10, places - number.places)
}

// Returns the number as a whole count of 10 to the power -`places`.
pub fn Written.scaled_to(self, places: Size) -> Integer {
  require places >= @places
  claim result.value() == in_places(self, places)

  @digits.mul(power_of_ten(places - @places))
}

pub fn Written.value(self) -> Fraction {
  Fraction { numerator: @digits, denominator: power_of_ten(@places) }
}

pub fn Written.text(self) -> Text {
  sign = if @digits.negative { "-" } else { "" }
  padded = @digits.magnitude.decimal().pad_start(@places + 1, '0')
  point = padded.size - @places
  if @places == 0 { "{sign}{padded}" } else { "{sign}{padded[..point]}.{padded[point..]}" }
}

// The same, with a plus sign before a number that's above zero.
pub fn Written.signed_text(self) -> Text {
  if @digits.sign() > 0 { "+{@text()}" } else { @text() }
}

// Divides by a number that's known to go in exactly.
pub fn divide_exactly(dividend: Integer, divisor: Integer) -> Integer {
  division = dividend.div_rem_truncated(divisor) else panic("the divisor isn't zero")
  if not division.remainder.is_zero() { panic("the division leaves no remainder") }
  take division.quotient
}

pub fn gcd(a: Integer, b: Integer) -> Integer { a.magnitude.gcd(b.magnitude).to_integer() }

pub fn Fraction.of(numerator: Int, denominator: Int) -> Fraction {
  require denominator > 0

  Fraction { numerator: Integer.from_int(numerator), denominator: Integer.from_int(denominator) }
}

// Returns -1, 0 or 1, as this is less than, equal to or greater than `other`.
pub fn Fraction.compare(self, other: Fraction) -> Int {
  @numerator.mul(other.denominator).compare(other.numerator.mul(@denominator))
}

pub fn Fraction.plus(self, other: Fraction) -> Fraction {
  Fraction {
    numerator: @numerator.mul(other.denominator).add(other.numerator.mul(@denominator)),
    denominator: @denominator.mul(other.denominator),
  }
}

pub fn Fraction.minus(self, other: Fraction) -> Fraction {
  @plus(Fraction { numerator: other.numerator.neg(), denominator: other.denominator })
}

pub fn Fraction.abs(self) -> Fraction {
  Fraction { numerator: @numerator.abs(), denominator: @denominator }
}

pub fn Fraction.times(self, other: Fraction) -> Fraction {
  Fraction {
    numerator: @numerator.mul(other.numerator),
    denominator: @denominator.mul(other.denominator),
  }
}

pub fn Fraction.over(self, divisor: Fraction) -> Fraction {
  require not divisor.numerator.negative, not divisor.numerator.is_zero()

  @times(Fraction { numerator: divisor.denominator, denominator: divisor.numerator })
}

pub fn Fraction.squared(self) -> Fraction {
  claim ratios.exactly(result) == ratios.square(ratios.exactly(self))

  @times(self)
}

// Returns the exact value in lowest terms, as in -3/4 or 2.
pub fn Fraction.exact_text(self) -> Text {
  common = gcd(@numerator, @denominator)
  numerator = divide_exactly(@numerator, common)
  if common == @denominator { return "{numerator}" }
  "{numerator}/{divide_exactly(@denominator, common)}"
}
