// Rounds a certificate's figures as they're quoted to a customer: an uncertainty to two significant
// digits, and a correction to the same place.
import big { Integer }
import ./fraction { Fraction, Written, power_of_ten }

// `digits` times 10 to the power `exponent`, which is the place of the last digit that counts.
pub data Figure { digits: Integer, exponent: Int }

// The value of a 1 in this place.
fn step(exponent: Int) -> Fraction {
  Fraction {
    numerator: power_of_ten(max(exponent, 0)),
    denominator: power_of_ten(max(-exponent, 0)),
  }
}

// Fills in any zeros between the last digit and the decimal point.
pub fn Figure.written(self) -> Written {
  Written { digits: @digits.mul(power_of_ten(max(@exponent, 0))), places: max(-@exponent, 0) }
}

// Rounds to the nearest in this place, with ties to the even digit.
pub fn round_to_place(number: Fraction, exponent: Int) -> Figure {
  steps = number.over(step(exponent))
  digits =
    steps.numerator.div_rounded(steps.denominator, :half_even) else panic("the divisor isn't zero")
  Figure { digits, exponent }
}

// Whether the square root is at most this many of a step, whose square is given.
fn is_covered(squared: Fraction, count: Int, squared_step: Fraction) -> Bool {
  squared.compare(squared_step.times(Fraction.of(count * count, 1))) <= 0
}

// Returns the least number of two significant digits that isn't below the square root.
pub fn root_up_to_two_digits(squared: Fraction) -> Figure {
  require squared.numerator.sign() > 0

  // Each bit of a square adds 0.150515 digits to its root, so this starts within a place or two.
  bits = squared.numerator.magnitude.bit_length() - squared.denominator.magnitude.bit_length()
  var exponent = bits * 150_515 / 1_000_000 - 1
  while is_covered(squared, 99, step(exponent - 1).squared()) { exponent -= 1 }
  while not is_covered(squared, 99, step(exponent).squared()) { exponent += 1 }

  squared_step = step(exponent).squared()
  var digits = 10
  while not is_covered(squared, digits, squared_step) { digits += 1 }
  Figure { digits: Integer.from_int(digits), exponent }
}
