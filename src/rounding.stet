// Rounds a certificate's figures as they're quoted to a customer: an uncertainty to two significant
// digits, and a correction to the same place.
import big { Integer }
import ./fraction { Fraction, Written, power_of_ten }
import ./ratios {
  Ratio, as_written, difference, exactly, is_at_most, product, size_of, square, whole,
}

// `digits` times 10 to the power `exponent`, which is the place of the last digit that counts.
pub data Figure { digits: Integer, exponent: Int }

// `big.power` is 1 for an exponent below zero, so only one of these two counts.
spec fn shifted(digits: Int, exponent: Int) -> Ratio {
  Ratio { above: digits * big.power(10, exponent), below: big.power(10, -exponent) }
}

spec fn value_of(figure: Figure) -> Ratio { shifted(figure.digits.value(), figure.exponent) }

// The next lower number of two significant digits. Below 10 comes 9.9.
spec fn next_lower(figure: Figure) -> Ratio {
  digits = figure.digits.value()
  if digits == 10 { shifted(99, figure.exponent - 1) } else { shifted(digits - 1, figure.exponent) }
}

// It's at most half of a step in its last place from the number. In a tie, its last digit is even.
spec fn is_nearest(figure: Figure, number: Ratio) -> Bool {
  twice_error = product(whole(2), size_of(difference(value_of(figure), number)))
  one_step = shifted(1, figure.exponent)
  is_at_most(twice_error, one_step)
    and (figure.digits.value() % 2 == 0 or not is_at_most(one_step, twice_error))
}

// The value of a 1 in this place.
fn step(exponent: Int) -> Fraction {
  claim exactly(result) == shifted(1, exponent)

  Fraction {
    numerator: power_of_ten(max(exponent, 0)),
    denominator: power_of_ten(max(-exponent, 0)),
  }
}

// Fills in any zeros between the last digit and the decimal point.
pub fn Figure.written(self) -> Written {
  claim as_written(result) == value_of(self) and result.places == max(-@exponent, 0)

  Written { digits: @digits.mul(power_of_ten(max(@exponent, 0))), places: max(-@exponent, 0) }
}

// Rounds to the nearest in this place, with ties to the even digit.
pub fn round_to_place(number: Fraction, exponent: Int) -> Figure {
  claim result.exponent == exponent and is_nearest(result, exactly(number))

  steps = number.over(step(exponent))
  digits =
    steps.numerator.div_rounded(steps.denominator, :half_even) else panic("the divisor isn't zero")
  spec error = digits.value() * steps.denominator.value() - steps.numerator.value()
  prove difference(shifted(digits.value(), exponent), exactly(number)).above == error
  prove -steps.denominator.value() <= 2 * error <= steps.denominator.value()
  prove digits.value() % 2 == 0
    or -steps.denominator.value() < 2 * error < steps.denominator.value()
  Figure { digits, exponent }
}

// The square root is at most this many steps of this place.
spec fn covers(count: Int, exponent: Int, squared: Fraction) -> Bool {
  is_at_most(exactly(squared), square(shifted(count, exponent)))
}

// Whether the square root is at most this many of a step, whose square is given.
fn is_covered(squared: Fraction, count: Int, squared_step: Fraction) -> Bool {
  claim every exponent: Int {
    if exactly(squared_step) == square(shifted(1, exponent)) {
      result == covers(count, exponent, squared)
    }
  }

  limit = squared_step.times(Fraction.of(count * count, 1))
  prove every exponent: Int {
    if exactly(squared_step) == square(shifted(1, exponent)) {
      exactly(limit) == square(shifted(count, exponent))
    }
  }

  squared.compare(limit) <= 0
}

// Returns the least number of two significant digits that isn't below the square root.
pub fn root_up_to_two_digits(squared: Fraction) -> Figure {
  require squared.numerator.sign() > 0
  claim 10 <= result.digits.value() <= 99
  claim not is_at_most(exactly(squared), square(next_lower(result)))

  // The uncertainty that a customer is given is never smaller than the true one.
  claim is_at_most(exactly(squared), square(value_of(result)))

  // Each bit of a square adds 0.150515 digits to its root, so this starts within a place or two.
  bits = squared.numerator.magnitude.bit_length() - squared.denominator.magnitude.bit_length()
  var exponent = bits * 150_515 / 1_000_000 - 1
  while is_covered(squared, 99, step(exponent - 1).squared()) { exponent -= 1 }
  while not is_covered(squared, 99, step(exponent).squared()) {
    invariant not covers(99, exponent - 1, squared)

    exponent += 1
  }

  squared_step = step(exponent).squared()
  var digits = 10
  while not is_covered(squared, digits, squared_step) {
    invariant 10 <= digits <= 99
    invariant digits == 10 or not covers(digits - 1, exponent, squared)

    digits += 1
  }

  Figure { digits: Integer.from_int(digits), exponent }
}
