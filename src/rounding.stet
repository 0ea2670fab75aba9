// All of the program's rounding, which turns an exact number into a decimal to print. Where
// `places` is an Int, it may be below zero: -1 rounds to the tens. A step is a 1 in that last
// place.
import big { Integer }
import ./certificate { Assessment }
import ./fraction { Fraction, Written, power_of_ten }
import ./ratios {
  Ratio, as_written, difference, exactly, is_at_most, product, size_of, square, whole,
}

// This many steps. `big.power` is 1 for an exponent below zero, so only one of these two counts.
spec fn steps(count: Int, places: Int) -> Ratio {
  Ratio { above: count * big.power(10, -places), below: big.power(10, places) }
}

// The decimal is this many steps, and has no digit after their place but zeros before the point.
spec fn is_steps(number: Written, count: Int, places: Int) -> Bool {
  as_written(number) == steps(count, places) and number.places == max(places, 0)
}

// How many steps a decimal is, if it ends at this place.
spec fn steps_in(number: Written, places: Int) -> Int {
  number.digits.value() / big.power(10, -places)
}

// This many steps are at most half of a step from the number. In a tie, the count is even.
spec fn is_nearest(count: Int, places: Int, number: Ratio) -> Bool {
  twice_error = product(whole(2), size_of(difference(steps(count, places), number)))
  one_step = steps(1, places)
  is_at_most(twice_error, one_step) and (count % 2 == 0 or not is_at_most(one_step, twice_error))
}

// The next lower number of two significant digits. Below 10 comes 9.9.
spec fn next_lower(count: Int, places: Int) -> Ratio {
  if count == 10 { steps(99, places + 1) } else { steps(count - 1, places) }
}

// The square root is at most this many steps.
spec fn covers(count: Int, places: Int, squared: Fraction) -> Bool {
  is_at_most(exactly(squared), square(steps(count, places)))
}

fn step(places: Int) -> Fraction {
  claim exactly(result) == steps(1, places)

  Fraction { numerator: power_of_ten(max(-places, 0)), denominator: power_of_ten(max(places, 0)) }
}

// Fills in any zeros between the last step and the decimal point.
fn from_steps(take count: Integer, places: Int) -> Written {
  claim is_steps(result, count.value(), places) and steps_in(result, places) == count.value()

  if places >= 0 { return Written { digits: count, places } }
  Written { digits: count.mul(power_of_ten(-places)), places: 0 }
}

// Rounds to the nearest, with ties to the even digit.
pub fn nearest(number: Fraction, places: Int) -> Written {
  claim is_steps(result, steps_in(result, places), places)
  claim is_nearest(steps_in(result, places), places, exactly(number))

  scaled = number.over(step(places))
  count = scaled.numerator.div_rounded(scaled.denominator, :half_even)
    else panic("the divisor isn't zero")
  spec error = count.value() * scaled.denominator.value() - scaled.numerator.value()
  prove difference(steps(count.value(), places), exactly(number)).above == error
  prove -scaled.denominator.value() <= 2 * error <= scaled.denominator.value()
  prove count.value() % 2 == 0
    or -scaled.denominator.value() < 2 * error < scaled.denominator.value()
  prove is_nearest(count.value(), places, exactly(number))
  from_steps(count, places)
}

// Returns the square root, rounded to the nearest, with ties going up.
pub fn nearest_root(squared: Fraction, places: Size) -> Written {
  require not squared.numerator.negative

  // Twice the root, rounded down, says which half of the last digit the root is in.
  scaled = squared.numerator.mul(power_of_ten(places).pow(2)).mul_int(4)
  floor = scaled.div_rounded(squared.denominator, :floor) else panic("the denominator isn't zero")
  Written { digits: floor.magnitude.sqrt().to_integer().add_int(1).shr(1), places }
}

// Returns the least number with this many places that isn't below the square root.
pub fn root_rounded_up(squared: Fraction, places: Size) -> Written {
  require not squared.numerator.negative
  claim result.places == places and result.digits.value() >= 0
  claim is_at_most(exactly(squared), square(as_written(result)))

  scaled = squared.numerator.mul(power_of_ten(places)).mul(power_of_ten(places))
  floor = scaled.div_rounded(squared.denominator, :floor) else panic("the denominator isn't zero")

  // This starts at the root rounded down, so it goes up at most once.
  var digits = floor.magnitude.sqrt().to_integer()
  while digits.mul(digits).mul(squared.denominator).compare(scaled) < 0 {
    digits = digits.add_int(1)
  }

  Written { digits, places }
}

// Whether the square root is at most this many of a step, whose square is given.
fn is_covered(squared: Fraction, count: Int, squared_step: Fraction) -> Bool {
  claim every places: Int {
    if exactly(squared_step) == square(steps(1, places)) {
      result == covers(count, places, squared)
    }
  }

  limit = squared_step.times(Fraction.of(count * count, 1))
  prove every places: Int {
    if exactly(squared_step) == square(steps(1, places)) {
      exactly(limit) == square(steps(count, places))
    }
  }

  squared.compare(limit) <= 0
}

// Returns the least number of two significant digits that isn't below the square root, and the
// place of its second digit.
pub fn root_up_to_two_digits(squared: Fraction) -> (Written, Int) {
  require squared.numerator.sign() > 0
  claim any count in 10..100 {
    is_steps(result.0, count, result.1)
      and not is_at_most(exactly(squared), square(next_lower(count, result.1)))
  }

  // The uncertainty that a customer is given is never smaller than the true one.
  claim is_at_most(exactly(squared), square(as_written(result.0)))

  // Each bit of a square adds 0.150515 digits to its root, so this starts within a place or two.
  bits = squared.numerator.magnitude.bit_length() - squared.denominator.magnitude.bit_length()
  var places = 1 - bits * 150_515 / 1_000_000
  while is_covered(squared, 99, step(places + 1).squared()) { places += 1 }
  while not is_covered(squared, 99, step(places).squared()) {
    invariant not covers(99, places + 1, squared)

    places -= 1
  }

  squared_step = step(places).squared()
  var count = 10
  while not is_covered(squared, count, squared_step) {
    invariant 10 <= count <= 99
    invariant count == 10 or not covers(count - 1, places, squared)

    count += 1
  }

  (from_steps(Integer.from_int(count), places), places)
}

// Returns how many of its decimal places a number needs, to keep its exact value.
fn fewest_places(number: Written) -> Size {
  // There may be many zeros at its end, so this tries to drop them all, then half as many, and so
  // on.
  var shortest = copy number, zeros = number.places
  while zeros > 0 {
    division = shortest.digits.div_rem_truncated(power_of_ten(zeros)) else panic("it isn't zero")
    if division.remainder.is_zero() {
      shortest = Written { digits: division.quotient, places: shortest.places - zeros }
      zeros = min(zeros, shortest.places)
    } else {
      zeros /= 2
    }
  }

  shortest.places
}

// A row of the certificate, as it's printed. The uncertainty is none if it's unknown.
pub data Figures { correction: Written, uncertainty: Written? }

// Without --round, both have the same places as the rest of the report.
pub fn plain_figures(assessment: Assessment, places: Size) -> Figures {
  Figures {
    correction: nearest(assessment.correction, places),
    uncertainty: assessment.squared_uncertainty.map(squared => root_rounded_up(squared, places)),
  }
}

// With --round, a known uncertainty has two significant digits, and the correction ends at the same
// place. But the reference keeps exactly its `certified` value, even if that takes more places.
pub fn rounded_figures(assessment: Assessment, places: Size, certified: Written) -> Figures {
  squared = assessment.squared_uncertainty else return plain_figures(assessment, places)
  (uncertainty, last_place) = root_up_to_two_digits(squared)
  correction_places = if assessment.verdict is :reference {
    max(last_place, fewest_places(certified))
  } else {
    last_place
  }

  Figures { correction: nearest(assessment.correction, correction_places), uncertainty }
}
