// How far a weight's correction may be from the truth. An uncertainty is a square root, so it's
// kept as its square, which is exact.
import big { Integer }
import ./calibration { Calibration, Estimate }
import ./fraction { Fraction, power_of_ten }
import ./ratios {
  Ratio, adding_never_shrinks, as_written, exactly, is_at_most, order_carries_on, product, square,
  total, whole,
}
import ./session { Amount, Criteria, Micrograms, Session }

// The reference's uncertainty, times this nominal mass over the reference's.
pub spec fn share_of(nominal: Int, session: Session, criteria: Criteria) -> Ratio {
  ratio = Ratio { above: nominal, below: session.weights[session.reference].nominal }
  product(as_written(criteria.uncertainty), ratio)
}

// Half a unit in this decimal place.
spec fn half_of_place(places: Int) -> Ratio { Ratio { above: 1, below: 2 * big.power(10, places) } }

// An uncertainty with this square is at least half a unit in the last place of the finest reading.
pub spec fn covers_last_digit(squared: Fraction, session: Session) -> Bool {
  every finest in session.weighings {
    if (every other in session.weighings { other.reading.places <= finest.reading.places }) {
      is_at_most(square(half_of_place(finest.reading.places)), exactly(squared))
    }
  }
}

spec fn factor_for(freedom: Int) -> Ratio {
  few = [1397, 453, 331, 287].get(freedom - 1)
  hundredths =
    few else (if 5 <= freedom < 10 { 265 } else if 10 <= freedom < 20 { 228 } else { 213 })
  Ratio { above: hundredths, below: 100 }
}

// The square of b before its floor, where the uncertainty is the square root of a^2 + b^2.
spec fn squared_scatter(
  estimate: Estimate,
  calibration: Calibration,
  deviation: Amount?,
) -> Ratio? {
  multiple = exactly(estimate.variance)
  seen = if calibration.reading_variance is some(variance) { exactly(variance) } else { whole(0) }
  if deviation is some(amount) {
    known = square(as_written(amount))
    larger = if is_at_most(seen, known) { known } else { seen }
    return product(product(larger, multiple), square(whole(2)))
  }

  if seen.above == 0 { return none }
  product(product(seen, multiple), square(factor_for(calibration.fit.degrees_of_freedom())))
}

// This is the square of the weight's whole uncertainty, or none if that's unknown. It's never less
// than the square of its share of the reference's.
pub spec fn is_whole_uncertainty(
  squared: Fraction?,
  estimate: Estimate,
  share: Ratio,
  session: Session,
  calibration: Calibration,
  deviation: Amount?,
) -> Bool {
  scatter = squared_scatter(estimate, calibration, deviation) else return squared is none
  floor = square(half_of_place(session.reading_places()))
  squared is some(known)
    and exactly(known)
      == total(square(share), if is_at_most(floor, scatter) { scatter } else { floor })
    and is_at_most(square(share), exactly(known))
}

// What a standard error is multiplied by when the leftovers are all that it comes from.
table factor_in_hundredths(degrees_of_freedom: Int) -> Int {
  1       => 1397
  2       => 453
  3       => 331
  4       => 287
  5..=9   => 265
  10..=19 => 228
  else    => 213
}

// Returns the square of what the readings' scatter puts in the uncertainty, if that's known.
fn scatter_part(estimate: Estimate, calibration: Calibration, deviation: Amount?) -> Fraction? {
  require not estimate.variance.numerator.negative
  require not (calibration.reading_variance?.numerator.negative else false)

  spec due = squared_scatter(estimate, calibration, deviation)
  claim if result is some(part) {
    due == exactly(part) and part.numerator.value() >= 0
  } else {
    due is none
  }

  if deviation is some(known) {
    var variance = known.value().squared()
    if calibration.reading_variance is some(seen) and seen.compare(variance) > 0 { variance = seen }
    return variance.times(estimate.variance).times(Fraction.of(4, 1))
  }

  // With no comparison to spare, every leftover is zero too.
  seen = try calibration.reading_variance
  if seen.numerator.is_zero() { return none }
  factor = Fraction.of(factor_in_hundredths(calibration.fit.degrees_of_freedom()), 100)
  seen.times(estimate.variance).times(factor.squared())
}

// Returns the square of half the balance's last digit. A steady balance rounds every repeat the
// same way, so no number of them makes the weighing's part smaller than this.
fn last_digit_part(session: Session) -> Fraction {
  claim exactly(result) == square(half_of_place(session.reading_places()))

  halves = power_of_ten(session.reading_places()).mul_int(2)
  Fraction { numerator: Integer.from_int(1), denominator: halves }.squared()
}

// Returns the square of the uncertainty of a weight with this estimate, if that's known.
pub fn squared_uncertainty(
  estimate: Estimate,
  nominal: Micrograms,
  session: Session,
  criteria: Criteria,
  calibration: Calibration,
) -> Fraction? {
  claim is_whole_uncertainty(
    result,
    estimate,
    share_of(nominal, session, criteria),
    session,
    calibration,
    criteria.deviation,
  )
  claim if result is some(known) { covers_last_digit(known, session) }

  ratio = Fraction.of(nominal, session.weights[session.reference].nominal)
  share = criteria.uncertainty.value().times(ratio)
  scatter = try scatter_part(estimate, calibration, criteria.deviation)
  floor = last_digit_part(session)
  weighing_part = if floor.compare(scatter) <= 0 { scatter } else { floor }
  proof adding_never_shrinks(square(exactly(share)), exactly(weighing_part))
  squared = share.squared().plus(weighing_part)
  prove is_at_most(exactly(floor), exactly(squared)) by {
    adding_never_shrinks(exactly(weighing_part), square(exactly(share)))
    order_carries_on(exactly(floor), exactly(weighing_part), exactly(squared))
  }

  squared
}
