// How far a weight's correction may be from the truth. An uncertainty is a square root, so it's
// kept as its square, which is exact.
import ./calibration { Calibration, Estimate }
import ./fraction { Fraction }
import ./session { Amount, Criteria, Micrograms, Session }

// What a standard error is multiplied by when the leftovers are all that it comes from.
table factor_in_hundredths(degrees_of_freedom: Int) -> Int {
  1       => 1397
  2       => 453
  3       => 331
  4       => 287
  5..=9   => 265
  10..=19 => 228
  else    => 213
}

// Returns the square of the weighing's part in the uncertainty, if that's known.
fn weighing_part(estimate: Estimate, calibration: Calibration, deviation: Amount?) -> Fraction? {
  if deviation is some(known) {
    var variance = known.value().squared()
    if calibration.reading_variance is some(seen) and seen.compare(variance) > 0 { variance = seen }
    return variance.times(estimate.variance).times(Fraction.of(4, 1))
  }

  // With no comparison to spare, every leftover is zero too.
  seen = try calibration.reading_variance
  if seen.numerator.is_zero() { return none }
  factor = Fraction.of(factor_in_hundredths(calibration.fit.degrees_of_freedom()), 100)
  seen.times(estimate.variance).times(factor.squared())
}

// Returns the square of the uncertainty of a weight with this estimate, if that's known.
pub fn squared_uncertainty(
  estimate: Estimate,
  nominal: Micrograms,
  session: Session,
  criteria: Criteria,
  calibration: Calibration,
) -> Fraction? {
  ratio = Fraction.of(nominal, session.weights[session.reference].nominal)
  share = criteria.uncertainty.value().times(ratio)
  share.squared().plus(try weighing_part(estimate, calibration, criteria.deviation))
}
