// Why a weight that passes is within tolerance, whatever its true value is within its uncertainty.
// Nothing here runs.
part of certificate

proof fn margin_is_enough(correction: Ratio, squared: Ratio, tolerance: Ratio) {
  require correction.below > 0, squared.below > 0, tolerance.below > 0
  require root_is_at_most(squared, difference(tolerance, size_of(correction)))
  claim is_surely_within(correction, squared, tolerance)

  margin = difference(tolerance, size_of(correction))
  prove every possible: Ratio {
    if possible.below > 0 and is_at_most(square(difference(possible, correction)), squared) {
      is_at_most(size_of(possible), tolerance)
    }
  } by {
    error = difference(possible, correction)

    // The error is at most the uncertainty, which is at most the margin.
    order_carries_on(square(error), squared, square(margin))
    roots_keep_order(error, margin)
    stays_within(possible, correction, tolerance)
  }
}

proof fn stays_within(possible: Ratio, correction: Ratio, tolerance: Ratio) {
  require possible.below > 0, correction.below > 0, tolerance.below > 0
  require is_at_most(
    size_of(difference(possible, correction)),
    difference(tolerance, size_of(correction)),
  )
  claim is_at_most(size_of(possible), tolerance)

  // Multiplied through by all three denominators, this is the triangle inequality.
  (p, c, t) = (possible.below, correction.below, tolerance.below)
  error = size_of(difference(possible, correction)).above
  (own, reported) = (size_of(possible).above, size_of(correction).above)
  prove error * t <= (tolerance.above * c - reported * t) * p
  prove own * c <= error + reported * p
}
