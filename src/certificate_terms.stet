// The terms in which `certify` claims what it reports. Nothing here runs.
part of certificate

// The square root of `squared` is at most, or less than, this number.
spec fn root_is_at_most(squared: Ratio, number: Ratio) -> Bool {
  number.above >= 0 and is_at_most(squared, square(number))
}

spec fn root_is_below(squared: Ratio, number: Ratio) -> Bool {
  number.above >= 0 and not is_at_most(square(number), squared)
}

// The last four rules for a verdict, for an uncertainty that's known.
spec fn verdict_by_size(correction: Ratio, squared: Ratio, tolerance: Ratio) -> Verdict {
  size = size_of(correction)
  if root_is_below(squared, difference(size, tolerance)) { return :failed }
  if not root_is_at_most(squared, quotient(tolerance, whole(3))) { return :too_uncertain }
  if root_is_at_most(squared, difference(tolerance, size)) { :passed } else { :borderline }
}

spec fn any_is_suspect(session: Session, calibration: Calibration, criteria: Criteria) -> Bool {
  any at in 0..session.weighings.size { is_suspect(at, session, calibration, criteria.deviation) }
}

// The first rule that applies. A weight leans on every unchecked reading that's in its formula.
spec fn verdict_due(
  weight: Int,
  estimate: Estimate,
  squared: Fraction?,
  tolerance: Amount?,
  session: Session,
  calibration: Calibration,
  criteria: Criteria,
) -> Verdict {
  if any_is_suspect(session, calibration, criteria) { return :recheck }
  if (any at in 0..session.weighings.size { leans_on(weight, at, session, calibration) }) {
    return :unchecked
  }

  allowed = tolerance else return :no_tolerance
  known = squared else return :too_uncertain
  verdict_by_size(exactly(estimate.value), exactly(known), as_written(allowed))
}

// It has the calibration's correction, and the uncertainty, tolerance and verdict that are due.
spec fn is_due(
  assessment: Assessment?,
  at: Int,
  session: Session,
  calibration: Calibration,
  criteria: Criteria,
) -> Bool {
  finding = calibration.corrections.get(at) else return false
  weight = session.weights.get(at) else return false
  given = assessment else return finding is :undetermined
  squared = given.squared_uncertainty
  match finding {
    :undetermined => false
    :certified(correction) => given.correction == correction
      and squared is some(known)
      and exactly(known) == square(as_written(criteria.uncertainty))
      and given.tolerance is none
      and given.verdict is :reference
    :estimated(estimate) => given.correction == estimate.value
      and is_whole_uncertainty(
        squared,
        estimate,
        share_of(weight.nominal, session, criteria),
        session,
        calibration,
        criteria.deviation,
      )
      and given.tolerance == criteria.tolerances.get(weight.nominal)
      and given.verdict
        == verdict_due(at, estimate, squared, given.tolerance, session, calibration, criteria)
  }
}

// Every value that's within the uncertainty of the correction is within the tolerance, either way.
spec fn is_surely_within(correction: Ratio, squared: Ratio, tolerance: Ratio) -> Bool {
  every possible: Ratio {
    if possible.below > 0 and is_at_most(square(difference(possible, correction)), squared) {
      is_at_most(size_of(possible), tolerance)
    }
  }
}

// What has to be true of a weight that passes, whatever the rules for a verdict are.
spec fn is_safe_to_pass(
  given: Assessment,
  at: Int,
  session: Session,
  calibration: Calibration,
  criteria: Criteria,
) -> Bool {
  calibration.corrections.get(at) is some(:estimated(estimate))
    and given.squared_uncertainty is some(squared)
    and given.tolerance is some(tolerance)
    and is_surely_within(exactly(estimate.value), exactly(squared), as_written(tolerance))
    and (every reading, multiple in estimate.formula.per_reading {
      if multiple.value() != 0 and reading < session.weighings.size {
        not is_unchecked(reading, session)
          and not is_suspect(reading, session, calibration, criteria.deviation)
      }
    })
    and (every reading in 0..session.weighings.size {
      not leans_on(at, reading, session, calibration)
    })
}
