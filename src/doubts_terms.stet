// The terms in which `find_doubts` and its helpers claim what they find. Nothing here runs.
part of doubts

// The variance of a reading's leftover, as a multiple of one reading's.
spec fn leftover_variance_of(at: Int, session: Session, calibration: Calibration) -> Ratio {
  all = calibration.fit.denominator.value()
  Ratio { above: all - own_share(at, calibration.fit, session), below: all }
}

// The square of a reading's leftover, over that leftover's variance.
spec fn misfit_of(at: Int, session: Session, calibration: Calibration) -> Ratio {
  leftover = calibration.residuals.get(at) else return whole(0)
  quotient(square(exactly(leftover)), leftover_variance_of(at, session, calibration))
}

// With `skip` in the reading's place, this weight's variance would be more than 10 times as large.
// It would gain the square of the reading's multiple in its formula, over the leftover's variance.
pub spec fn leans_on(weight: Int, at: Int, session: Session, calibration: Calibration) -> Bool {
  :estimated(estimate) = (calibration.corrections.get(weight) else :undetermined) else return false
  multiple = Ratio {
    above: item(exact(estimate.formula.per_reading), at),
    below: estimate.formula.denominator.value(),
  }

  // Without an unchecked reading, a weight that uses it would be undetermined.
  if is_unchecked(at, session) { return multiple.above != 0 }
  most_gain = product(exactly(estimate.variance), whole(10 - 1))
  not is_at_most(
    square(multiple),
    product(most_gain, leftover_variance_of(at, session, calibration)),
  )
}

// Its leftover's size is more than 4 times that leftover's own standard deviation.
pub spec fn is_suspect(
  at: Int,
  session: Session,
  calibration: Calibration,
  deviation: Amount?,
) -> Bool {
  deviation is some(known)
    and not is_unchecked(at, session)
    and not is_at_most(
      misfit_of(at, session, calibration),
      square(product(as_written(known), whole(4))),
    )
}

spec fn is_barely_checked(at: Int, session: Session, calibration: Calibration) -> Bool {
  not is_unchecked(at, session)
    and (any weight in 0..calibration.corrections.size {
      leans_on(weight, at, session, calibration)
    })
}

// Every unchecked or barely checked reading is named as such, and no other. So is every weight that
// leans on a reading. Suspect readings are named exactly if there are any.
pub spec fn are_true_doubts(
  doubts: Doubts,
  session: Session,
  calibration: Calibration,
  deviation: Amount?,
) -> Bool {
  (every at in 0..session.weighings.size { doubts.unchecked.has(at) == is_unchecked(at, session) })
    and (every at in doubts.unchecked { at < session.weighings.size })
    and (every at in 0..session.weighings.size {
      doubts.barely_checked.has(at) == is_barely_checked(at, session, calibration)
    })
    and (every at in doubts.barely_checked { at < session.weighings.size })
    and (every weight in 0..calibration.corrections.size {
      doubts.leaning.has(weight)
        == (any at in 0..session.weighings.size { leans_on(weight, at, session, calibration) })
    })
    and (every at in doubts.suspect {
      at < session.weighings.size and is_suspect(at, session, calibration, deviation)
    })
    and (every at in 0..session.weighings.size {
      if is_suspect(at, session, calibration, deviation) { not doubts.suspect.is_empty() }
    })
}

// One for each reading, which is zero exactly when the reading is unchecked.
spec fn are_leftover_variances(
  variances: [Fraction],
  session: Session,
  calibration: Calibration,
) -> Bool {
  variances.size == session.weighings.size
    and variances.size == calibration.residuals.size
    and (every at, variance in variances {
      exactly(variance) == leftover_variance_of(at, session, calibration)
        and (variance.numerator.value() == 0) == is_unchecked(at, session)
    })
}

// Of the checked readings before `end`, none has a larger misfit, and those that it names have this
// one.
spec fn is_worst_before(
  end: Int,
  worst: Worst,
  session: Session,
  calibration: Calibration,
) -> Bool {
  (worst.misfit.numerator.value() == 0 or not worst.readings.is_empty())
    and (every at in 0..end {
      if not is_unchecked(at, session) {
        misfit_of(at, session, calibration).below > 0
          and is_at_most(misfit_of(at, session, calibration), exactly(worst.misfit))
      }
    })
    and (every at in worst.readings {
      at < end
        and not is_unchecked(at, session)
        and is_at_most(exactly(worst.misfit), misfit_of(at, session, calibration))
    })
}
