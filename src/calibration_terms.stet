// The terms in which `calibrate` claims what it reports. Nothing here runs.
part of calibration

// As in `unknowns_of`, the reference's position stands for the drift, and the zero comes last.
pub spec fn finding_of(unknown: Int, calibration: Calibration, session: Session) -> Finding {
  if unknown == session.reference { return calibration.drift }
  if unknown == session.weights.size { return calibration.zero else :undetermined }
  calibration.corrections.get(unknown) else :undetermined
}

// The calibration gives this account's values, wherever it gives one, and its errors.
pub spec fn reports(calibration: Calibration, account: Account, session: Session) -> Bool {
  (every unknown, value in unknowns_of(account.values, session) {
    match finding_of(unknown, calibration, session) {
      :estimated(estimate) => is_ratio(estimate.value, value, account.scale)
      :undetermined => true
      :certified(_) => false
    }
  })
    and calibration.residuals.size == account.errors.size
    and (every at, error in account.errors {
      is_ratio(calibration.residuals[at], error, account.scale)
    })
}

pub spec fn is_sound(estimate: Estimate, unknown: Int, session: Session) -> Bool {
  has_formulas_variance(estimate, session)
    and (every truth: Account {
      if explains(truth, session) {
        follows_formula(estimate, truth, session)
          and is_off_by_noise(estimate, item(unknowns_of(truth.values, session), unknown), truth)
      }
    })
}

// The formula, applied to the readings and the certified correction, gives the estimate.
pub spec fn follows_formula(estimate: Estimate, account: Account, session: Session) -> Bool {
  formula = estimate.formula
  total = inner(exact(formula.per_reading), readings_of(account, session))
    + formula.per_certified.value() * item(account.values.corrections, session.reference)
  is_ratio(estimate.value, total, formula.denominator.value() * account.scale)
}

// The estimate is the true value, plus its formula applied to the errors alone.
pub spec fn is_off_by_noise(estimate: Estimate, true_value: Int, truth: Account) -> Bool {
  denominator = estimate.formula.denominator.value()
  noise = inner(exact(estimate.formula.per_reading), truth.errors)
  is_ratio(estimate.value, denominator * true_value + noise, denominator * truth.scale)
}

// The formula has a multiple of each reading, and the variance is the sum of their squares.
pub spec fn has_formulas_variance(estimate: Estimate, session: Session) -> Bool {
  (multiples, denominator) =
    (exact(estimate.formula.per_reading), estimate.formula.denominator.value())
  multiples.size == session.weighings.size
    and denominator > 0
    and is_ratio(estimate.variance, inner(multiples, multiples), denominator * denominator)
}

// One reading's variance is the sum of the squared errors, over the degrees of freedom.
// freedom_proofs.stet shows that it's right to count those from the blind spots.
pub spec fn reports_scatter(calibration: Calibration, best: Account, session: Session) -> Bool {
  freedom = session.weighings.size - (unknowns_in(session) - calibration.fit.blind_spots.size)
  variance = calibration.reading_variance else return freedom == 0
  freedom > 0
    and is_ratio(variance, inner(best.errors, best.errors), best.scale * best.scale * freedom)
}

// The share that a reading has in its own fit, over the fit's denominator.
pub spec fn own_share(position: Int, fit: Fit, session: Session) -> Int {
  row = row_at(position, session)
  inner(row, predictions(exact_rows(fit.covariance), row))
}

pub spec fn has_true_leftovers(calibration: Calibration, session: Session) -> Bool {
  calibration.residuals.size == session.weighings.size
    and (every at in 0..session.weighings.size { has_true_variance(at, calibration, session) })
}

// The leftover's variance is 1 less that share, and is zero exactly when the reading is unchecked.
pub spec fn has_true_variance(position: Int, calibration: Calibration, session: Session) -> Bool {
  fit = calibration.fit
  (own_share(position, fit, session) == fit.denominator.value()) == is_unchecked(position, session)
    and (any multiples: Multiples {
      is_leftover_formula(multiples, position, calibration, session)
    })
}

// A plain list would only hold numbers of 64 bits.
pub spec data Multiples { per_reading: List<Int> }

// Whatever the true values are, the leftover is these multiples of the readings' errors, over the
// fit's denominator. Their squares add up to 1 less the reading's own share.
pub spec fn is_leftover_formula(
  formula: Multiples,
  position: Int,
  calibration: Calibration,
  session: Session,
) -> Bool {
  (multiples, denominator) = (formula.per_reading, calibration.fit.denominator.value())
  leftover = calibration.residuals.get(position) else return false
  multiples.size == session.weighings.size
    and inner(multiples, multiples)
      == denominator * (denominator - own_share(position, calibration.fit, session))
    and (every truth: Account {
      if explains(truth, session) {
        is_ratio(leftover, inner(multiples, truth.errors), denominator * truth.scale)
      }
    })
}
