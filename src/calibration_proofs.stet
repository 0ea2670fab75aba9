// Carries the solver's guarantees over to the session. Nothing here runs.
part of calibration

spec fn row_at(position: Int, session: Session) -> [Int] {
  weighing = session.weighings.get(position) else return []
  range_list(0, unknowns_in(session)).map(at => {
    if at == session.reference {
      weighing.step
    } else if at == session.weights.size {
      1
    } else {
      sign_of(weighing.comparison, at)
    }
  })
}

spec fn is_fine_enough(places: Int, session: Session) -> Bool {
  session.certified.places <= places
    and (every weighing in session.weighings { weighing.reading.places <= places })
}

// The equations are the session's comparisons, in whole numbers of the last of these places.
spec fn states(equations: Equations, session: Session, places: Int) -> Bool {
  is_fine_enough(places, session)
    and equations.unknowns == unknowns_in(session)
    and equations.rows.size == session.weighings.size
    and (every at, weighing in session.weighings {
      is_row_for(equations.rows[at], session, weighing.comparison, weighing.step)
        and equations.targets[at].value() == target_for(weighing, session, places)
    })
}

spec fn target_for(weighing: Weighing, session: Session, places: Int) -> Int {
  in_places(weighing.reading, places)
    - sign_of(weighing.comparison, session.reference) * in_places(session.certified, places)
}

proof fn total_by_weights(side: [Size], corrections: [Int], size: Int) {
  require every at in side { at < size }
  require every i in 0..side.size {
    every j in 0..i { side[i] != side[j] }
  }

  claim total_on(side, corrections)
    == range_list(0, size)
      .sum(weight => if side.any(at => at == weight) { item(corrections, weight) } else { 0 })

  if side.last() is some(last) {
    rest = side[..side.size - 1]
    total_by_weights(rest, corrections, size)
    sum_differs_at(
      range_list(0, size),
      last,
      weight => if side.any(at => at == weight) { item(corrections, weight) } else { 0 },
      weight => if rest.any(at => at == weight) { item(corrections, weight) } else { 0 },
    )
  }
}

// An equation's row gives what the balance would read, but for the reference's part in it.
proof fn row_predicts(row: [Int], session: Session, position: Int, values: Values) {
  require 0 <= position < session.weighings.size

  spec comparison = session.weighings[position].comparison

  require is_row_for(row, session, comparison, session.weighings[position].step)

  claim predicted(session, position, values)
    == inner(row, unknowns_of(values, session))
      + sign_of(comparison, session.reference) * item(values.corrections, session.reference)

  (corrections, unknowns) = (values.corrections, unknowns_of(values, session))
  all = range_list(0, session.weights.size)
  total_by_weights(comparison.left, corrections, session.weights.size)
  total_by_weights(comparison.right, corrections, session.weights.size)
  prove total_on(comparison.left, corrections) - total_on(comparison.right, corrections)
    == all.sum(at => sign_of(comparison, at) * item(corrections, at))
  sum_differs_at(
    all,
    session.reference,
    at => item(row, at) * item(unknowns, at),
    at => sign_of(comparison, at) * item(corrections, at),
  )
  prove inner(row, unknowns)
    == all.sum(at => item(row, at) * item(unknowns, at))
      + if session.has_unknown_zero { values.zero } else { 0 }
}

// The values that have these unknowns, and this correction for the reference.
spec fn values_from(unknowns: [Int], session: Session, certified: Int) -> Values {
  Values {
    corrections: range_list(0, session.weights.size).map(at => {
      if at == session.reference { certified } else { item(unknowns, at) }
    }),
    drift: item(unknowns, session.reference),
    zero: item(unknowns, session.weights.size),
  }
}

// An unknown has no formula exactly when the comparisons can't separate it from the others.
proof fn undetermined_is_right(
  fit: Fit,
  equations: Equations,
  session: Session,
  places: Int,
  unknown: Size,
) {
  require is_solution(fit, equations),
    states(equations, session, places),
    unknown < unknowns_in(session)
  claim (fit.formulas[unknown] is none) == is_inseparable(unknown, session)

  if fit.formulas[unknown] is some(formula) {
    prove every change: Values {
      if is_unnoticed(change, session) { item(unknowns_of(change, session), unknown) == 0 }
    } by {
      unknowns = unknowns_of(change, session)
      prove every at in 0..formula.size { inner(equations.rows[at], unknowns) == 0 } by {
        row_predicts(equations.rows[at], session, at, change)
      }

      picks_out(equations.rows, exact(formula), unknowns, unknown, fit.denominator.value())
      inner_of_one(exact(formula), predictions(equations.rows, unknowns), -1, 0)
    }
  } else if fit.blind_spots.first_where(spot => hides(spot, unknown, equations)) is some(spot) {
    change = values_from(exact(spot), session, 0)
    prove unknowns_of(change, session) == exact(spot)
    prove every at in 0..session.weighings.size { predicted(session, at, change) == 0 } by {
      row_predicts(equations.rows[at], session, at, change)
    }
  }
}

spec fn account_of(fit: Fit, session: Session, places: Int) -> Account {
  certified = fit.denominator.value() * in_places(session.certified, places)
  Account {
    scale: fit.denominator.value() * big.power(10, places),
    values: values_from(exact(fit.values), session, certified),
    errors: exact(fit.residuals),
  }
}

// Writing a number with more places doesn't change it.
proof fn keeps_value(number: Written, places: Int, numerator: Int, denominator: Int) {
  require number.places <= places
  claim is_written(number, numerator, denominator)
    == (in_places(number, places) * denominator == numerator * big.power(10, places))
}

proof fn fit_explains(fit: Fit, equations: Equations, session: Session, places: Int) {
  require is_solution(fit, equations), states(equations, session, places)
  claim explains(account_of(fit, session, places), session)

  best = account_of(fit, session, places)
  prove unknowns_of(best.values, session) == exact(fit.values)
  keeps_value(session.certified, places, best.values.corrections[session.reference], best.scale)
  prove every at, weighing in session.weighings {
    is_written(weighing.reading, predicted(session, at, best.values) + best.errors[at], best.scale)
  } by {
    row_predicts(equations.rows[at], session, at, best.values)
    reading = predicted(session, at, best.values) + best.errors[at]
    (sign, denominator) = (sign_of(weighing.comparison, session.reference), fit.denominator.value())
    prove reading
      == denominator * equations.targets[at].value()
        + sign * denominator * in_places(session.certified, places)
    keeps_value(weighing.reading, places, reading, best.scale)
  }
}

proof fn target_is_reading(
  account: Account,
  equations: Equations,
  session: Session,
  places: Int,
  at: Int,
) {
  require explains(account, session),
    states(equations, session, places),
    0 <= at < session.weighings.size

  spec shift = big.power(10, places)
  spec certified = account.values.corrections[session.reference]
  spec reading = predicted(session, at, account.values) + account.errors[at]
  spec sign = sign_of(session.weighings[at].comparison, session.reference)
  claim account.scale * equations.targets[at].value() == shift * reading - shift * certified * sign

  written = session.weighings[at].reading

  // The target is the reading less the reference's part, and each of those keeps its value.
  prove equations.targets[at].value()
    == in_places(written, places) - sign * in_places(session.certified, places)
  prove in_places(written, places) * account.scale == reading * shift by {
    keeps_value(written, places, reading, account.scale)
  }
}

// Any account of the readings, moved to the equations' decimal place, meets the equations.
proof fn account_meets_equations(
  account: Account,
  equations: Equations,
  session: Session,
  places: Int,
) {
  require explains(account, session), states(equations, session, places)

  spec unknowns = times(big.power(10, places), unknowns_of(account.values, session))
  spec errors = times(big.power(10, places), account.errors)
  claim every at, row in equations.rows {
    account.scale * equations.targets[at].value() == inner(row, unknowns) + errors[at]
  } by {
    target_is_reading(account, equations, session, places, at)
    row_predicts(row, session, at, account.values)
    inner_of_multiple(row, big.power(10, places), unknowns_of(account.values, session))
  }
}

proof fn fit_is_best(fit: Fit, equations: Equations, session: Session, places: Int) {
  require is_solution(fit, equations), states(equations, session, places)
  claim is_best_fit(account_of(fit, session, places), session)

  fit_explains(fit, equations, session, places)
  prove every other: Account {
    if explains(other, session) { fits_as_well(account_of(fit, session, places), other) }
  } by {
    shift = big.power(10, places)
    errors = times(shift, other.errors)
    account_meets_equations(other, equations, session, places)
    nothing_fits_better(
      fit,
      equations,
      times(shift, unknowns_of(other.values, session)),
      other.scale,
      errors,
    )
    prove inner(errors, errors) == shift * shift * inner(other.errors, other.errors) by {
      inner_commutes(errors, other.errors)
      inner_of_multiple(other.errors, shift, other.errors)
    }
  }
}

spec fn reference_signs(session: Session) -> [Int] {
  session.weighings.map(weighing => sign_of(weighing.comparison, session.reference))
}

spec fn is_taken_from(
  estimate: Estimate,
  unknown: Int,
  fit: Fit,
  session: Session,
  scale: Int,
) -> Bool {
  formula = estimate.formula
  fit.formulas.get(unknown) is some(some(multiples))
    and formula.per_reading == multiples
    and formula.per_certified.value() == -inner(reference_signs(session), exact(multiples))
    and formula.denominator.value() == fit.denominator.value()
    and estimate.value.numerator.value() == item(exact(fit.values), unknown)
    and estimate.value.denominator.value() == scale
    and fit.covariance.get(unknown) is some(row)
    and estimate.variance.numerator.value() == item(exact(row), unknown)
    and estimate.variance.denominator.value() == fit.denominator.value()
}

proof fn estimate_is_sound(
  estimate: Estimate,
  unknown: Size,
  fit: Fit,
  equations: Equations,
  session: Session,
  places: Int,
) {
  require is_solution(fit, equations),
    states(equations, session, places),
    unknown < unknowns_in(session)
  require is_taken_from(
    estimate,
    unknown,
    fit,
    session,
    fit.denominator.value() * big.power(10, places),
  )
  claim is_sound(estimate, unknown, session)

  prove is_accounted_for(unknown, fit, equations)
  prove has_formulas_variance(estimate, session) by {
    covariance_is_of_formulas(fit, equations, unknown, unknown)
  }

  (multiples, value) = (exact(estimate.formula.per_reading), fit.values[unknown].value())
  (denominator, shift) = (fit.denominator.value(), big.power(10, places))
  prove every truth: Account {
    if explains(truth, session) {
      is_off_by_noise(estimate, item(unknowns_of(truth.values, session), unknown), truth)
    }
  } by {
    account_meets_equations(truth, equations, session, places)
    unknowns = unknowns_of(truth.values, session)
    only_noise_gets_in(
      fit,
      equations,
      unknown,
      times(shift, unknowns),
      truth.scale,
      times(shift, truth.errors),
    )
    inner_of_multiple(multiples, shift, truth.errors)
    total = denominator * item(unknowns, unknown) + inner(multiples, truth.errors)
    cross_multiplies(estimate.value, total, denominator, shift, truth.scale)
  }

  prove every truth: Account {
    if explains(truth, session) { follows_formula(estimate, truth, session) }
  } by {
    applies_to_readings(multiples, truth, equations, session, places)
    total = inner(multiples, readings_of(truth, session))
      + estimate.formula.per_certified.value() * truth.values.corrections[session.reference]
    prove truth.scale * value == shift * total
    cross_multiplies(estimate.value, total, denominator, shift, truth.scale)
  }
}

proof fn cross_multiplies(number: Fraction, total: Int, denominator: Int, shift: Int, scale: Int) {
  require number.denominator.value() == denominator * shift
  require scale * number.numerator.value() == shift * total
  claim is_ratio(number, total, denominator * scale)
}

// Multiples of the targets are the same multiples of the readings, less the reference's part.
proof fn applies_to_readings(
  multiples: [Int],
  account: Account,
  equations: Equations,
  session: Session,
  places: Int,
) {
  require explains(account, session), states(equations, session, places)
  require multiples.size == session.weighings.size

  spec shift = big.power(10, places)
  spec certified = account.values.corrections[session.reference]
  spec readings = readings_of(account, session)
  spec signs = reference_signs(session)
  claim account.scale * inner(multiples, exact(equations.targets))
    == shift * inner(multiples, readings) - shift * certified * inner(signs, multiples)

  (own, reference_part) = (times(shift, readings), times(-shift * certified, signs))
  prove every at in 0..multiples.size {
    item(own, at) + item(reference_part, at) == account.scale * item(exact(equations.targets), at)
  } by {
    target_is_reading(account, equations, session, places, at)
    prove item(own, at) == shift * (predicted(session, at, account.values) + account.errors[at])
  }

  inner_of_sum(multiples, own, reference_part, account.scale, exact(equations.targets))
  inner_of_multiple(multiples, -shift * certified, signs)
}

spec fn is_handed_on(
  finding: Finding,
  unknown: Int,
  fit: Fit,
  session: Session,
  scale: Int,
) -> Bool {
  match finding {
    :estimated(estimate) => is_taken_from(estimate, unknown, fit, session, scale)
    :undetermined => fit.formulas.get(unknown) is some(none)
    :certified(_) => false
  }
}

// Findings that hand on a checked fit of the session's equations are right about the session.
proof fn keeps_promises(
  calibration: Calibration,
  equations: Equations,
  session: Session,
  places: Int,
) {
  spec fit = calibration.fit
  spec best = account_of(fit, session, places)

  require is_solution(fit, equations), states(equations, session, places)
  require every unknown in 0..unknowns_in(session) {
    is_handed_on(finding_of(unknown, calibration, session), unknown, fit, session, best.scale)
  }

  claim is_best_fit(best, session) by { fit_is_best(fit, equations, session, places) }
  claim every unknown in 0..unknowns_in(session) {
    (finding_of(unknown, calibration, session) is :undetermined) == is_inseparable(unknown, session)
  } by {
    undetermined_is_right(fit, equations, session, places, unknown)
  }

  claim every unknown in 0..unknowns_in(session) {
    if finding_of(unknown, calibration, session) is :estimated(estimate) {
      is_sound(estimate, unknown, session)
    }
  } by {
    if finding_of(unknown, calibration, session) is :estimated(estimate) {
      estimate_is_sound(estimate, unknown, fit, equations, session, places)
    }
  }
}
