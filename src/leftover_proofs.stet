// Shows what the variance of a reading's leftover means. Nothing here runs.
part of calibration

// How much of each reading is in the fit of the one at `position`, over the fit's denominator.
spec fn fit_formula(position: Int, fit: Fit, equations: Equations) -> [Int] {
  row = equations.rows.get(position) else return []
  predictions(equations.rows, predictions(exact_rows(fit.covariance), row))
}

proof fn fit_formula_recovers(
  position: Int,
  fit: Fit,
  equations: Equations,
  session: Session,
  places: Int,
  values: [Int],
) {
  require is_solution(fit, equations), states(equations, session, places)
  require 0 <= position < session.weighings.size, values.size == equations.unknowns

  spec formula = fit_formula(position, fit, equations)
  spec row = equations.rows[position]
  claim formula.size == session.weighings.size
  claim formula[position] == own_share(position, fit, session)
  claim inner(formula, formula) == fit.denominator.value() * formula[position]
  claim inner(formula, predictions(equations.rows, values))
    == fit.denominator.value() * inner(row, values)

  prove row == row_at(position, session)

  covariance_covers_sums(fit, equations, row, values)
}

// A reading is wholly its own fit exactly when no other reading checks it.
proof fn unchecked_is_right(
  position: Int,
  fit: Fit,
  equations: Equations,
  session: Session,
  places: Int,
) {
  require is_solution(fit, equations), states(equations, session, places)
  require 0 <= position < session.weighings.size
  claim (own_share(position, fit, session) == fit.denominator.value())
    == is_unchecked(position, session)

  (formula, rows) = (fit_formula(position, fit, equations), equations.rows)
  if own_share(position, fit, session) == fit.denominator.value() {
    unknowns = predictions(exact_rows(fit.covariance), rows[position])
    fit_formula_recovers(position, fit, equations, session, places, unknowns)
    change = values_from(unknowns, session, 0)
    prove unknowns_of(change, session) == unknowns
    prove every at in 0..formula.size { predicted(session, at, change) == formula[at] } by {
      row_predicts(rows[at], session, at, change)
    }

    one_square_is_all(formula, position)
    prove shows_only_in(position, change, session)
  } else {
    prove every change: Values { not shows_only_in(position, change, session) } by {
      if shows_only_in(position, change, session) {
        unknowns = unknowns_of(change, session)
        fit_formula_recovers(position, fit, equations, session, places, unknowns)
        prove every at in 0..rows.size {
          inner(rows[at], unknowns) == predicted(session, at, change)
        } by {
          row_predicts(rows[at], session, at, change)
        }

        shown = predicted(session, position, change)
        inner_of_one(formula, predictions(rows, unknowns), position, shown)
      }
    }
  }
}

// How much of each reading is in the leftover at `position`, over the fit's denominator.
spec fn leftover_formula(position: Int, fit: Fit, equations: Equations) -> [Int] {
  range_list(0, equations.rows.size).map(at => {
    (if at == position { fit.denominator.value() } else { 0 })
      - item(fit_formula(position, fit, equations), at)
  })
}

proof fn applies_leftover_formula(position: Int, fit: Fit, equations: Equations, numbers: [Int]) {
  require 0 <= position < equations.rows.size, numbers.size == equations.rows.size

  spec formula = fit_formula(position, fit, equations)
  spec leftover = leftover_formula(position, fit, equations)
  claim inner(leftover, numbers)
    == fit.denominator.value() * numbers[position] - inner(formula, numbers)

  unit =
    range_list(0, numbers.size).map(at => if at == position { fit.denominator.value() } else { 0 })
  inner_of_sum(numbers, leftover, formula, 1, unit)
  inner_of_one(numbers, unit, position, fit.denominator.value())
  inner_commutes(numbers, leftover)
}

// Whatever the true values are, a leftover is its formula applied to the noise alone.
proof fn leftover_is_noise(
  position: Int,
  truth: Account,
  fit: Fit,
  equations: Equations,
  session: Session,
  places: Int,
) {
  require is_solution(fit, equations), states(equations, session, places)
  require explains(truth, session), 0 <= position < session.weighings.size

  spec leftover = leftover_formula(position, fit, equations)
  spec shift = big.power(10, places)
  claim truth.scale * fit.residuals[position].value() == shift * inner(leftover, truth.errors)

  (rows, targets, residuals) = (equations.rows, exact(equations.targets), exact(fit.residuals))
  (values, denominator) = (exact(fit.values), fit.denominator.value())
  prove inner(leftover, targets) == residuals[position] by {
    formula = fit_formula(position, fit, equations)
    fit_formula_recovers(position, fit, equations, session, places, values)
    picks_out(rows, residuals, predictions(exact_rows(fit.covariance), rows[position]), -1, 0)
    inner_commutes(residuals, formula)
    inner_of_sum(formula, residuals, predictions(rows, values), denominator, targets)
    prove inner(formula, targets) == inner(rows[position], values)
    applies_leftover_formula(position, fit, equations, targets)
  }

  (unknowns, noise) = (times(shift, unknowns_of(truth.values, session)), times(shift, truth.errors))
  prove inner(leftover, predictions(rows, unknowns)) == 0 by {
    fit_formula_recovers(position, fit, equations, session, places, unknowns)
    applies_leftover_formula(position, fit, equations, predictions(rows, unknowns))
  }

  account_meets_equations(truth, equations, session, places)
  inner_of_sum(leftover, predictions(rows, unknowns), noise, truth.scale, targets)
  inner_of_multiple(leftover, shift, truth.errors)
}

proof fn leftovers_are_understood(
  calibration: Calibration,
  equations: Equations,
  session: Session,
  places: Int,
) {
  spec fit = calibration.fit

  require is_solution(fit, equations), states(equations, session, places)
  require calibration.residuals.size == fit.residuals.size
  require every at, leftover in calibration.residuals {
    leftover.numerator.value() == fit.residuals[at].value()
      and leftover.denominator.value() == fit.denominator.value() * big.power(10, places)
  }

  claim every position in 0..session.weighings.size {
    has_true_variance(position, calibration, session)
  } by {
    unchecked_is_right(position, fit, equations, session, places)
    (formula, leftover) =
      (fit_formula(position, fit, equations), leftover_formula(position, fit, equations))
    denominator = fit.denominator.value()
    prove inner(leftover, leftover)
        == denominator * (denominator - own_share(position, fit, session)) by {
      fit_formula_recovers(position, fit, equations, session, places, exact(fit.values))
      applies_leftover_formula(position, fit, equations, leftover)
      applies_leftover_formula(position, fit, equations, formula)
      inner_commutes(leftover, formula)
    }

    prove every truth: Account {
      if explains(truth, session) {
        is_ratio(
          calibration.residuals[position],
          inner(leftover, truth.errors),
          denominator * truth.scale,
        )
      }
    } by {
      leftover_is_noise(position, truth, fit, equations, session, places)
    }
  }
}
