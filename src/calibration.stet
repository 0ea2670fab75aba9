// Turns a session into a correction for each weight. Each comparison is modeled as
//
//     reading = corrections on the left - corrections on the right + step * drift + zero + error
//
// The reference's correction is known, so it moves over to the readings' side. The zero is 0,
// unless the session says that it's unknown.
part calibration_terms, calibration_proofs, leftover_proofs

import big { Integer }
import ./algebra {
  inner_commutes, inner_of_multiple, inner_of_one, inner_of_sum, one_square_is_all, picks_out,
  times,
}
import ./balance {
  Account, Values, explains, fits_as_well, is_best_fit, is_inseparable, is_ratio, is_unchecked,
  is_unnoticed, is_written, predicted, readings_of, shows_only_in, total_on, unknowns_in,
  unknowns_of,
}
import ./fraction { Fraction, Written, in_places, power_of_ten }
import ./least_squares { Equations, Fit }
import ./session { Comparison, Session, Weighing, is_fair }
import ./sums { dot, dot_big, exact, inner, item, predictions }
import ./unknowns {
  Quantity, equation_row, is_row_for, quantities_among, sign_of, unknown_count, unknown_for,
}
import ./verify {
  hides, is_accounted_for, is_solution, nothing_fits_better, only_noise_gets_in,
  covariance_covers_sums, covariance_is_of_formulas, exact_rows,
}

// A sum of multiples of each reading and of the certified correction, over a denominator.
pub data Formula { per_reading: List<Integer>, per_certified: Integer, denominator: Integer }

// The variance is a multiple of one reading's.
pub data Estimate { value: Fraction, formula: Formula, variance: Fraction }

pub type Finding = certified(Fraction) | estimated(Estimate) | undetermined

pub data Calibration {
  // One for each of the session's weights.
  corrections: List<Finding>,
  // From one step to the next.
  drift: Finding,
  // What the empty balance would read at step 0, if the session says that's unknown.
  zero: Finding?,
  // The undetermined quantities, in the groups that the comparisons can't separate.
  confounded: List<List<Quantity>>,
  // Each reading, minus what the corrections, the drift and the zero predict for it.
  residuals: List<Fraction>,
  // Estimated from the residuals, if there are more comparisons than the solution needs.
  reading_variance: Fraction?,
  fit: Fit,
}

pub fn Calibration.finding(self, quantity: Quantity) -> read Finding {
  match quantity {
    :weight(at) => @corrections[at]
    :drift => @drift
    :zero => @zero else panic("the zero is only asked for if it's unknown")
  }
}

fn sign_in(comparison: Comparison, weight: Size) -> Int {
  if comparison.left.has(weight) { 1 } else if comparison.right.has(weight) { -1 } else { 0 }
}

// The most decimal places that any of the session's numbers has.
pub fn finest_places(session: Session) -> Size {
  claim is_fine_enough(result, session)

  max(session.certified.places, session.reading_places())
}

// The targets are whole numbers of the last of these decimal places.
fn equations_of(session: Session, places: Size) -> Equations {
  proved require is_fine_enough(places, session)
  claim states(result, session, places)

  certified = session.certified.scaled_to(places)
  var rows = List<List<Int>>(), targets = List<Integer>()
  for position, weighing in session.weighings {
    invariant rows.size == position and targets.size == position
    invariant every at in 0..position {
      is_row_for(rows[at], session, session.weighings[at].comparison, session.weighings[at].step)
        and targets[at].value() == target_for(session.weighings[at], session, places)
    }

    reference_part = certified.mul_int(sign_in(weighing.comparison, session.reference))
    rows.push(equation_row(session, weighing.comparison, weighing.step))
    targets.push(weighing.reading.scaled_to(places).sub(reference_part))
  }

  Equations { unknowns: unknown_count(session), rows, targets }
}

// `scale` is the denominator that puts the fit's values in the session's unit.
fn finding_for(quantity: Quantity, session: Session, fit: Fit, scale: Integer) -> Finding {
  claim if unknown_for(quantity, session) is some(unknown) {
    is_handed_on(result, unknown, fit, session, scale.value())
  } else {
    result is :certified(kept)
      and kept.numerator.value() == session.certified.digits.value()
      and kept.denominator.value() == big.power(10, session.certified.places)
  }

  unknown = unknown_for(quantity, session) else return :certified(session.certified.value())
  per_reading = fit.formulas[unknown] else return :undetermined
  signs = session.weighings.map(weighing => sign_in(weighing.comparison, session.reference))
  prove signs == reference_signs(session)
  per_certified = dot(signs, per_reading).neg()
  :estimated(Estimate {
    value: Fraction { numerator: fit.values[unknown], denominator: scale },
    formula: Formula { per_reading, per_certified, denominator: fit.denominator },
    variance: Fraction {
      numerator: fit.covariance[unknown][unknown],
      denominator: fit.denominator,
    },
  })
}

fn reading_variance(fit: Fit, scale: Integer) -> Fraction? {
  claim (result is none) == (fit.degrees_of_freedom() == 0)
  claim if result is some(variance) {
    fit.degrees_of_freedom() > 0
      and variance.numerator.value() == inner(exact(fit.residuals), exact(fit.residuals))
      and variance.denominator.value() == scale.value() * scale.value() * fit.degrees_of_freedom()
  }

  if fit.degrees_of_freedom() == 0 { return none }
  Fraction {
    numerator: dot_big(fit.residuals, fit.residuals),
    denominator: scale.mul(scale).mul_int(fit.degrees_of_freedom()),
  }
}

// Returns the variance of a reading's leftover, as a multiple of one reading's. That's 1, less the
// share that the reading has in its own fit.
pub fn leftover_variance(session: Session, fit: Fit, position: Size) -> Fraction {
  claim result.numerator.value() == fit.denominator.value() - own_share(position, fit, session)
  claim result.denominator.value() == fit.denominator.value()

  weighing = session.weighings[position]
  row = equation_row(session, weighing.comparison, weighing.step)
  prove row == row_at(position, session)
  spec covariances = predictions(exact_rows(fit.covariance), row)
  var share = Integer.from_int(0)
  for unknown, factor in row {
    invariant share.value()
      == range_list(0, unknown).sum(at => item(row, at) * item(covariances, at))

    // Most comparisons use few of the weights, so this saves most of the work.
    if factor != 0 {
      share = share.add(dot(row, fit.covariance[unknown]).mul_int(factor))
      proof inner_commutes(row, exact(fit.covariance[unknown]))
    }
  }

  Fraction { numerator: fit.denominator.sub(share), denominator: fit.denominator }
}

pub fn calibrate(session: Session) -> Calibration {
  // The reference keeps exactly its certified value.
  claim result.corrections.size == session.weights.size
  claim result.corrections[session.reference] is :certified(kept)
    and kept.numerator.value() == session.certified.digits.value()
    and kept.denominator.value() == big.power(10, session.certified.places)

  // A weight is undetermined exactly when the comparisons can't separate it from other weights,
  // from drift or from an unknown zero. The same goes for the drift and the zero.
  claim (result.zero is not none) == session.has_unknown_zero
  claim every unknown in 0..unknowns_in(session) {
    (finding_of(unknown, result, session) is :undetermined) == is_inseparable(unknown, session)
  }

  // The corrections, the drift, the zero, the leftover errors and their scatter are those of a best
  // fit to the readings.
  claim any best: Account {
    is_best_fit(best, session)
      and reports(result, best, session)
      and reports_scatter(result, best, session)
  }

  // Each formula gives its value, and has the variance that's reported. Whatever the true values
  // are, no other weight gets into it, and nor does the drift or an unknown zero.
  claim every unknown in 0..unknowns_in(session) {
    if finding_of(unknown, result, session) is :estimated(estimate) {
      is_sound(estimate, unknown, session)
    }
  }

  // Each leftover has the variance that `leftover_variance` gives, which is zero exactly when no
  // other reading checks it.
  claim has_true_leftovers(result, session)

  // The blind spots and covariances that the report and the planner use are this session's.
  claim any equations: Equations {
    states(equations, session, finest_places(session)) and is_solution(result.fit, equations)
  }

  places = finest_places(session)
  equations = equations_of(session, places)
  fit = least_squares.solve(equations)
  scale = fit.denominator.mul(power_of_ten(places))

  calibration = Calibration {
    corrections: List.filled_by(session.weights.size, at => {
      finding_for(:weight(at), session, fit, scale)
    }),
    drift: finding_for(:drift, session, fit, scale),
    zero: if session.has_unknown_zero { finding_for(:zero, session, fit, scale) } else { none },
    confounded: fit.confounded_groups().map(group => quantities_among(group, session)),
    residuals: fit.residuals.map(numerator => Fraction { numerator, denominator: scale }),
    reading_variance: reading_variance(fit, scale),
    fit,
  }

  spec best = account_of(calibration.fit, session, places)
  prove reports(calibration, best, session) and reports_scatter(calibration, best, session)
  proof keeps_promises(calibration, equations, session, places)
  proof leftovers_are_understood(calibration, equations, session, places)
  calibration
}
