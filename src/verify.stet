// Checks a fit against its equations, without trusting the elimination that found it.
// The parts prove what follows for a fit that passes.
part best_fit_proofs, covariance_proofs, freedom_proofs

import big { Integer }
import ./algebra {
  combination, inner_commutes, inner_of_one, inner_of_sum, picks_out, squares_bound_product,
  transposes,
}
import ./least_squares { Equations, Fit }
import ./sums { column_of, dot, dot_big, exact, inner, item, predictions }

pub spec fn is_solution(fit: Fit, equations: Equations) -> Bool {
  fit.denominator.value() > 0
    and fit.values.size == equations.unknowns
    and fit.formulas.size == equations.unknowns
    and has_true_residuals(fit, equations)
    and meets_normal_equations(fit, equations)
    and (every unknown in 0..equations.unknowns { is_accounted_for(unknown, fit, equations) })
    and has_true_blind_spots(fit, equations)
    and has_true_covariance(fit, equations)
}

pub spec fn has_true_residuals(fit: Fit, equations: Equations) -> Bool {
  fit.residuals.size == equations.rows.size
    and (every at in 0..equations.rows.size {
      fit.residuals[at].value() + inner(equations.rows[at], exact(fit.values))
        == fit.denominator.value() * equations.targets[at].value()
    })
}

pub spec fn meets_normal_equations(fit: Fit, equations: Equations) -> Bool {
  every unknown in 0..equations.unknowns {
    inner(column_of(equations.rows, unknown), exact(fit.residuals)) == 0
  }
}

// An unknown has a formula that gives its value and takes in no other unknown, or else it can be
// changed without any equation noticing.
pub spec fn is_accounted_for(unknown: Int, fit: Fit, equations: Equations) -> Bool {
  0 <= unknown < fit.formulas.size and unknown < fit.values.size and match fit.formulas[unknown] {
    some(formula) => isolates(formula, unknown, fit.denominator, equations)
      and inner(exact(formula), exact(equations.targets)) == fit.values[unknown].value()
    none => any spot in fit.blind_spots { hides(spot, unknown, equations) }
  }
}

pub spec fn isolates(
  formula: [Integer],
  unknown: Int,
  scale: Integer,
  equations: Equations,
) -> Bool {
  formula.size == equations.rows.size
    and (every other in 0..equations.unknowns {
      inner(column_of(equations.rows, other), exact(formula))
        == if other == unknown { scale.value() } else { 0 }
    })
}

pub spec fn hides(change: [Integer], unknown: Int, equations: Equations) -> Bool {
  change.size == equations.unknowns
    and 0 <= unknown < change.size
    and change[unknown].value() != 0
    and (every row in equations.rows { inner(row, exact(change)) == 0 })
}

// No equation notices a blind spot, and each has an anchor that the others leave alone.
pub spec fn has_true_blind_spots(fit: Fit, equations: Equations) -> Bool {
  fit.anchors.size == fit.blind_spots.size
    and (every at, anchor in fit.anchors {
      hides(fit.blind_spots[at], anchor, equations)
        and (every other, spot in fit.blind_spots {
          item(exact(spot), anchor) == if other == at { fit.denominator.value() } else { 0 }
        })
    })
}

pub spec fn has_true_covariance(fit: Fit, equations: Equations) -> Bool {
  fit.covariance.size == equations.unknowns
    and (every row in fit.covariance { row.size == equations.unknowns })
    and (every a in 0..equations.unknowns {
      every b in 0..a { fit.covariance[a][b].value() == fit.covariance[b][a].value() }
    })
    and (every unknown, row in fit.covariance { inverts(row, unknown, fit, equations) })
}

// This row of the covariance, times the normal matrix, is that row of the identity matrix, less
// what the blind spots hide. It also makes the unknown's formula, if that has one.
pub spec fn inverts(row: [Integer], unknown: Int, fit: Fit, equations: Equations) -> Bool {
  shares = predictions(equations.rows, exact(row))
  (every other in 0..equations.unknowns {
    inner(column_of(equations.rows, other), shares) + hidden_part(fit, other, unknown)
      == if other == unknown { fit.denominator.value() } else { 0 }
  })
    and (if fit.formulas.get(unknown) is some(some(formula)) {
      exact(formula) == shares
    } else {
      true
    })
}

// How far the blind spot with this anchor moves an unknown, or 0 if it isn't an anchor.
pub spec fn hidden_part(fit: Fit, anchor: Int, unknown: Int) -> Int {
  at = fit.anchors.find_where(each_anchor => each_anchor == anchor) else return 0
  spot = fit.blind_spots.get(at) else return 0
  item(exact(spot), unknown)
}

pub fn verify(fit: Fit, equations: Equations) -> Bool {
  claim if result { is_solution(fit, equations) }

  if fit.denominator.negative or fit.denominator.is_zero() { return false }
  if fit.values.size != equations.unknowns { return false }
  if fit.formulas.size != equations.unknowns { return false }
  if not verify_residuals(fit, equations) { return false }
  if not verify_normal_equations(fit, equations) { return false }
  for unknown in 0..equations.unknowns {
    if not verify_unknown(unknown, fit, equations) { return false }
  }

  verify_blind_spots(fit, equations) and verify_covariance(fit, equations)
}

fn verify_residuals(fit: Fit, equations: Equations) -> Bool {
  require fit.values.size == equations.unknowns
  claim if result { has_true_residuals(fit, equations) }

  if fit.residuals.size != equations.rows.size { return false }
  for at, row in equations.rows {
    rebuilt = fit.residuals[at].add(dot(row, fit.values))
    if rebuilt.compare(fit.denominator.mul(equations.targets[at])) != 0 { return false }
  }

  true
}

fn verify_normal_equations(fit: Fit, equations: Equations) -> Bool {
  require fit.residuals.size == equations.rows.size
  claim if result { meets_normal_equations(fit, equations) }

  for unknown in 0..equations.unknowns {
    if not dot(equations.column(unknown), fit.residuals).is_zero() { return false }
  }

  true
}

fn verify_unknown(unknown: Size, fit: Fit, equations: Equations) -> Bool {
  require unknown < fit.formulas.size, unknown < fit.values.size
  claim if result { is_accounted_for(unknown, fit, equations) }

  if fit.formulas[unknown] is some(formula) {
    return verify_isolates(formula, unknown, fit.denominator, equations)
      and dot_big(formula, equations.targets).compare(fit.values[unknown]) == 0
  }

  for spot in fit.blind_spots {
    if verify_hides(spot, unknown, equations) { return true }
  }

  false
}

fn verify_isolates(
  formula: [Integer],
  unknown: Size,
  scale: Integer,
  equations: Equations,
) -> Bool {
  claim if result { isolates(formula, unknown, scale, equations) }

  if formula.size != equations.rows.size { return false }
  for other in 0..equations.unknowns {
    share = dot(equations.column(other), formula)
    if share.compare(scale.mul_int(Int(other == unknown))) != 0 { return false }
  }

  true
}

fn verify_hides(change: [Integer], unknown: Size, equations: Equations) -> Bool {
  claim if result { hides(change, unknown, equations) }

  if change.size != equations.unknowns or unknown >= change.size { return false }
  if change[unknown].is_zero() { return false }
  for row in equations.rows {
    if not dot(row, change).is_zero() { return false }
  }

  true
}

fn verify_blind_spots(fit: Fit, equations: Equations) -> Bool {
  claim if result { has_true_blind_spots(fit, equations) }

  if fit.anchors.size != fit.blind_spots.size { return false }
  for at, anchor in fit.anchors {
    if not verify_hides(fit.blind_spots[at], anchor, equations) { return false }
    for other, spot in fit.blind_spots {
      moved = spot.get(anchor) else return false
      if moved.compare(fit.denominator.mul_int(Int(other == at))) != 0 { return false }
    }
  }

  true
}

fn verify_covariance(fit: Fit, equations: Equations) -> Bool {
  require fit.formulas.size == equations.unknowns
  claim if result { has_true_covariance(fit, equations) }

  if fit.covariance.size != equations.unknowns { return false }
  if fit.covariance.any(row => row.size != equations.unknowns) { return false }
  for a in 0..equations.unknowns {
    for b in 0..a {
      if fit.covariance[a][b].compare(fit.covariance[b][a]) != 0 { return false }
    }
  }

  for unknown, row in fit.covariance {
    if not verify_inverts(row, unknown, fit, equations) { return false }
  }

  true
}

fn verify_inverts(row: [Integer], unknown: Size, fit: Fit, equations: Equations) -> Bool {
  require row.size == equations.unknowns, unknown < fit.formulas.size
  claim if result { inverts(row, unknown, fit, equations) }

  shares = equations.predict(row)
  if fit.formulas[unknown] is some(formula) and formula != shares { return false }
  for other in 0..equations.unknowns {
    var total = dot(equations.column(other), shares)
    if fit.anchors.find_where(anchor => anchor == other) is some(at) {
      total = total.add(fit.blind_spots[at][unknown])
    }

    if total.compare(fit.denominator.mul_int(Int(other == unknown))) != 0 { return false }
  }

  true
}
