// What the check shows about the covariances, on which the standard errors and the forecasts rest.
// Nothing here runs.
part of verify

pub spec fn exact_rows(rows: [List<Integer>]) -> [List<Int>] { rows.map(row => exact(row)) }

// What these multiples of the blind spots, added up, do to each unknown.
pub spec fn blind_change(fit: Fit, multiples: [Int]) -> [Int] {
  combination(exact_rows(fit.blind_spots), multiples, fit.values.size)
}

pub spec fn at_anchors(fit: Fit, change: [Int]) -> [Int] {
  fit.anchors.map(anchor => item(change, anchor))
}

// For targets with equal and independent noise, the covariance of two formulas is the sum of the
// products of their multiples. The fit's covariance is just that.
pub proof fn covariance_is_of_formulas(fit: Fit, equations: Equations, a: Size, b: Size) {
  require is_solution(fit, equations), a < equations.unknowns, b < equations.unknowns
  claim if fit.formulas[a] is some(for_a) and fit.formulas[b] is some(for_b) {
    inner(exact(for_a), exact(for_b)) == fit.denominator.value() * fit.covariance[b][a].value()
  }

  if fit.formulas[a] is some(for_a) {
    picks_out(equations.rows, exact(for_a), exact(fit.covariance[b]), a, fit.denominator.value())
  }
}

// A forecast needs the same of any sum of unknowns that no blind spot moves. The covariance gives
// a formula that yields just that sum, whatever the `truth` is, and gives that formula's variance.
pub proof fn covariance_covers_sums(fit: Fit, equations: Equations, factors: [Int], truth: [Int]) {
  require is_solution(fit, equations)
  require factors.size == equations.unknowns, truth.size == equations.unknowns
  require every spot in fit.blind_spots { inner(exact(spot), factors) == 0 }

  spec covariances = predictions(exact_rows(fit.covariance), factors)
  spec formula = predictions(equations.rows, covariances)
  claim inner(formula, predictions(equations.rows, truth))
    == fit.denominator.value() * inner(factors, truth)
  claim inner(formula, formula) == fit.denominator.value() * inner(factors, covariances)

  recovers(fit, equations, factors, truth)
  recovers(fit, equations, factors, covariances)
}

proof fn recovers(fit: Fit, equations: Equations, factors: [Int], values: [Int]) {
  require is_solution(fit, equations)
  require factors.size == equations.unknowns, values.size == equations.unknowns
  require every spot in fit.blind_spots { inner(exact(spot), factors) == 0 }

  spec covariance = exact_rows(fit.covariance)
  spec formula = predictions(equations.rows, predictions(covariance, factors))
  spec seen = predictions(equations.rows, values)
  claim inner(formula, seen) == fit.denominator.value() * inner(factors, values)

  (rows, size, spots) = (equations.rows, equations.unknowns, exact_rows(fit.blind_spots))
  moments = combination(rows, seen, size)
  (fitted, hidden) = (predictions(covariance, moments), blind_change(fit, at_anchors(fit, values)))
  prove every unknown in 0..size {
    item(fitted, unknown) + item(hidden, unknown) == fit.denominator.value() * item(values, unknown)
  } by {
    splits(fit, equations, values, unknown)
    transposes(rows, seen, covariance[unknown])
    inner_commutes(seen, predictions(rows, covariance[unknown]))
  }

  inner_of_sum(factors, fitted, hidden, fit.denominator.value(), values)
  prove inner(factors, hidden) == 0 by {
    transposes(spots, at_anchors(fit, values), factors)
    inner_of_one(at_anchors(fit, values), predictions(spots, factors), -1, 0)
  }

  prove every at in 0..size { column_of(covariance, at) == covariance[at] }
  prove combination(covariance, factors, size) == predictions(covariance, factors)
  prove inner(factors, fitted) == inner(formula, seen) by {
    transposes(covariance, factors, moments)
    inner_commutes(moments, predictions(covariance, factors))
    transposes(rows, seen, predictions(covariance, factors))
  }
}

// Any values are the sum of a part that the equations recover and a part that the blind spots hide.
proof fn splits(fit: Fit, equations: Equations, values: [Int], unknown: Int) {
  require is_solution(fit, equations), values.size == equations.unknowns, 0 <= unknown < values.size

  spec shares = predictions(equations.rows, exact(fit.covariance[unknown]))
  claim inner(shares, predictions(equations.rows, values))
      + blind_change(fit, at_anchors(fit, values))[unknown]
    == fit.denominator.value() * values[unknown]

  all = range_list(0, values.size)
  hidden = all.map(other => hidden_part(fit, other, unknown))
  unit = all.map(other => if other == unknown { fit.denominator.value() } else { 0 })
  prove inverts(fit.covariance[unknown], unknown, fit, equations)
  transposes(equations.rows, shares, values)
  inner_of_sum(values, combination(equations.rows, shares, values.size), hidden, 1, unit)
  inner_of_one(values, unit, unknown, fit.denominator.value())

  // Row `at` of this picks out the anchor of that blind spot.
  picks = fit.anchors.map(anchor => unit_row(values.size, anchor))
  moves = column_of(exact_rows(fit.blind_spots), unknown)
  transposes(picks, moves, values)
  prove every at in 0..picks.size {
    predictions(picks, values)[at] == at_anchors(fit, values)[at]
  } by {
    inner_of_one(values, picks[at], fit.anchors[at], 1)
    inner_commutes(values, picks[at])
  }

  prove predictions(picks, values) == at_anchors(fit, values)
  prove every other in 0..values.size {
    combination(picks, moves, values.size)[other] == hidden[other]
  } by {
    at = fit.anchors.find_where(anchor => anchor == other) else -1
    inner_of_one(moves, column_of(picks, other), at, 1)
    inner_commutes(moves, column_of(picks, other))
  }

  prove combination(picks, moves, values.size) == hidden
}

spec fn unit_row(size: Int, chosen: Int) -> List<Int> {
  range_list(0, size).map(at => if at == chosen { 1 } else { 0 })
}
