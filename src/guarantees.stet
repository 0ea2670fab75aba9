// What a fit that passed its check means for the technician. Nothing here runs. Fractions are
// written as whole numbers over a scale, so the claims cover all rational values.
part of verify

// No values, `others` over `scale`, leave a smaller sum of squared errors than the fit's do.
pub proof fn nothing_fits_better(
  fit: Fit,
  equations: Equations,
  others: [Int],
  scale: Int,
  errors: [Int],
) {
  require is_solution(fit, equations), others.size == equations.unknowns
  require errors.size == equations.rows.size
  require every at in 0..errors.size {
    errors[at] == scale * equations.targets[at].value() - inner(equations.rows[at], others)
  }

  claim inner(exact(fit.residuals), exact(fit.residuals)) * scale * scale
    <= inner(errors, errors) * fit.denominator.value() * fit.denominator.value()

  (residuals, targets, rows) = (exact(fit.residuals), exact(equations.targets), equations.rows)
  denominator = fit.denominator.value()
  picks_out(rows, residuals, others, -1, 0)
  picks_out(rows, residuals, exact(fit.values), -1, 0)
  inner_of_sum(residuals, errors, predictions(rows, others), scale, targets)
  inner_of_sum(residuals, residuals, predictions(rows, exact(fit.values)), denominator, targets)

  // The residuals are at right angles to every prediction, so only the targets count in these.
  prove inner(residuals, errors) == scale * inner(residuals, targets)
  prove inner(residuals, residuals) == denominator * inner(residuals, targets)
  squares_bound_product(residuals, errors, scale, denominator)
}

// Whatever the true values are, and the drift is one of them, a determined unknown comes out as its
// own true value plus its formula applied to the noise. No other unknown gets into it.
pub proof fn only_noise_gets_in(
  fit: Fit,
  equations: Equations,
  unknown: Size,
  truth: [Int],
  scale: Int,
  noise: [Int],
) {
  require is_solution(fit, equations), unknown < equations.unknowns
  require truth.size == equations.unknowns, noise.size == equations.rows.size
  require every at in 0..noise.size {
    scale * equations.targets[at].value() == inner(equations.rows[at], truth) + noise[at]
  }

  claim if fit.formulas[unknown] is some(formula) {
    scale * fit.values[unknown].value()
      == fit.denominator.value() * truth[unknown] + inner(exact(formula), noise)
  }

  if fit.formulas[unknown] is some(formula) {
    picks_out(equations.rows, exact(formula), truth, unknown, fit.denominator.value())
    inner_of_sum(
      exact(formula),
      predictions(equations.rows, truth),
      noise,
      scale,
      exact(equations.targets),
    )
  }
}

// An unknown that could be changed without any equation noticing is never given a formula.
pub proof fn hidden_means_undetermined(
  fit: Fit,
  equations: Equations,
  unknown: Size,
  change: [Integer],
) {
  require is_solution(fit, equations), hides(change, unknown, equations)
  claim fit.formulas[unknown] is none

  if fit.formulas[unknown] is some(formula) {
    picks_out(equations.rows, exact(formula), exact(change), unknown, fit.denominator.value())
    unnoticed = predictions(equations.rows, exact(change))
    sum_bounds(
      range_list(0, formula.size),
      at => item(exact(formula), at) * item(unnoticed, at),
      0,
      0,
    )
  }
}

// What these multiples of the blind spots, added up, do to one unknown.
pub spec fn moved_by(fit: Fit, multiples: [Int], unknown: Int) -> Int {
  inner(multiples, fit.blind_spots.map(spot => item(exact(spot), unknown)))
}

// No blind spot is made up of the others: multiples of them that cancel out are all zero.
pub proof fn blind_spots_are_independent(fit: Fit, equations: Equations, multiples: [Int]) {
  require is_solution(fit, equations), multiples.size == fit.blind_spots.size
  require every unknown in 0..equations.unknowns { moved_by(fit, multiples, unknown) == 0 }
  claim every multiple in multiples { multiple == 0 }

  prove every at in 0..multiples.size { multiples[at] == 0 } by {
    moves = fit.blind_spots.map(spot => item(exact(spot), fit.anchors[at]))
    inner_of_one(multiples, moves, at, fit.denominator.value())
    prove moved_by(fit, multiples, fit.anchors[at]) == 0
  }
}

proof fn inner_of_one(factors: [Int], unit: [Int], chosen: Int, share: Int) {
  require every at in 0..factors.size {
    item(unit, at) == if at == chosen { share } else { 0 }
  }

  claim inner(factors, unit) == share * item(factors, chosen)

  sum_same(
    range_list(0, factors.size),
    at => item(factors, at) * item(unit, at),
    at => if at == chosen { share * item(factors, chosen) } else { 0 },
  )
  sum_of_one(factors.size, chosen, share * item(factors, chosen))
}

// Multiples of the equations that cancel all the unknowns but one give just that one, or 0 if it's
// out of range.
proof fn picks_out(rows: [List<Int>], multiples: [Int], values: [Int], chosen: Int, share: Int) {
  require multiples.size == rows.size, every row in rows { row.size == values.size }
  require every at in 0..values.size {
    inner(column_of(rows, at), multiples) == if at == chosen { share } else { 0 }
  }

  claim inner(multiples, predictions(rows, values)) == share * item(values, chosen)

  (down, across) = (range_list(0, rows.size), range_list(0, values.size))
  prove every i in down {
    item(multiples, i) * item(predictions(rows, values), i)
      == across.sum(j => cell(rows, multiples, values, i, j))
  } by {
    sum_scaled(
      across,
      item(multiples, i),
      j => item(rows[i], j) * item(values, j),
      j => cell(rows, multiples, values, i, j),
    )
  }

  prove every j in across {
    (if j == chosen { share * item(values, chosen) } else { 0 })
      == down.sum(i => cell(rows, multiples, values, i, j))
  } by {
    sum_scaled(
      down,
      item(values, j),
      i => item(column_of(rows, j), i) * item(multiples, i),
      i => cell(rows, multiples, values, i, j),
    )
  }

  sum_by_rows_or_columns(
    down,
    across,
    (i, j) => cell(rows, multiples, values, i, j),
    i => item(multiples, i) * item(predictions(rows, values), i),
    j => if j == chosen { share * item(values, chosen) } else { 0 },
  )
  sum_of_one(values.size, chosen, share * item(values, chosen))
}

spec fn cell(rows: [List<Int>], multiples: [Int], values: [Int], i: Int, j: Int) -> Int {
  item(multiples, i) * item(column_of(rows, j), i) * item(values, j)
}

proof fn sum_of_one(size: Int, chosen: Int, amount: Int) {
  claim range_list(0, size).sum(j => if j == chosen { amount } else { 0 })
    == if 0 <= chosen < size { amount } else { 0 }
}

proof fn inner_of_sum(factors: [Int], a: [Int], b: [Int], scale: Int, whole: [Int]) {
  require every at in 0..factors.size { item(a, at) + item(b, at) == scale * item(whole, at) }
  claim inner(factors, a) + inner(factors, b) == scale * inner(factors, whole)

  places = range_list(0, factors.size)
  sum_scaled(
    places,
    scale,
    at => item(factors, at) * item(whole, at),
    at => item(factors, at) * item(a, at) + item(factors, at) * item(b, at),
  )
}

// This is (p a - q b)^2 >= 0, added up over the items.
proof fn squares_bound_product(a: [Int], b: [Int], p: Int, q: Int) {
  require a.size == b.size
  claim 2 * p * q * inner(a, b) <= p * p * inner(a, a) + q * q * inner(b, b)

  places = range_list(0, a.size)
  sum_scaled(
    places,
    2 * p * q,
    at => item(a, at) * item(b, at),
    at => 2 * p * q * item(a, at) * item(b, at),
  )
  sum_scaled(places, p * p, at => item(a, at) * item(a, at), at => square(p * item(a, at)))
  sum_scaled(places, q * q, at => item(b, at) * item(b, at), at => square(q * item(b, at)))
  prove every at in places {
    2 * p * q * item(a, at) * item(b, at) <= square(p * item(a, at)) + square(q * item(b, at))
  } by {
    two_squares(p * item(a, at), q * item(b, at))
  }

  sum_le(
    places,
    at => 2 * p * q * item(a, at) * item(b, at),
    at => square(p * item(a, at)) + square(q * item(b, at)),
  )
}

spec fn square(n: Int) -> Int { n * n }

proof fn two_squares(x: Int, y: Int) { claim 2 * x * y <= square(x) + square(y) }
