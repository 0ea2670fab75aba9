// What a fit that passed its check means for the technician. Nothing here runs. Fractions are
// written as whole numbers over a scale, so the claims cover all rational values.
part of verify

// No values, `others` over `scale`, leave a smaller sum of squared errors than the fit's do.
pub proof fn nothing_fits_better(
  fit: Fit,
  equations: Equations,
  others: [Int],
  scale: Int,
  errors: [Int],
) {
  require is_solution(fit, equations), others.size == equations.unknowns
  require errors.size == equations.rows.size
  require every at in 0..errors.size {
    errors[at] == scale * equations.targets[at].value() - inner(equations.rows[at], others)
  }

  claim inner(exact(fit.residuals), exact(fit.residuals)) * scale * scale
    <= inner(errors, errors) * fit.denominator.value() * fit.denominator.value()

  (residuals, targets, rows) = (exact(fit.residuals), exact(equations.targets), equations.rows)
  denominator = fit.denominator.value()
  picks_out(rows, residuals, others, -1, 0)
  picks_out(rows, residuals, exact(fit.values), -1, 0)
  inner_of_sum(residuals, errors, predictions(rows, others), scale, targets)
  inner_of_sum(residuals, residuals, predictions(rows, exact(fit.values)), denominator, targets)

  // The residuals are at right angles to every prediction, so only the targets count in these.
  prove inner(residuals, errors) == scale * inner(residuals, targets)

  // This is the same, for the fit's own values.
  prove inner(residuals, residuals) == denominator * inner(residuals, targets)
  squares_bound_product(residuals, errors, scale, denominator)
}

// Whatever the true values are, and the drift is one of them, a determined unknown comes out as its
// own true value plus its formula applied to the noise. No other unknown gets into it.
pub proof fn only_noise_gets_in(
  fit: Fit,
  equations: Equations,
  unknown: Size,
  truth: [Int],
  scale: Int,
  noise: [Int],
) {
  require is_solution(fit, equations), unknown < equations.unknowns
  require truth.size == equations.unknowns, noise.size == equations.rows.size
  require every at in 0..noise.size {
    scale * equations.targets[at].value() == inner(equations.rows[at], truth) + noise[at]
  }

  claim if fit.formulas[unknown] is some(formula) {
    scale * fit.values[unknown].value()
      == fit.denominator.value() * truth[unknown] + inner(exact(formula), noise)
  }

  if fit.formulas[unknown] is some(formula) {
    picks_out(equations.rows, exact(formula), truth, unknown, fit.denominator.value())
    inner_of_sum(
      exact(formula),
      predictions(equations.rows, truth),
      noise,
      scale,
      exact(equations.targets),
    )
  }
}
