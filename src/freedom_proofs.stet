// Why the degrees of freedom are counted right, as README.md promises. Nothing here runs.
//
// No other proof calls these two lemmas, but they have to stay. `Fit.degrees_of_freedom` and the
// claims on `calibrate` take the number of blind spots as the number of independent changes that
// no reading shows. That's so only if the blind spots are a basis for those changes, and these are
// the two halves of that.
part of verify

// No blind spot is made up of the others: multiples of them that cancel out are all zero.
pub proof fn blind_spots_are_independent(fit: Fit, equations: Equations, multiples: [Int]) {
  require is_solution(fit, equations), multiples.size == fit.blind_spots.size
  require every moved in blind_change(fit, multiples) { moved == 0 }
  claim every multiple in multiples { multiple == 0 }

  prove every at in 0..multiples.size { multiples[at] == 0 } by {
    moves = column_of(exact_rows(fit.blind_spots), fit.anchors[at])
    inner_of_one(multiples, moves, at, fit.denominator.value())
    prove blind_change(fit, multiples)[fit.anchors[at]] == 0
  }
}

// Every change that no equation notices is made up of the blind spots.
pub proof fn no_blind_spot_is_missing(
  fit: Fit,
  equations: Equations,
  change: [Int],
  unknown: Size,
) {
  require is_solution(fit, equations), change.size == equations.unknowns, unknown < change.size
  require every row in equations.rows { inner(row, change) == 0 }
  claim blind_change(fit, at_anchors(fit, change))[unknown]
    == fit.denominator.value() * change[unknown]

  splits(fit, equations, change, unknown)
  shares = predictions(equations.rows, exact(fit.covariance[unknown]))
  inner_of_one(shares, predictions(equations.rows, change), -1, 0)
}
