// Exact linear least squares, for equations that may leave some unknowns undetermined.
import big { Integer }
import ./fraction { divide_exactly }
import ./sums { column_of, dot, dot_big, exact, predictions }
import ./verify { is_solution, verify }

// Equation i says that the unknowns, multiplied by `rows[i]`, add up to about `targets[i]`.
pub data Equations { unknowns: Size, rows: List<List<Int>>, targets: List<Integer> }
  where targets.size == rows.size, every row in rows { row.size == unknowns }

// The values, residuals, formulas and covariances are all numerators over `denominator`.
pub data Fit {
  denominator: Integer,
  // A best fit. Every other best fit agrees with it on the unknowns that are determined.
  values: List<Integer>,
  // Each target, minus what the values predict for it.
  residuals: List<Integer>,
  // For each unknown, how much of each target is in its value, or none if it's undetermined.
  formulas: List<List<Integer>?>,
  // A generalized inverse of the normal matrix. For determined unknowns, and any other sum that the
  // equations determine, it gives the covariance as a multiple of one target's variance.
  covariance: List<List<Integer>>,
  // A basis for the changes to the unknowns that no equation would notice.
  blind_spots: List<List<Integer>>,
  // For each blind spot, an unknown that it moves by `denominator`, and that no other one moves.
  anchors: List<Size>,
}

// The number of equations beyond those needed to fix the values, which is what shows their scatter.
// freedom_proofs.stet shows that it's right to count the blind spots.
pub fn Fit.degrees_of_freedom(self) -> Int { @residuals.size - (@values.size - @blind_spots.size) }

// Splits the undetermined unknowns into the groups that blind spots link together. The groups, and
// the unknowns in each, are in order. The anchors keep a blind spot from being the sum of two
// unrelated ones, which would join their groups.
pub fn Fit.confounded_groups(self) -> List<List<Size>> {
  var groups = List<Set<Size>>()
  for spot in @blind_spots {
    var linked = Set<Size>()
    for unknown, change in spot {
      if not change.is_zero() { _ = linked.add(unknown) }
    }

    for group in groups {
      if group.has_any(linked) { linked.add_all(group) }
    }

    groups.retain(group => not group.has_any(linked))
    groups.push(linked)
  }

  groups.map(group => group.keys().sorted()).sorted()
}

pub fn Equations.column(self, unknown: Size) -> List<Int> {
  require unknown < @unknowns
  claim result == column_of(@rows, unknown)

  @rows.map(row => row[unknown])
}

pub fn Equations.predict(self, values: [Integer]) -> List<Integer> {
  require values.size == @unknowns
  claim exact(result) == predictions(@rows, exact(values))

  @rows.map(row => dot(row, values))
}

// Returns the rows of the normal matrix, each followed by that row of the identity matrix.
fn augmented_normal_matrix(columns: [List<Int>]) -> List<List<Integer>> {
  List.filled_by(columns.size, at => {
    column = columns[at].map(factor => Integer.from_int(factor))
    identity = List.filled_by(columns.size, other => Integer.from_int(Int(other == at)))
    columns.map(other => dot(other, column)) + identity
  })
}

// Bareiss's form of Gauss-Jordan elimination, which keeps every entry whole. Returns the last
// pivot, which is the common denominator. A normal matrix needs no row swaps: no pivot is negative,
// and one that's zero has only zeros in its row and its column.
fn eliminate(edit matrix: List<List<Integer>>) -> Integer {
  var previous = Integer.from_int(1)
  for at in 0..matrix.size {
    pivot_row = copy matrix[at]
    pivot = pivot_row[at]
    if pivot.is_zero() { continue }

    for other in 0..matrix.size {
      if other == at { continue }
      factor = copy matrix[other][at]
      for column, edit entry in matrix[other] {
        entry = divide_exactly(entry.mul(pivot).sub(factor.mul(pivot_row[column])), previous)
      }
    }

    previous = pivot
  }

  previous
}

pub fn solve(equations: Equations) -> Fit {
  claim is_solution(result, equations)

  fit = propose_fit(equations)
  if not verify(fit, equations) { panic("the solver's answer failed its check") }
  fit
}

fn propose_fit(equations: Equations) -> Fit {
  size = equations.unknowns
  columns = List.filled_by(size, unknown => equations.column(unknown))
  var matrix = augmented_normal_matrix(columns)
  denominator = eliminate(edit matrix)

  // Where the identity was, a row with a pivot now has a row of the inverse. One without a pivot
  // has the combination of columns that came to nothing.
  var covariance = List<List<Integer>>(), blind_spots = List<List<Integer>>()
  var anchors = List<Size>()
  for at, row in matrix {
    if row[at].is_zero() {
      blind_spots.push(copy row[size..])
      anchors.push(at)
      covariance.push(List.filled(size, Integer.from_int(0)))
    } else {
      covariance.push(copy row[size..])
    }
  }

  moments = columns.map(column => dot(column, equations.targets))
  values = covariance.map(row => dot_big(row, moments))
  residuals = List.filled_by(equations.rows.size, at => {
    equations.targets[at].mul(denominator).sub(dot(equations.rows[at], values))
  })

  var formulas = List<List<Integer>?>()
  for unknown in 0..size {
    is_determined = blind_spots.all(spot => spot[unknown].is_zero())
    formulas.push(if is_determined { equations.predict(covariance[unknown]) } else { none })
  }

  Fit { denominator, values, residuals, formulas, covariance, blind_spots, anchors }
}
