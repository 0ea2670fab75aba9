// A slow model for the tests, which shares no method with the real solver. It projects everything
// else out of one weight's column. What's left says all that the readings know about that weight.
import big { Integer }
import ../fraction { Fraction }
import ./samples { Design, Sample, most_places, ten_to }

fn inner(a: [Integer], b: [Integer]) -> Integer {
  var total = Integer.from_int(0)
  for at in 0..a.size { total = total.add(a[at].mul(b[at])) }
  total
}

// Returns some positive multiple of the part of `column` that's at right angles to all of `basis`.
fn project_out(column: [Integer], basis: [List<Integer>]) -> List<Integer> {
  var rest = copy column
  for axis in basis {
    (length, overlap) = (inner(axis, axis), inner(axis, rest))
    rest = List.filled_by(rest.size, at => rest[at].mul(length).sub(axis[at].mul(overlap)))
  }

  // Without this, the numbers would triple in length with each axis.
  var common = Integer.from_int(0).magnitude
  for entry in rest { common = common.gcd(entry.magnitude) }
  if common.is_zero() { return rest }
  rest.map(entry => entry.div_rounded(common.to_integer(), :floor) else panic("it isn't zero"))
}

fn orthogonal_basis(columns: [List<Integer>]) -> List<List<Integer>> {
  var basis = List<List<Integer>>()
  for column in columns {
    rest = project_out(column, basis)
    if rest.any(entry => not entry.is_zero()) { basis.push(rest) }
  }

  basis
}

// Column 0 is the drift's, and the weights' follow. An unknown zero is in every reading, and is
// last.
fn columns_of(design: Design) -> List<List<Integer>> {
  columns = List.filled_by(design.weights, column => {
    factors = if column == 0 {
      design.drift_steps
    } else {
      design.taken.map(signs => signs[column])
    }

    factors.map(factor => Integer.from_int(factor))
  })

  if not design.has_unknown_zero { return columns }
  columns + [design.taken.map(_ => Integer.from_int(1))]
}

pub fn rank(design: Design) -> Int { orthogonal_basis(columns_of(design)).size }

// Returns the multiple of each reading that's in a column's estimate, if there is an estimate.
pub fn shares(design: Design, column: Size) -> (List<Integer>, Integer)? {
  var others = columns_of(design)
  own = others.remove(column)
  rest = project_out(own, orthogonal_basis(others))
  if inner(rest, own).is_zero() { none } else { (copy rest, inner(rest, own)) }
}

pub fn variance(design: Design, column: Size) -> Fraction? {
  (rest, denominator) = try shares(design, column)
  Fraction { numerator: inner(rest, rest), denominator: denominator.mul(denominator) }
}

// The readings without the reference's part in them, in the samples' finest decimal place.
fn targets_of(sample: Sample) -> List<Integer> {
  (taken, readings, certified) = (sample.taken(), sample.readings(), sample.certified.whole())
  List.filled_by(taken.size, at => readings[at].whole().sub(certified.mul_int(taken[at][0])))
}

pub fn estimate(sample: Sample, column: Size) -> Fraction? {
  (rest, denominator) = try shares(sample.design(), column)
  Fraction {
    numerator: inner(rest, targets_of(sample)),
    denominator: denominator.mul(ten_to(most_places)),
  }
}

// The leftover errors are the part of the readings that's at right angles to every column.
pub fn residuals(sample: Sample) -> List<Fraction> {
  targets = targets_of(sample)
  rest = project_out(targets, orthogonal_basis(columns_of(sample.design())))
  (length, overlap) = (inner(rest, rest), inner(rest, targets))
  denominator = if length.is_zero() { ten_to(0) } else { length.mul(ten_to(most_places)) }
  rest.map(entry => Fraction { numerator: entry.mul(overlap), denominator })
}

// Returns each leftover's variance, as a multiple of one reading's. That's the squared length of
// the part of a change to that reading alone that's at right angles to every column.
pub fn leftover_variances(design: Design) -> List<Fraction> {
  (basis, size) = (orthogonal_basis(columns_of(design)), design.taken.size)
  List.filled_by(size, at => {
    rest = project_out(List.filled_by(size, other => Integer.from_int(Int(other == at))), basis)
    length = inner(rest, rest)
    Fraction {
      numerator: rest[at].pow(2),
      denominator: if length.is_zero() { ten_to(0) } else { length },
    }
  })
}

pub fn degrees_of_freedom(sample: Sample) -> Int { sample.taken().size - rank(sample.design()) }

pub fn reading_variance(sample: Sample) -> Fraction? {
  freedom = degrees_of_freedom(sample)
  if freedom == 0 { return none }

  // They all have one denominator.
  errors = residuals(sample)
  numerators = errors.map(error => error.numerator)
  Fraction {
    numerator: inner(numerators, numerators),
    denominator: errors[0].denominator.pow(2).mul_int(freedom),
  }
}

// Returns the undetermined columns, in the smallest groups that don't affect each other. Two are
// linked if the part of a change to one that no comparison notices moves the other.
pub fn confounded_groups(design: Design) -> List<List<Int>> {
  columns = columns_of(design)
  noticed =
    orthogonal_basis(List.filled_by(design.taken.size, at => columns.map(column => column[at])))
  all = List.filled_by(columns.size, column => column)
  unnoticed = all.map(column => {
    project_out(all.map(other => Integer.from_int(Int(other == column))), noticed)
  })

  var groups = List<List<Int>>()
  for column in all {
    var group: List<Int> = [column]
    for _ in all {
      group = all.filter(other => group.any(member => not unnoticed[member][other].is_zero()))
    }

    if not group.is_empty() { groups.push_unique(group) }
  }

  groups
}

// Returns how many weights these comparisons determine, and the sum of their variances.
pub fn precision(design: Design) -> (Int, Fraction) {
  var count = 0, numerator = Integer.from_int(0), denominator = Integer.from_int(1)
  for column in 1..design.weights {
    each_variance = variance(design, column) else continue
    count += 1
    numerator =
      numerator.mul(each_variance.denominator).add(each_variance.numerator.mul(denominator))
    denominator = denominator.mul(each_variance.denominator)
  }

  (count, Fraction { numerator, denominator })
}
