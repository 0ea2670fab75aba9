// A slow model for the tests, which shares no method with the real solver. It projects everything
// else out of one weight's column. What's left says all that the readings know about that weight.
import big { Integer }
import ./fraction { Fraction }

type Pick = Int where 0 <= it < 1000
type Mass = Int where 1 <= it <= 3
type Masses = List<Mass> where 1 <= it.size <= 5

// A session to generate. Weight 0 is the reference, and each step picks one of the comparisons
// that the box allows. The numbers are in thousandths of a milligram.
pub data Sample { grams: Masses, certified: i16, steps: List<(Pick, i16)> }

// Every comparison with equal totals, as a sign for each weight: 1 for left, and -1 for right.
pub fn Sample.possible(self) -> List<List<Int>> {
  List
    .filled_by(3.pow(@grams.size), code => {
      List.filled_by(@grams.size, at => code / 3.pow(at) % 3 - 1)
    })
    .filter(signs => {
      signs.has(1) and List.filled_by(signs.size, at => signs[at] * @grams[at]).sum() == 0
    })
}

pub fn Sample.taken(self) -> List<List<Int>> {
  possible = @possible()
  if possible.is_empty() { [] } else { @steps.map(step => possible[step.0 % possible.size]) }
}

pub fn Sample.readings(self) -> List<Int> { List.filled_by(@taken().size, at => Int(@steps[at].1)) }

fn milligrams(thousandths: Int) -> Text {
  "{if thousandths < 0 { "-" } else { "" }}{thousandths.abs() / 1000}.{(thousandths.abs() % 1000).zero_pad(3)}"
}

fn side_text(signs: [Int], sign: Int) -> Text {
  List
    .filled_by(signs.size, at => at)
    .filter(at => signs[at] == sign)
    .map(at => "W{at}")
    .join(" + ")
}

pub fn Sample.text(self, readings: [Int]) -> Text {
  var text = "reference W0 {@grams[0]}g {milligrams(@certified)}\n"
  for at in 1..@grams.size { text.add("weight W{at} {@grams[at]}g\n") }
  for at, signs in @taken() {
    text.add("{side_text(signs, 1)} vs {side_text(signs, -1)} = {milligrams(readings[at])}\n")
  }

  text
}

fn inner(a: [Integer], b: [Integer]) -> Integer {
  var total = Integer.from_int(0)
  for at in 0..a.size { total = total.add(a[at].mul(b[at])) }
  total
}

// Returns some positive multiple of the part of `column` that's at right angles to all of `basis`.
fn project_out(column: [Integer], basis: [List<Integer>]) -> List<Integer> {
  var rest = copy column
  for axis in basis {
    (length, overlap) = (inner(axis, axis), inner(axis, rest))
    rest = List.filled_by(rest.size, at => rest[at].mul(length).sub(axis[at].mul(overlap)))
  }

  rest
}

fn orthogonal_basis(columns: [List<Integer>]) -> List<List<Integer>> {
  var basis = List<List<Integer>>()
  for column in columns {
    rest = project_out(column, basis)
    if rest.any(entry => not entry.is_zero()) { basis.push(rest) }
  }

  basis
}

// Column 0 is the drift's, and the others are the weights'.
fn columns_of(taken: [List<Int>], weights: Size) -> List<List<Integer>> {
  List.filled_by(weights, column => {
    List.filled_by(
      taken.size,
      at => Integer.from_int(if column == 0 { at } else { taken[at][column] }),
    )
  })
}

pub fn rank(taken: [List<Int>], weights: Size) -> Int {
  orthogonal_basis(columns_of(taken, weights)).size
}

// Returns the multiple of each reading that's in a column's estimate, if there is an estimate.
fn shares(taken: [List<Int>], weights: Size, column: Size) -> (List<Integer>, Integer)? {
  var others = columns_of(taken, weights)
  own = others.remove(column)
  rest = project_out(own, orthogonal_basis(others))
  if inner(rest, own).is_zero() { none } else { (copy rest, inner(rest, own)) }
}

pub fn variance(taken: [List<Int>], weights: Size, column: Size) -> Fraction? {
  (rest, denominator) = try shares(taken, weights, column)
  Fraction { numerator: inner(rest, rest), denominator: denominator.mul(denominator) }
}

pub fn Sample.estimate(self, column: Size) -> Fraction? {
  (taken, readings) = (@taken(), @readings())
  (rest, denominator) = try shares(taken, @grams.size, column)
  targets =
    List.filled_by(taken.size, at => Integer.from_int(readings[at] - taken[at][0] * @certified))
  Fraction { numerator: inner(rest, targets), denominator: denominator.mul_int(1000) }
}

// Returns how many weights these comparisons determine, and the sum of their variances.
pub fn precision(taken: [List<Int>], weights: Size) -> (Int, Fraction) {
  var count = 0, numerator = Integer.from_int(0), denominator = Integer.from_int(1)
  for column in 1..weights {
    each_variance = variance(taken, weights, column) else continue
    count += 1
    numerator =
      numerator.mul(each_variance.denominator).add(each_variance.numerator.mul(denominator))
    denominator = denominator.mul(each_variance.denominator)
  }

  (count, Fraction { numerator, denominator })
}
