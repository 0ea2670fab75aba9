import ./fraction { Fraction }

fn equations_of(unknowns: Size, rows: List<List<Int>>, targets: List<Int>) -> Equations {
  Equations { unknowns, rows, targets: targets.map(target => Integer.from_int(target)) }
}

fn Fit.show(self, numerators: [Integer]) -> Text {
  numerators
    .map(numerator => Fraction { numerator, denominator: @denominator }.exact_text())
    .join(" ")
}

test "fits a line through three points" {
  fit = solve(equations_of(2, [[1, 0], [1, 1], [1, 2]], [6, 0, 0]))
  expect fit.show(fit.values) == "5 -3"
  expect fit.show(fit.residuals) == "1 -2 1"
  expect fit.formulas.map(formula => fit.show(formula else [])) == ["5/6 1/3 -1/6", "-1/2 0 1/2"]
  expect fit.covariance.map(row => fit.show(row)) == ["5/6 -1/2", "-1/2 1/2"]
  expect fit.degrees_of_freedom() == 1
}

test "two unknowns that only appear together are undetermined, and a third still isn't" {
  fit = solve(equations_of(3, [[1, 1, 0], [1, 1, 1], [0, 0, 1]], [3, 9, 3]))
  expect fit.formulas.map(formula => formula is not none) == [false, false, true]
  expect fit.show(fit.values[2..]) == "4"
  expect fit.blind_spots.map(spot => fit.show(spot)) == ["-1 1 0"]
  expect fit.degrees_of_freedom() == 1
}

test "no equations determine nothing" {
  fit = solve(equations_of(2, [], []))
  expect fit.formulas.all(formula => formula is none)
  expect fit.degrees_of_freedom() == 0
}

test "groups the unknowns that can't be told apart" {
  rows: List<List<Int>> = [[1, 0, 0, 0, 1, 0, 1], [0, 1, 0, 1, 0, 0, 0], [0, 0, 1, 0, 0, 0, 0]]
  expect solve(equations_of(7, rows, [0, 0, 0])).confounded_groups() == [[0, 4, 6], [1, 3], [5]]
}

type Factor = Int where -2 <= it <= 2

test "exact targets give back the values that made them" (
  rows: List<[Factor; 4]>,
  truth: [i32; 4],
) {
  targets = rows.map(row => List.filled_by(4, at => row[at] * truth[at]).sum())
  fit = solve(equations_of(4, rows.map(row => row.map(factor => Int(factor))), targets))
  expect fit.residuals.all(residual => residual.is_zero())
  for unknown, formula in fit.formulas {
    if formula is not none {
      expect fit.values[unknown] == fit.denominator.mul_int(truth[unknown])
    }
  }
}
