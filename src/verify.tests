import ./least_squares { solve }

fn integers(numbers: [Int]) -> List<Integer> { numbers.map(number => Integer.from_int(number)) }

// The first unknown is measured twice, and the other two only together.
fn example() -> Equations {
  Equations { unknowns: 3, rows: [[1, 0, 0], [1, 0, 0], [0, 1, 1]], targets: integers([1, 3, 5]) }
}

test "accepts the right answer" {
  fit = solve(example())
  expect fit.denominator == Integer.from_int(2) and fit.values == integers([4, 10, 0])
  expect verify(fit, example())
}

test "rejects false residuals, and a fit that's consistent but not the best" {
  fit = solve(example())
  expect not verify(Fit { ..fit, residuals: integers([0, 0, 0]) }, example())

  var worse = Fit { ..fit, values: integers([2, 10, 0]), residuals: integers([0, 4, 0]) }
  worse.formulas[0] = integers([2, 0, 0])
  expect not verify(worse, example())
}

test "rejects a wrong formula, and a wrong answer on what's undetermined either way" {
  var fit = solve(example())
  match each(0..4) {
    0 => fit.formulas[0] = integers([2, 0, 0])  // It gives another value.
    1 => fit.formulas[0] = integers([4, 0, 0])  // It gives this value, but only by chance.
    2 => fit.formulas[0] = none
    else => fit.formulas[1] = integers([0, 0, 2])
  }

  expect not verify(fit, example())
}

// Two pairs of unknowns are only measured together, and the last is measured by itself.
fn two_pairs() -> Equations {
  rows: List<List<Int>> = [[1, 1, 0, 0, 0], [0, 0, 1, 1, 0], [0, 0, 0, 0, 1]]
  Equations { unknowns: 5, rows, targets: integers([1, 3, 5]) }
}

test "rejects a blind spot that's false, repeated, empty or the sum of two" {
  var fit = solve(two_pairs())
  expect fit.blind_spots == [integers([-1, 1, 0, 0, 0]), integers([0, 0, -1, 1, 0])]
  match each(0..6) {
    0 => fit.blind_spots[0] = integers([-1, 1, -1, 1, 0])
    1 => fit.anchors[1] = 4
    2 => _ = fit.anchors.pop()
    3 => fit.add_blind_spot([0, 0, 0, 0, 1], 4)
    4 => fit.add_blind_spot([1, -1, 0, 0, 0], 0)
    else => fit.add_blind_spot([0, 0, 0, 0, 0], 4)
  }

  expect not verify(fit, two_pairs())
}

fn Fit.add_blind_spot(edit self, change: [Int], anchor: Size) {
  @blind_spots.push(integers(change))
  @anchors.push(anchor)
}

test "rejects a covariance with any one entry changed" {
  var fit = solve(two_pairs())
  (a, b) = (each(0..5), each(0..5))
  fit.covariance[a][b] = fit.covariance[a][b].add_int(1)
  if each(false, true) { fit.covariance[b][a] = fit.covariance[a][b] }
  expect not verify(fit, two_pairs())
}

test "rejects a covariance that's lopsided, though it inverts the normal matrix" {
  var fit = solve(two_pairs())
  fit.covariance[4] = integers([-1, 1, 0, 0, 1])
  expect not verify(fit, two_pairs())
}

test "rejects a missing blind spot, even if others show each unknown to be undetermined" {
  rows: List<List<Int>> = [[1, 1, 1]]
  equations = Equations { unknowns: 3, rows, targets: integers([1]) }
  var fit = Fit { ..solve(equations), blind_spots: [], anchors: [] }
  fit.add_blind_spot([-2, 1, 1], 1)
  expect verify_blind_spots(fit, equations) and not verify(fit, equations)
}

test "rejects a formula that's unbiased and gives the value, but is noisier than it need be" {
  equations = Equations { ..example(), targets: integers([3, 3, 5]) }
  var fit = solve(equations)
  fit.formulas[0] = integers([2, 0, 0])
  expect verify_unknown(0, fit, equations) and not verify(fit, equations)
}

test "rejects an answer of the wrong shape" {
  var fit = solve(example())
  match each(0..8) {
    0 => fit.denominator = Integer.from_int(each(0, -2))
    1 => _ = fit.values.pop()
    2 => _ = fit.residuals.pop()
    3 => _ = fit.formulas.pop()
    4 => fit.formulas[0] = integers([1, 1])
    5 => _ = fit.blind_spots[0].pop()
    6 => _ = fit.covariance.pop()
    else => _ = fit.covariance[2].pop()
  }

  expect not verify(fit, example())
}
