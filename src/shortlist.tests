import ./testing/samples { Sample, balanced }

fn box_of(nominals: [Int]) -> List<Weight> {
  List.filled_by(nominals.size, at => Weight { name: "W{at}", nominal: nominals[at] })
}

fn signs_of(comparison: Comparison, weights: Size) -> List<Int> {
  List.filled_by(weights, at => Int(comparison.left.has(at)) - Int(comparison.right.has(at)))
}

// The effect is which side the first weight is on.
fn side_of_first(comparison: Comparison) -> List<Integer> {
  [Integer.from_int(signs_of(comparison, 1)[0])]
}

test "lists the smallest comparison for each effect, however many weights that takes" {
  weights = box_of([50] + List.filled(50, 1))
  found = shortlist(weights, comparison => side_of_first(comparison))
  expect found.map(comparison => (comparison.left.size, comparison.right.size)).sorted()
    == [(1, 1), (1, 50), (50, 1)]
}

test "keeps the small comparisons when unrelated masses make too many drafts" {
  // Only the two lightest weights can be compared.
  weights = box_of(List.filled_by(12, at => 3.pow(30) + 3.pow(12 - at)) + [1, 1])
  found = shortlist(weights, comparison => side_of_first(comparison))
  expect found.map(comparison => comparison.text(weights)) == ["W12 vs W13"]
}

type Share = Int where -3 <= it <= 3

test "some comparison on it has an effect, if any can" (sample: Sample, shares: [Share; 8]) {
  masses = sample.masses()
  found = shortlist(box_of(masses), comparison => {
    [Integer.from_int(effect(signs_of(comparison, masses.size), shares))]
  })

  (listed, possible) = (found.map(one => signs_of(one, masses.size)), balanced(masses))
  expect listed.all(signs => possible.has(signs))
  expect fewest_with_effect(listed, shares) == fewest_with_effect(possible, shares)
}

fn effect(signs: [Int], shares: [Share]) -> Int {
  List.filled_by(signs.size, at => signs[at] * shares[at]).sum()
}

fn fewest_with_effect(comparisons: [List<Int>], shares: [Share]) -> Int? {
  comparisons
    .filter(signs => effect(signs, shares) != 0)
    .map(signs => signs.count(sign => sign != 0))
    .min()
}
