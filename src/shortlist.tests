import ./testing/samples { Sample, balanced }
import ./testing/signs { box_of, signs_of, weights_in }

// The effect is which side the first weight is on.
fn side_of_first(comparison: Comparison, weights: [Weight]) -> List<Integer> {
  [Integer.from_int(signs_of(comparison, weights)[0])]
}

test "lists the smallest comparison for each effect, however many weights that takes" {
  weights = box_of([50] + List.filled(50, 1))
  found = shortlist(weights, comparison => side_of_first(comparison, weights))
  expect found.map(comparison => (comparison.left.size, comparison.right.size)).sorted()
    == [(1, 1), (1, 50), (50, 1)]
}

test "keeps the small comparisons when unrelated masses make too many drafts" {
  // Only the two lightest weights can be compared.
  weights = box_of(List.filled_by(12, at => 3.pow(30) + 3.pow(12 - at)) + [1, 1])
  found = shortlist(weights, comparison => side_of_first(comparison, weights))
  expect found.map(comparison => comparison.text(weights)) == ["W12 vs W13"]
}

type Share = Int where -3 <= it <= 3

test "some comparison on it has an effect, if any can" (sample: Sample, shares: [Share; 8]) {
  masses = sample.masses()
  weights = box_of(masses)
  found = shortlist(weights, comparison => {
    [Integer.from_int(effect(signs_of(comparison, weights), shares))]
  })

  (listed, possible) = (found.map(one => signs_of(one, weights)), balanced(masses))
  expect listed.all(signs => possible.has(signs))
  expect fewest_with_effect(listed, shares) == fewest_with_effect(possible, shares)
}

fn effect(signs: [Int], shares: [Share]) -> Int {
  List.filled_by(signs.size, at => signs[at] * shares[at]).sum()
}

fn fewest_with_effect(comparisons: [List<Int>], shares: [Share]) -> Int? {
  comparisons.filter(signs => effect(signs, shares) != 0).map(signs => weights_in(signs)).min()
}
