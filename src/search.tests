import ./testing/samples { Sample, balanced }
import ./testing/signs { box_of, signs_of }

fn find_all(weights: [Weight], pieces: Size) -> List<Comparison> {
  var search = Search(weights, pieces), found = List<Comparison>()
  loop {
    match search.step() {
      :found(comparison) => found.push(comparison)
      :searching => {}
      :finished => return found
    }
  }
}

test "finds each comparison both ways round" {
  weights = box_of([5, 2, 2, 1])
  expect find_all(weights, 2).map(found => found.text(weights)) == ["W1 vs W2", "W2 vs W1"]
  expect find_all(weights, 4).map(found => found.text(weights))
    == ["W0 vs W1 + W2 + W3", "W1 + W2 + W3 vs W0"]
  expect find_all(weights, each(1, 3, 5)).is_empty()
}

test "the largest nominal masses don't overflow" {
  expect find_all(box_of(List.filled(4, Int.max_value())), 4).size == 6
}

test "finds just what trying every placement does" (sample: Sample) {
  masses = sample.masses().sorted().reversed()
  weights = box_of(masses)
  var found = List<List<Int>>()
  for pieces in 1..=weights.size {
    for comparison in find_all(weights, pieces) {
      expect comparison.left.size + comparison.right.size == pieces
      found.push(signs_of(comparison, weights))
    }
  }

  expect found.sorted() == balanced(masses).sorted()
}
