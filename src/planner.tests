import ./calibration { calibrate }
import ./model { Sample }
import ./parse { parse }

fn advice_for(session: Session) -> Advice { advise(session, calibrate(session).fit) }

test "following the advice determines a box in as few comparisons as there are unknowns" {
  var text = "reference R 100g 0\n"
  for at, grams in [50, 20, 20, 10, 5, 2, 2, 1, 1] { text.add("weight W{at} {grams}g\n") }

  // There are nine corrections and the drift.
  for _ in 0..10 {
    session = parse(text)
    best = advice_for(session).best else panic("a comparison is possible")
    text.add("{best.comparison.text(session.weights)} = 0\n")
  }

  expect calibrate(parse(text)).fit.blind_spots.is_empty()
}

// Returns a comparison as the model has them, with a sign for each of W0, W1 and so on.
fn signs_of(comparison: Comparison, session: Session) -> List<Int> {
  List.filled_by(session.weights.size, number => {
    is_this = comparison.left.count(at => session.weights[at].name == "W{number}")
    is_this - comparison.right.count(at => session.weights[at].name == "W{number}")
  })
}

fn pieces_in(signs: [Int]) -> Int { signs.count(sign => sign != 0) }

test "no possible comparison beats the suggested one" (long: Sample) {
  sample = Sample { ..long, steps: copy long.steps.first_items(8) }
  (taken, weights) = (sample.taken(), sample.grams.size)
  session = parse(sample.text(sample.readings()))
  best = advice_for(session).best else {
    expect sample.possible().is_empty()
    return
  }

  chosen = signs_of(best.comparison, session)
  expect sample.possible().has(chosen)

  (count, variance) = model.precision(taken + [chosen], weights)
  rank = model.rank(taken + [chosen], weights)
  for other in sample.possible() {
    (other_count, other_variance) = model.precision(taken + [other], weights)
    other_rank = model.rank(taken + [other], weights)
    expect (count, rank, other_variance.compare(variance), pieces_in(other))
      >= (other_count, other_rank, 0, pieces_in(chosen))
  }
}
