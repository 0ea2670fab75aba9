import random
import ./calibration { calibrate }
import ./parse { parse }
import ./testing/model
import ./testing/samples { Sample }
import ./testing/signs { signs_of, weights_in }

fn advice_for(session: Session) -> Advice {
  advise(session, calibrate(session).fit, usual_reach(session.weights))
}

test "following the advice determines a box in as few comparisons as there are unknowns" {
  // There are nine corrections and the drift, and perhaps the zero.
  (zero, unknowns) = each(("", 10), ("zero unknown\n", 11))
  skip = each("", "skip 2\n")
  var text = "reference R 100g 0\n" + zero
  for at, grams in [50, 20, 20, 10, 5, 2, 2, 1, 1] { text.add("weight W{at} {grams}g\n") }

  for _ in 0..unknowns {
    text.add(skip)
    session = parse(text)
    best = advice_for(session).best else panic("a comparison is possible")
    text.add("{best.comparison.text(session.weights)} = 0\n")
  }

  expect calibrate(parse(text)).fit.blind_spots.is_empty()
}

test "no possible comparison beats the suggested one" (long: Sample) {
  sample = Sample { ..long, steps: copy long.steps.first_items(8) }
  design = sample.design()
  session = parse(sample.text())
  best = advice_for(session).best else {
    expect sample.possible().is_empty()
    return
  }

  chosen = signs_of(best.comparison, session.weights)
  expect sample.possible().has(chosen)

  (count, variance) = model.precision(design.then(chosen))
  rank = model.rank(design.then(chosen))
  for other in sample.possible() {
    (other_count, other_variance) = model.precision(design.then(other))
    other_rank = model.rank(design.then(other))
    expect (count, rank, other_variance.compare(variance), weights_in(other))
      >= (other_count, other_rank, 0, weights_in(chosen))
  }
}

type Work = Int where 0 <= it <= 1000

test "a search that's cut short beats all that it says it tried" (sample: Sample, work: Work) {
  session = parse(sample.text())
  fit = calibrate(session).fit
  advice = advise(session, fit, :max_work(work))
  :stopped_early(pieces, _) = advice.ending else {
    expect advice == advice_for(session)
    return
  }

  smaller = advise(session, fit, :max_pieces(pieces)).best else return
  expect advice.best is some(best) and not smaller.outlook.is_better_than(best.outlook)
}

test "with no work to spare, it still tries every pair" {
  session = parse("reference R 1g 0\nweight A 1g\nweight B 1g\nweight C 2g\nR vs A = 0\nR vs A = 0")
  advice = advise(session, calibrate(session).fit, :max_work(0))

  // This is the last pair. It gives B = y1 - 2*y2 + y3, with a variance of 6, and R vs B gives 9.
  expect advice.best?.comparison.text(session.weights) == "B vs A"
  expect advice.ending is :stopped_early(2, _)
}

// In micrograms, a 5-2-2-1 box from 1 mg to 1 kg, which has 25 weights.
fn usual_box() -> List<Int> {
  decades = List.filled_by(6, decade => [5, 2, 2, 1].map(digit => digit * 10.pow(decade + 3)))
  decades.join([]) + [1_000_000_000]
}

fn reach_for(nominals: [Int]) -> Reach {
  usual_reach(nominals.sorted().reversed().map(nominal => Weight { name: "W", nominal }))
}

test "a 5-2-2-1 box with a 26th weight of any of its sizes has a reach that takes it all in" {
  set_time_limit(120s)
  for extra in Set.of(usual_box()) {
    expect reach_for(usual_box() + [extra]) is :max_pieces(most) and most >= 26
  }
}

test "so has a part of such a box" (seed: u16) {
  var nominals = usual_box(), rng = random.new(seed)
  nominals.push(nominals[rng.below(25)])
  rng.shuffle(edit nominals)
  nominals.truncate(1 + rng.below(25))
  expect reach_for(nominals) is :max_pieces(most) and most >= nominals.size
}

test "a box with too many weights, comparisons or steps keeps its limit on work" {
  unrelated = List.filled_by(26, at => 3.pow(30) + 3.pow(at))
  nominals = each(usual_box() + [2_000_000_000, 1000], List.filled(26, 1), unrelated)
  expect reach_for(nominals) == :max_work(1_000_000_000)
}
