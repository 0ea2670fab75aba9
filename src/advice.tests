// What the report says under "Next comparison": what the suggestion is for, and how the search
// ended. That the suggestion is the best one is tested in planner.tests.
import server/scenarios
import ./calibration { calibrate }
import ./parse { parse }
import ./planner { Reach, advise }
import ./testing/model
import ./testing/printed { is_rounded }
import ./testing/reports { advice_in, listed, column_name, names_in, report_for, report_on }
import ./testing/runs { checked_report, pair, result_of }
import ./testing/samples { Design, Sample, small_boxes }
import ./testing/signs { signs_in, weights_in }
import ./testing/trials { short_with_pauses }

fn advice_for(input: Str, options: Str = "") -> Text {
  stdout = result_of(input, options).stdout
  stdout.cut_text("Next comparison\n").1 else panic("there's always advice")
}

// Returns the undetermined weights, as they're listed, if no comparison would measure anything new.
fn beyond_help(sample: Sample, design: Design) -> List<Int> {
  (rank, masses) = (model.rank(design), sample.masses())
  if sample.possible().any(other => model.rank(design.then(other)) > rank) { return [] }
  List
    .filled_by(masses.size, weight => weight)
    .filter(weight => weight > 0 and model.variance(design, weight) is none)
    .sorted_by(weight => -masses[weight])
}

fn unsolvable_line(weights: [Int]) -> Text {
  names = listed(weights.map(weight => "W{weight}"))
  "No comparison can determine {names}. The set needs another weight."
}

// What the suggestion is for.

test "says what the next comparison is for" with scenarios {
  expect advice_for(pair + "weight B 1g").ends_with("  It would determine B.\n")
  expect advice_for("reference R 2g 0\nweight A 1g\nweight B 1g")
    .starts_with("  A vs B\n  It would determine no new weight yet,")

  apart = "reference R 5g 0\nweight A 1g\nweight B 1g\nA vs B = 0\nA vs B = 0"
  expect advice_for(apart).starts_with("  A vs B\n  It would only check the others,")
  expect advice_for("reference R 2g 0\nweight A 1g")
    == "  No comparison with equal nominal totals was found.\n"
      + "  No comparison can determine A. The set needs another weight.\n"
}

test "a small gain is shown with enough places to see it" with scenarios {
  input = "reference R 1g 0\nweight A 1g\n" + "A vs R = 0\nR vs A = 0\n".repeat(250)
  expect advice_for(input).contains(" from 0.002000 to 0.001996 times ")
}

test "the printed suggestion is balanced, and would do what the report says" (sample: Sample) {
  var lines = advice_in(report_for(sample))
  left = beyond_help(sample, sample.design())
  if not left.is_empty() { expect lines.pop() == unsolvable_line(left) }
  if sample.possible().is_empty() {
    expect lines == ["No comparison with equal nominal totals was found."]
    return
  }

  (before, weights, benefit) = (sample.design(), sample.weights(), lines[1])
  chosen = signs_in(lines[0], weights) else panic("it names no weight twice")
  expect sample.possible().has(chosen) and lines.size == 2

  after = before.then(chosen)
  gained = List.filled_by(weights, column => column).filter(column => {
    column > 0
      and model.variance(before, column) is none
      and model.variance(after, column) is not none
  })

  (now, then) = (model.precision(before).1, model.precision(after).1)
  if not gained.is_empty() {
    expect names_in(benefit.trim_prefix("It would determine "))
      == gained.map(column => column_name(column, sample))
  } else if model.rank(after) > model.rank(before) {
    expect benefit.starts_with("It would determine no new weight yet")
  } else if then.compare(now) == 0 {
    expect benefit.starts_with("It would only check the others")
  } else {
    words = benefit.trim_prefix("It would cut the corrections' total variance from ").words().list()
    places = words[0].cut('.').1?.size else 0
    expect places >= 4 and words[0] != words[2]
    expect is_rounded(words[0], now, places) and is_rounded(words[2], then, places)
  }
}

// A set that can't be solved.

const set_without_a_spare = """
  reference R 100g 0
  weight A 50g
  weight B 20g
  weight C 20g
  weight D 10g
  B vs C = 0.02
  B vs C = 0.03
  A vs B + C + D = 0.01
  R vs A + B + C + D = -0.04
  """

test "says when no comparison can determine some weights" with scenarios {
  stdout = checked_report(set_without_a_spare, "needs-another-weight")
  expect advice_in(stdout).last()
    == "No comparison can determine B, C and D. The set needs another weight."
}

test "a search that stops early doesn't say whether a set can be solved" with scenarios {
  stdout = checked_report(set_without_a_spare, "stopped-early", "--max-weights 4")
  expect advice_in(stdout)[2..] == [
    "All comparisons of up to 4 weights were tried, but not all larger ones.",
    "To try more, use --max-weights with a larger number.",
  ]
}

test "the weights that can't be determined are named, and not the drift or the zero"
    with scenarios {
  input = """
    reference R 5g 0
    weight A 1g
    weight B 3g
    zero unknown
    """

  stdout = checked_report(input, "no-comparison-possible")
  expect advice_in(stdout).last()
    == "No comparison can determine B and A. The set needs another weight."
}

// Following the advice to its end.

// Takes the suggestions until one would measure nothing new. Returns all that was then compared,
// and that last advice.
fn follow_advice(sample: Sample, reach: Reach?) -> (Design, List<Text>) {
  var text = sample.text(), design = sample.design()
  loop {
    lines = advice_in(report_on(text, reach: reach))
    if lines[0].starts_with("No comparison with") { return (design, lines) }
    chosen = signs_in(lines[0], sample.weights()) else panic("it names no weight twice")
    expect sample.possible().has(chosen)
    if model.rank(design.then(chosen)) == model.rank(design) { return (design, lines) }
    expect not lines.any(line => line.contains("No comparison can"))
    text.add("{lines[0]} = 0\n")
    design = design.then(chosen)
  }
}

type Work = Int where 0 <= it <= 1000

test "the advice never stalls while there's something new to measure" (long: Sample, work: Work) {
  sample = Sample { ..long, steps: copy long.steps.first_items(8) }
  (design, _) = follow_advice(sample, :max_work(work))
  rank = model.rank(design)
  expect sample.possible().all(other => model.rank(design.then(other)) == rank)
}

fn expect_advice_to_end(sample: Sample) {
  (design, lines) = follow_advice(sample, none)
  left = beyond_help(sample, design)
  if left.is_empty() {
    expect model.precision(design).0 == sample.weights() - 1
    expect not lines.any(line => line.contains("No comparison can"))
    return
  }

  expect lines.last() == unsolvable_line(left)

  // Drift makes a later comparison differ from the next one, so take them all, at two more steps.
  var longer = copy design
  for signs in sample.possible() + sample.possible() { longer = longer.then(signs) }
  expect left.all(weight => model.variance(longer, weight) is none)
}

test "the advice leads to every weight, or to those that no comparisons could determine" {
  set_time_limit(120s)
  for seed, masses in small_boxes() {
    start = short_with_pauses(u16(seed)).sample()
    steps = copy start.steps.first_items(seed % 4)
    expect_advice_to_end(Sample { ..start, box: :few(masses), steps })
  }
}

// A search that stops early, and its hint.

test "--max-weights limits the suggestion, and the report says so" with scenarios {
  box = "reference R 2g 0\nweight A 1g\nweight B 1g\nA vs B = 0\nA vs B = 0\n"
  expect advice_for(box) == "  R vs A + B\n  It would determine A and B.\n"
  expect result_of(box, "--max-weights 3") == result_of(box)
  expect advice_for(box, "--max-weights 2")
    == "  A vs B\n"
      + "  It would only check the others, as it makes no correction more precise.\n"
      + "  All comparisons of up to 2 weights were tried, but not all larger ones.\n"
      + "  To try more, use --max-weights with a larger number.\n"
  expect result_of(box, "--max-weights 1").exit_code == 2
}

// Returns whether a search with this little work gives the hint, if it stops early.
fn expect_safe_hint(sample: Sample, work: Size) -> Bool? {
  session = parse(sample.text())
  fit = calibrate(session).fit
  advice = advise(session, fit, :max_work(work))
  :stopped_early(tried, _) = advice.ending else return none
  lines = advice_in(report_on(sample.text(), reach: :max_work(work)))
  expect lines.has("All comparisons of up to {tried} weights were tried, but not all larger ones.")

  has_hint = lines.has("To try more, use --max-weights with a larger number.")
  if has_hint and advice.best is some(best) {
    for most in tried + 1..=sample.weights() {
      expect advise(session, fit, :max_pieces(most)).best is some(other)
        and not best.outlook.is_better_than(other.outlook)
    }
  }

  suggested = signs_in(lines[0], sample.weights()) else []
  expect has_hint == (weights_in(suggested) <= tried)
  has_hint
}

test "following the hint to try more never gives worse advice" {
  var seen = Set<Bool>()
  for seed, masses in small_boxes() {
    sample = Sample { ..short_with_pauses(u16(seed)).sample(), box: :few(masses) }
    for work in [0, 300, 1000] {
      if expect_safe_hint(sample, work) is some(has_hint) { _ = seen.add(has_hint) }
    }
  }

  expect seen.size == 2
}
