import ./certificate { Verdict, certify }
import ./doubts { expect_doubts }
import ./rounding { expect_rounding }
import ./uncertainty { expect_uncertainties }
import ./testing/certificate_model
import ./testing/model
import ./testing/printed {
  is_exactly, is_root, is_root_rounded_up, is_root_up_to_two_digits, is_rounded, is_rounded_at,
  place_of_second_digit, square_of, whole_number,
}
import ./testing/reports {
  cells_for, certified_cells, lines_under, listed, name_of, names_in, places_of, report_for,
  report_on, unit_of,
}
import ./testing/samples { Design, Number, Sample, decimal, most_places, small_boxes, ten_to }
import ./testing/signs { comparison_text, signs_in, weights_in }
import ./testing/trials { Trial, realistic, short_with_pauses }

// Works out a formula from its printed text, as a technician would.
fn evaluate(formula: Str, sample: Sample) -> Fraction {
  (sum, divisor) = formula.cut_text(" / ")
  terms = sum.trim_prefix("(").trim_suffix(")").replace(" - ", " + -")
  readings = sample.readings()
  var total = Integer.from_int(0)
  for term in terms.split_text(" + ") {
    (first, second) = term.trim_prefix("-").cut('*')
    name = second else first
    multiple = whole_number(if second is none { "1" } else { first })
    number = name.trim_prefix("y").to_int()
    value = if number is some(n) { readings[n - 1].whole() } else { sample.certified.whole() }
    expect number is not none or name == "ref"
    total = total.add(multiple.mul(if term.starts_with("-") { value.neg() } else { value }))
  }

  Fraction {
    numerator: total,
    denominator: whole_number(divisor else "1").mul(ten_to(most_places)),
  }
}

test "each printed formula gives the printed value, which is the model's" (sample: Sample) {
  text = report_for(sample)
  formulas = lines_under("Formulas", text)
  var expected: List<(Text, Fraction?)> = [("W0", sample.certified.value())]
  for column in 0..sample.columns() {
    expected.push((name_of(column, sample), model.estimate(sample, column)))
  }

  for (name, estimate) in expected {
    cells = cells_for(name, sample, text)
    formula = formulas.filter_map(line => line.strip_prefix("{name} = "))
    if estimate is some(value) {
      expect cells[0] == value.signed_text(places_of(sample)) and cells[2] == value.exact_text()
      expect is_rounded(cells[0], value, places_of(sample)) and is_exactly(cells[2], value)
      expect formula.map(each_formula => evaluate(each_formula, sample).compare(value)) == [0]
    } else {
      expect cells == ["undetermined"] and formula.is_empty()
    }
  }
}

test "each printed standard error is the model's" (sample: Sample) {
  text = report_for(sample)
  expect cells_for("W0", sample, text)[1] == "certified"

  (design, scatter) = (sample.design(), model.reading_variance(sample))
  for column in 0..sample.columns() {
    multiple = model.variance(design, column) else continue
    error = cells_for(name_of(column, sample), sample, text)[1]
    if scatter is some(of_one) {
      variance = Fraction {
        numerator: of_one.numerator.mul(multiple.numerator),
        denominator: of_one.denominator.mul(multiple.denominator),
      }

      expect is_root(error, variance, places_of(sample))
    } else {
      expect error == "unknown"
    }
  }
}

test "the printed leftover errors and their scatter are the model's" (sample: Sample) {
  title = "Leftover errors (reading minus fit), in {unit_of(sample)}\n"
  lines = lines_under(title, report_for(sample))
  (taken, readings, places) = (sample.taken(), sample.readings(), places_of(sample))
  if taken.is_empty() {
    expect lines == ["There are no comparisons yet."]
    return
  }

  expect lines.size == taken.size + 2
  for at, residual in model.residuals(sample) {
    words = lines[at + 1].words().list()
    numbers = words.last_items(3)
    expect words[..words.size - 3].join(" ") == "y{at + 1} {comparison_text(taken[at])}"
    expect is_rounded(numbers[0], readings[at].value(), readings[at].places)
    expect is_rounded(numbers[1], residual, places) and is_exactly(numbers[2], residual)
  }

  summary = lines[lines.size - 1]
  if model.reading_variance(sample) is some(variance) {
    words = summary.trim_prefix("One reading's standard deviation is ").words().list()
    expect is_root(words[0], variance, places)
    expect words[1] == "({model.degrees_of_freedom(sample)}"
  } else {
    expect summary.starts_with("No comparison is to spare")
  }
}

test "weights are listed heaviest first, and equal ones as declared" (sample: Sample) {
  masses = sample.masses()
  rows = lines_under("Corrections", report_for(sample))[1..=masses.size]
  for at, weight in List.filled_by(masses.size, at => at).sorted_by(at => (-masses[at], at)) {
    cells = rows[at].words().list()
    amount = cells[1].trim_chars(ascii_set("kmug"))
    size = match cells[1].trim_prefix(amount) {
      "kg" => 1_000_000_000
      "g" => 1_000_000
      "mg" => 1000
      else => 1
    }

    expect cells[0] == "W{weight}"
    expect amount.to_int().map(count => count * size) == masses[weight] * sample.smallest.micrograms
  }
}

test "criteria add a certificate before the advice, and change nothing else" (trial: Trial) {
  var sections = report_on(trial.text()).split_text("\n\n").map(part => Text(part))
  expect sections.remove(sections.size - 2).starts_with("Certificate, in ")
  expect sections.join("\n\n") == report_for(trial.sample())
}

fn expect_verdicts(trial: Trial, text: Str) {
  sample = trial.sample()
  expect certified_cells(0, sample, text)[2..] == ["none", "reference"]
  for weight in 1..sample.weights() {
    if model.estimate(sample, weight) is none { continue }
    cells = certified_cells(weight, sample, text)
    expect cells[2] == (trial.tolerance_for(sample.masses()[weight])?.text() else "none")
    expect cells[3..].join(" ") == certificate_model.verdict(trial, weight)
  }
}

test "each printed tolerance and verdict is the model's" (trial: Trial) {
  expect_verdicts(trial, report_on(trial.text()))
}

test "realistic sessions get the model's certificate, and between them every verdict" {
  set_time_limit(120s)
  var seen = Set<Verdict>()
  for seed in 0..200 {
    trial = realistic(u16(seed))
    text = report_on(trial.text())
    expect_uncertainties(trial, text)
    expect_doubts(trial, text)
    expect_verdicts(trial, text)
    expect_rounding(trial, text)
    seen.extend(Verdict.all.filter(verdict => text.contains("  {verdict.words}\n")))
  }

  expect seen == Set.of(Verdict.all)
}

test "short sessions with pauses get the model's doubts and verdicts" {
  set_time_limit(120s)
  var with_barely_checked = 0
  for seed in 0..400 {
    trial = short_with_pauses(u16(seed))
    text = report_on(trial.text())
    expect_verdicts(trial, text)
    expect_doubts(trial, text)
    with_barely_checked += Int(text.contains("barely check"))
  }

  expect with_barely_checked >= 50
}
