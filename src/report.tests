// How the corrections, their formulas and the leftover errors are printed. The report's other
// sections are tested with their subjects: in undetermined.tests, certificate.tests and
// advice.tests.
import server/scenarios
import ./testing/model
import ./testing/printed { is_exactly, is_root, is_rounded, whole_number }
import ./testing/reports {
  cells_for, corrections_in, lines_under, column_name, places_of, report_for, unit_of,
}
import ./testing/runs { checked_report, pair, result_of }
import ./testing/samples { Sample, most_places, ten_to }
import ./testing/signs { comparison_text }

test "the reference is printed with every certified digit" with scenarios {
  input = pair.replace("+0.5", "-0.123456789012345678901234567")
  expect result_of(input).stdout.contains(" -0.12345678901234567890123456700 ")
}

test "a printed correction's tie goes to the even digit" with scenarios {
  input = """
    reference R 1g 0
    weight A 1g
    weight B 1g
    A vs R = 1
    R vs A = 0
    R vs A = 0
    A vs R = 0
    A vs R = 0
    R vs A = 0
    R vs A = 0
    A vs R = 0
    B vs R = -3
    R vs B = 0
    R vs B = 0
    B vs R = 0
    B vs R = 0
    R vs B = 0
    R vs B = 0
    B vs R = 0
    """

  stdout = checked_report(input, "ties-to-even")
  expect corrections_in(stdout)[1..=2] == ["A 1g +0.12 0.28 1/8", "B 1g -0.38 0.28 -3/8"]
}

// Works out a formula from its printed text, as a technician would.
fn evaluate(formula: Str, sample: Sample) -> Fraction {
  (sum, divisor) = formula.cut_text(" / ")
  terms = sum.trim_prefix("(").trim_suffix(")").replace(" - ", " + -")
  readings = sample.readings()
  var total = Integer.from_int(0)
  for term in terms.split_text(" + ") {
    (first, second) = term.trim_prefix("-").cut('*')
    name = second else first
    multiple = whole_number(if second is none { "1" } else { first })
    number = name.trim_prefix("y").to_int()
    value = if number is some(n) { readings[n - 1].whole() } else { sample.certified.whole() }
    expect number is not none or name == "ref"
    total = total.add(multiple.mul(if term.starts_with("-") { value.neg() } else { value }))
  }

  Fraction {
    numerator: total,
    denominator: whole_number(divisor else "1").mul(ten_to(most_places)),
  }
}

test "each printed formula gives the printed value, which is the model's" (sample: Sample) {
  text = report_for(sample)
  formulas = lines_under("Formulas", text)
  var expected: List<(Text, Fraction?)> = [("W0", sample.certified.value())]
  for column in 0..sample.columns() {
    expected.push((column_name(column, sample), model.estimate(sample, column)))
  }

  for (name, estimate) in expected {
    cells = cells_for(name, sample, text)
    formula = formulas.filter_map(line => line.strip_prefix("{name} = "))
    if estimate is some(value) {
      expect cells[0] == nearest(value, places_of(sample)).signed_text()
        and cells[2] == value.exact_text()
      expect is_rounded(cells[0], value, places_of(sample)) and is_exactly(cells[2], value)
      expect formula.map(each_formula => evaluate(each_formula, sample).compare(value)) == [0]
    } else {
      expect cells == ["undetermined"] and formula.is_empty()
    }
  }
}

test "each printed standard error is the model's" (sample: Sample) {
  text = report_for(sample)
  expect cells_for("W0", sample, text)[1] == "certified"

  (design, scatter) = (sample.design(), model.reading_variance(sample))
  for column in 0..sample.columns() {
    multiple = model.variance(design, column) else continue
    error = cells_for(column_name(column, sample), sample, text)[1]
    if scatter is some(of_one) {
      variance = Fraction {
        numerator: of_one.numerator.mul(multiple.numerator),
        denominator: of_one.denominator.mul(multiple.denominator),
      }

      expect is_root(error, variance, places_of(sample))
    } else {
      expect error == "unknown"
    }
  }
}

test "the printed leftover errors and their scatter are the model's" (sample: Sample) {
  title = "Leftover errors (reading minus fit), in {unit_of(sample)}\n"
  lines = lines_under(title, report_for(sample))
  (taken, readings, places) = (sample.taken(), sample.readings(), places_of(sample))
  if taken.is_empty() {
    expect lines == ["There are no comparisons yet."]
    return
  }

  expect lines.size == taken.size + 2
  for at, residual in model.residuals(sample) {
    words = lines[at + 1].words().list()
    numbers = words.last_items(3)
    expect words[..words.size - 3].join(" ") == "y{at + 1} {comparison_text(taken[at])}"
    expect is_rounded(numbers[0], readings[at].value(), readings[at].places)
    expect is_rounded(numbers[1], residual, places) and is_exactly(numbers[2], residual)
  }

  summary = lines[lines.size - 1]
  if model.reading_variance(sample) is some(variance) {
    words = summary.trim_prefix("One reading's standard deviation is ").words().list()
    expect is_root(words[0], variance, places)
    expect words[1] == "({model.degrees_of_freedom(sample)}"
  } else {
    expect summary.starts_with("No comparison is to spare")
  }
}

test "weights are listed heaviest first, and equal ones as declared" (sample: Sample) {
  masses = sample.masses()
  rows = lines_under("Corrections", report_for(sample))[1..=masses.size]
  for at, weight in List.filled_by(masses.size, at => at).sorted_by(at => (-masses[at], at)) {
    cells = rows[at].words().list()
    amount = cells[1].trim_chars(ascii_set("kmug"))
    size = match cells[1].trim_prefix(amount) {
      "kg" => 1_000_000_000
      "g" => 1_000_000
      "mg" => 1000
      else => 1
    }

    expect cells[0] == "W{weight}"
    expect amount.to_int().map(count => count * size) == masses[weight] * sample.smallest.micrograms
  }
}
