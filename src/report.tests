import ./calibration { calibrate }
import ./model
import ./samples { Sample, most_places, ten_to }
import ./parse { parse }
import ./planner { advise }

fn whole_number(text: Str) -> Integer { Integer.parse_decimal(text) else panic("a whole number") }

// Works out a formula from its printed text, as a technician would.
fn evaluate(formula: Str, sample: Sample) -> Fraction {
  (sum, divisor) = formula.cut_text(" / ")
  terms = sum.trim_prefix("(").trim_suffix(")").replace(" - ", " + -")
  readings = sample.readings()
  var total = Integer.from_int(0)
  for term in terms.split_text(" + ") {
    (first, second) = term.trim_prefix("-").cut('*')
    name = second else first
    multiple = whole_number(if second is none { "1" } else { first })
    number = name.trim_prefix("y").to_int()
    value = if number is some(n) { readings[n - 1].whole() } else { sample.certified.whole() }
    expect number is not none or name == "ref"
    total = total.add(multiple.mul(if term.starts_with("-") { value.neg() } else { value }))
  }

  Fraction {
    numerator: total,
    denominator: whole_number(divisor else "1").mul(ten_to(most_places)),
  }
}

test "each printed formula gives the printed correction, which is the model's" (sample: Sample) {
  session = parse(sample.text())
  calibration = calibrate(session)
  text = report(session, calibration, advise(session, calibration.fit, :max_pieces(2)))
  lines = text.lines()
  places =
    max(sample.readings().map(reading => reading.places).max() else 0, sample.certified.places) + 2
  for number in 0..sample.weights() {
    row = lines.first_where(line => line.starts_with("  W{number} ")) else panic("it has a row")
    cells = row.words().list()
    formula = lines.filter_map(line => line.strip_prefix("  W{number} = "))
    expected: Fraction? = if number == 0 {
      sample.certified.value()
    } else {
      model.estimate(sample, number)
    }

    if expected is some(value) {
      expect cells[2] == value.signed_text(places) and cells[4] == value.exact_text()
      expect formula.map(each_formula => evaluate(each_formula, sample).compare(value)) == [0]
    } else {
      expect cells[2..] == ["undetermined"] and formula.is_empty()
    }
  }
}
