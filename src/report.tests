import ./calibration { calibrate }
import ./model { Sample }
import ./parse { parse }
import ./planner { advise }

fn whole_number(text: Str) -> Integer { Integer.parse_decimal(text) else panic("a whole number") }

// Works out a formula from its printed text, as a technician would.
fn evaluate(formula: Str, sample: Sample) -> Fraction {
  (sum, divisor) = formula.cut_text(" / ")
  terms = sum.trim_prefix("(").trim_suffix(")").replace(" - ", " + -")
  var total = Integer.from_int(0)
  for term in terms.split_text(" + ") {
    (first, second) = term.trim_prefix("-").cut('*')
    name = second else first
    multiple = whole_number(if second is none { "1" } else { first })
    number = name.trim_prefix("y").to_int()
    value = if number is some(n) { sample.readings()[n - 1] } else { Int(sample.certified) }
    expect number is not none or name == "ref"
    total = total.add(multiple.mul_int(if term.starts_with("-") { -value } else { value }))
  }

  Fraction { numerator: total, denominator: whole_number(divisor else "1").mul_int(1000) }
}

test "each printed formula gives the printed correction, which is the model's" (sample: Sample) {
  session = parse(sample.text(sample.readings()))
  calibration = calibrate(session)
  text = report(session, calibration, advise(session, calibration.fit, :max_pieces(2)))
  lines = text.lines()
  for number in 0..sample.grams.size {
    row = lines.first_where(line => line.starts_with("  W{number} ")) else panic("it has a row")
    cells = row.words().list()
    formula = lines.filter_map(line => line.strip_prefix("  W{number} = "))
    certified = Fraction {
      numerator: Integer.from_int(sample.certified),
      denominator: Integer.from_int(1000),
    }

    expected: Fraction? = if number == 0 { certified } else { sample.estimate(number) }
    if expected is some(value) {
      expect cells[2] == value.signed_text(5) and cells[4] == value.exact_text()
      expect formula.map(each_formula => evaluate(each_formula, sample).compare(value)) == [0]
    } else {
      expect cells[2..] == ["undetermined"] and formula.is_empty()
    }
  }
}
