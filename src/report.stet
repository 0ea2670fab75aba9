// Writes out a calibration for the technician.
import big { Integer }
import unicode
import ./calibration { Calibration, Finding, Formula, finest_places }
import ./certificate { Assessment, Certificate }
import ./doubts { Doubts }
import ./fraction { Fraction, divide_exactly, gcd }
import ./planner { Advice, Suggestion }
import ./rounding { nearest, nearest_root, plain_figures, rounded_figures }
import ./session { Session, mass_text }
import ./unknowns { Quantity, quantities_in }

// Averaging gives a result finer steps than any one reading has.
const extra_places = 2

const fewest_variance_places = 4

fn section(title: Str, body: Str) -> Text {
  "{title}\n" + body.lines().map(line => "  {line}\n").join("")
}

// The drift's name and the zero's have a space, so no weight can have them.
fn name_of(quantity: Quantity, session: Session) -> Text {
  match quantity {
    :weight(at) => session.weights[at].name
    :drift => "balance drift"
    :zero => "balance zero"
  }
}

fn nominal_cell(quantity: Quantity, session: Session) -> Text {
  match quantity {
    :weight(at) => mass_text(session.weights[at].nominal)
    :drift => "per step"
    :zero => "at start"
  }
}

fn finding_cells(finding: Finding, reading_variance: Fraction?, places: Size) -> List<Text> {
  match finding {
    :certified(value) => [nearest(value, places).signed_text(), "certified", value.exact_text()]
    :estimated(estimate) => {
      error = reading_variance.map(of_one => nearest_root(of_one.times(estimate.variance), places))
      value = estimate.value
      [nearest(value, places).signed_text(), error?.text() else "unknown", value.exact_text()]
    }
    :undetermined => ["undetermined"]
  }
}

fn corrections_section(session: Session, calibration: Calibration, places: Size) -> Text {
  var rows: List<List<Text>> = [["Weight", "Nominal", "Correction", "Std. error", "Exact"]]
  for quantity in quantities_in(session) {
    cells = finding_cells(calibration.finding(quantity), calibration.reading_variance, places)
    rows.push([name_of(quantity, session), nominal_cell(quantity, session)] + cells)
  }

  table = unicode.format_table(rows, [:left, :right, :right, :right])
  section("Corrections, in {session.unit.name}", table)
}

// Joins names as in "A, B and C".
fn list_text(names: [Text]) -> Text {
  require not names.is_empty()

  last = names.size - 1
  if last == 0 { names[0] } else { "{names[..last].join(", ")} and {names[last]}" }
}

fn reason_undetermined(session: Session, group: [Quantity]) -> Text {
  names = group.map(quantity => {
    name = name_of(quantity, session)
    if quantity is :weight(_) { name } else { "the {name}" }
  })

  match group {
    [:weight(_)] => "{names[0]} isn't in any comparison."
    [:drift] => "The balance drift can't show before the second comparison."
    [:zero] => "The balance zero can't show before the first comparison."
    else => "The comparisons can't separate {list_text(names)}."
  }
}

fn undetermined_section(session: Session, calibration: Calibration) -> Text? {
  groups = calibration.confounded
  if groups.is_empty() { return none }
  section("Undetermined", groups.map(group => reason_undetermined(session, group)).join("\n"))
}

// Returns the formula in lowest terms, as in (2*y1 - y3 + 4*ref) / 4.
fn formula_text(formula: Formula) -> Text {
  var terms = List<(Integer, Text)>()
  for at, factor in formula.per_reading { terms.push((factor, "y{at + 1}")) }
  terms.push((formula.per_certified, "ref"))
  terms.retain(((factor, _)) => not factor.is_zero())

  var common = copy formula.denominator
  for (factor, _) in terms { common = gcd(common, factor) }

  var sum = ""
  for at, (factor, name) in terms {
    if at > 0 {
      sum.add(if factor.negative { " - " } else { " + " })
    } else if factor.negative {
      sum.add("-")
    }

    multiple = divide_exactly(factor.abs(), common)
    sum.add(if multiple.to_int() == 1 { name } else { "{multiple}*{name}" })
  }

  if common == formula.denominator { return sum }
  "({sum}) / {divide_exactly(formula.denominator, common)}"
}

fn formulas_section(session: Session, calibration: Calibration) -> Text {
  var body = ""
  for quantity in quantities_in(session) {
    name = name_of(quantity, session)
    match calibration.finding(quantity) {
      :certified(_) => body.add("{name} = ref\n")
      :estimated(estimate) => body.add("{name} = {formula_text(estimate.formula)}\n")
      :undetermined => {}
    }
  }

  section("Formulas (y1, y2, ... are the readings, and ref is the certified correction)", body)
}

fn residuals_section(session: Session, calibration: Calibration, places: Size) -> Text {
  title = "Leftover errors (reading minus fit), in {session.unit.name}"
  if session.weighings.is_empty() { return section(title, "There are no comparisons yet.") }

  var rows: List<List<Text>> = [["", "Comparison", "Reading", "Leftover", "Exact"]]
  for at, weighing in session.weighings {
    residual = calibration.residuals[at]
    rows.push([
      "y{at + 1}",
      weighing.comparison.text(session.weights),
      weighing.reading.signed_text(),
      nearest(residual, places).signed_text(),
      residual.exact_text(),
    ])
  }

  scatter = if calibration.reading_variance is some(variance) {
    freedom = calibration.fit.degrees_of_freedom().with_noun("degree", "degrees")
    deviation = nearest_root(variance, places).text()
    "One reading's standard deviation is {deviation} ({freedom} of freedom)."
  } else {
    "No comparison is to spare, so these are zero however noisy the balance is."
  }

  section(title, unicode.format_table(rows, [:left, :left, :right, :right]) + scatter)
}

fn assessment_cells(
  assessment: Assessment,
  session: Session,
  places: Size,
  should_round: Bool,
) -> List<Text> {
  figures = if should_round {
    rounded_figures(assessment, places, session.certified)
  } else {
    plain_figures(assessment, places)
  }

  [
    figures.correction.signed_text(),
    figures.uncertainty?.text() else "unknown",
    assessment.tolerance?.text() else "none",
    assessment.verdict.words,
  ]
}

fn readings_text(positions: [Size]) -> Text { list_text(positions.map(at => "y{at + 1}")) }

fn doubts_text(doubts: Doubts) -> Text {
  var text = ""
  if not doubts.suspect.is_empty() {
    names = readings_text(doubts.suspect)
    text.add("The readings disagree more than this balance should. Check {names}.\n")
  }

  if not doubts.unchecked.is_empty() {
    text.add("No other reading checks {readings_text(doubts.unchecked)}.\n")
  }

  if not doubts.barely_checked.is_empty() {
    text.add("The other readings barely check {readings_text(doubts.barely_checked)}.\n")
  }

  text
}

fn certificate_section(
  session: Session,
  certificate: Certificate,
  places: Size,
  should_round: Bool,
) -> Text {
  var rows: List<List<Text>> = [
    ["Weight", "Nominal", "Correction", "Uncertainty", "Tolerance", "Verdict"],
  ]
  for at, weight in session.weights {
    cells = certificate.assessments[at].map(
      known => assessment_cells(known, session, places, should_round)
    )
    rows.push([weight.name, mass_text(weight.nominal)] + (cells else ["undetermined"]))
  }

  table = unicode.format_table(rows, [:left, :right, :right, :right, :right])
  section("Certificate, in {session.unit.name}", table + doubts_text(certificate.doubts))
}

fn weights_text(session: Session, positions: [Size]) -> Text {
  list_text(positions.map(at => session.weights[at].name))
}

fn benefit_text(session: Session, suggestion: Suggestion, variance_now: Fraction) -> Text {
  outlook = suggestion.outlook
  if not outlook.newly_determined.is_empty() {
    return "It would determine {weights_text(session, outlook.newly_determined)}."
  }

  if outlook.is_independent {
    return "It would determine no new weight yet, but it measures something that the others don't."
  }

  if outlook.total_variance.compare(variance_now) == 0 {
    return "It would only check the others, as it makes no correction more precise."
  }

  // After many comparisons, it takes more places to see what one more does.
  var places = fewest_variance_places
  while nearest(variance_now, places) == nearest(outlook.total_variance, places) { places += 1 }

  before = nearest(variance_now, places).text()
  after = nearest(outlook.total_variance, places).text()
  "It would cut the corrections' total variance from {before} to {after} times one reading's."
}

fn advice_section(session: Session, advice: Advice) -> Text {
  var lines = List<Text>()
  if advice.best is some(best) {
    lines.push(best.comparison.text(session.weights))
    lines.push(benefit_text(session, best, advice.total_variance))
  } else {
    lines.push("No comparison with equal nominal totals was found.")
  }

  match advice.ending {
    :complete => {}
    :beyond_help(weights) => {
      names = weights_text(session, weights)
      lines.push("No comparison can determine {names}. The set needs another weight.")
    }
    :stopped_early(pieces, should_hint) => {
      lines.push("All comparisons of up to {pieces} weights were tried, but not all larger ones.")
      if should_hint {
        lines.push("To try more, use --max-weights with a larger number.")
      }
    }
  }

  section("Next comparison", lines.join("\n"))
}

pub fn report(
  session: Session,
  calibration: Calibration,
  certificate: Certificate?,
  advice: Advice,
  should_round: Bool,
) -> Text {
  places = finest_places(session) + extra_places
  var sections: List<Text> = [corrections_section(session, calibration, places)]
  if undetermined_section(session, calibration) is some(text) { sections.push(text) }
  sections.push(formulas_section(session, calibration))
  sections.push(residuals_section(session, calibration, places))
  if certificate is some(given) {
    sections.push(certificate_section(session, given, places, should_round))
  }

  sections.push(advice_section(session, advice))
  sections.join("\n")
}
