// Gets reports for the tests, and picks out their parts.
import ../calibration { calibrate }
import ../certificate { certify }
import ../parse { parse }
import ../planner { Reach, advise, usual_reach }
import ../report { report }
import ./samples { Sample }

// This skips `main`, so it's quick enough for generated sessions, and can cut the search short.
pub fn report_on(text: Str, should_round: Bool = false, reach: Reach? = none) -> Text {
  session = parse(text)
  calibration = calibrate(session)
  advice = advise(session, calibration.fit, reach else usual_reach(session.weights))
  report(session, calibration, certify(session, calibration), advice, should_round)
}

pub fn report_for(sample: Sample) -> Text { report_on(sample.text()) }

// Returns the lines under a title, or no lines if there's no such section.
pub fn lines_under(title: Str, text: Str) -> List<Text> {
  found = text.split_text("\n\n").first_where(part => part.starts_with(title)) else return []
  found.lines()[1..].map(line => Text(line.trim()))
}

// Returns the lines below a table's headings, with one space between their cells.
fn rows_under(title: Str, text: Str) -> List<Text> {
  lines_under(title, text)[1..].map(row => row.words().list().join(" "))
}

pub fn corrections_in(text: Str) -> List<Text> { rows_under("Corrections, in ", text) }

pub fn reasons_in(text: Str) -> List<Text> { lines_under("Undetermined\n", text) }

// Returns a row for each weight, and then any lines that name doubtful readings.
pub fn certificate_in(text: Str) -> List<Text> { rows_under("Certificate, in ", text) }

pub fn advice_in(text: Str) -> List<Text> { lines_under("Next comparison\n", text) }

pub fn unit_of(sample: Sample) -> Text {
  if sample.unit is :unstated { "mg" } else { sample.unit.name }
}

pub fn places_of(sample: Sample) -> Size {
  finest = sample.readings().map(reading => reading.places).max() else 0
  max(finest, sample.certified.places) + 2
}

// In the model, column 0 is the drift's, and the zero's follows the weights'.
pub fn column_name(column: Int, sample: Sample) -> Text {
  if column == sample.weights() { return "balance zero" }
  if column == 0 { "balance drift" } else { "W{column}" }
}

// Returns the cells of a row of the corrections, after its name and its nominal mass.
pub fn cells_for(name: Str, sample: Sample, text: Str) -> List<Text> {
  rows = lines_under("Corrections, in {unit_of(sample)}\n", text)
  [row] = rows.filter_map(line => line.strip_prefix("{name} ")) else panic("it has one row")
  row.replace("per step", "-").replace("at start", "-").words().map(word => Text(word))[1..]
}

// Returns the cells of a weight's row in the certificate, after its name and its nominal mass.
pub fn certified_cells(weight: Size, sample: Sample, text: Str) -> List<Text> {
  rows = lines_under("Certificate, in {unit_of(sample)}\n", text)
  [row] = rows.filter_map(line => line.strip_prefix("W{weight} ")) else panic("it has one row")
  row.words().map(word => Text(word))[1..]
}

pub fn listed(names: [Text]) -> Text {
  (most, last) = names.join(" ").cut_last(' ')
  if last is some(name) { "{most.replace(" ", ", ")} and {name}" } else { most }
}

// Returns the names in a list such as "A, B and the balance drift.", in a fixed order.
pub fn names_in(list: Str) -> List<Text> {
  plain = list.trim_suffix(".").replace(" and ", ", ").replace("the ", "")
  plain.split_text(", ").map(name => Text(name)).sorted()
}
