// A slow model of the certificate, written from its rules and built on the solver's slow model.
import big { Integer }
import ../fraction { Fraction }
import ./model
import ./samples { Design, ten_to }
import ./trials { Trial }

fn ratio(numerator: Int, denominator: Int) -> Fraction {
  Fraction { numerator: Integer.from_int(numerator), denominator: Integer.from_int(denominator) }
}

fn square(number: Fraction) -> Fraction { number.times(number) }

// Each factor in hundredths, after the fewest degrees of freedom that it's for.
const factors: List<(Int, Int)> = [
  (20, 213),
  (10, 228),
  (5, 265),
  (4, 287),
  (3, 331),
  (2, 453),
  (1, 1397),
]

// Returns the square of a weight's share of the reference's uncertainty.
pub fn squared_share(trial: Trial, weight: Size) -> Fraction {
  masses = trial.plain.masses()
  square(trial.uncertainty.value().times(ratio(masses[weight], masses[0])))
}

// The weight has to be determined. Returns none if its uncertainty is unknown.
pub fn squared_uncertainty(trial: Trial, weight: Size) -> Fraction? {
  share = squared_share(trial, weight)
  if weight == 0 { return share }

  part = try squared_weighing_part(trial, weight)
  places = trial.sample().readings().map(reading => reading.places).max() else panic("it's read")
  least = square(Fraction { numerator: Integer.from_int(5), denominator: ten_to(places + 1) })
  share.plus(if part.compare(least) < 0 { least } else { part })
}

// This leaves out the balance's last digit.
fn squared_weighing_part(trial: Trial, weight: Size) -> Fraction? {
  sample = trial.sample()
  multiple = model.variance(sample.design(), weight) else panic("it's determined")
  scatter = model.reading_variance(sample) else ratio(0, 1)
  if trial.deviation is some(deviation) {
    known = square(deviation.value())
    larger = if known.compare(scatter) < 0 { scatter } else { known }
    return square(ratio(2, 1)).times(larger).times(multiple)
  }

  if model.residuals(sample).all(leftover => leftover.numerator.is_zero()) { return none }
  freedom = model.degrees_of_freedom(sample)
  (_, factor) = factors.first_where(row => freedom >= row.0) else panic("one is to spare")
  square(ratio(factor, 100)).times(scatter).times(multiple)
}

// The session with `skip` in a reading's place, so that the others keep their steps.
fn skipping(design: Design, reading: Size) -> Design {
  var others = copy design
  _ = others.taken.remove(reading)
  _ = others.drift_steps.remove(reading)
  others
}

// A reading is unchecked if the others alone measure less than they do with it.
pub fn unchecked(trial: Trial) -> List<Int> {
  design = trial.sample().design()
  rank = model.rank(design)
  List.filled_by(design.taken.size, at => at).filter(at => model.rank(skipping(design, at)) < rank)
}

// Returns the readings that a weight leans on, by solving again without each of them.
fn leaned_on(design: Design, weight: Size) -> List<Int> {
  variance = model.variance(design, weight) else return []
  List.filled_by(design.taken.size, at => at).filter(at => {
    without = model.variance(skipping(design, at), weight) else return true
    without.compare(variance.times(ratio(10, 1))) > 0
  })
}

pub fn barely_checked(trial: Trial) -> List<Int> {
  design = trial.sample().design()
  var readings = Set<Int>()
  for weight in 1..design.weights { readings.extend(leaned_on(design, weight)) }
  readings.difference(Set.of(unchecked(trial))).keys().sorted()
}

// Returns the suspect readings that no other has a larger ratio than.
pub fn most_suspect(trial: Trial) -> List<Int> {
  deviation = trial.deviation else return []
  sample = trial.sample()
  squares = model.residuals(sample).map(leftover => square(leftover))
  variances = model.leftover_variances(sample.design())
    .map(multiple => multiple.times(square(deviation.value())))
  suspect = List
    .filled_by(squares.size, at => at)
    .filter(at => squares[at].compare(variances[at].times(ratio(16, 1))) > 0)
  suspect.filter(at => {
    suspect.all(
      other => squares[other].times(variances[at]).compare(squares[at].times(variances[other])) <= 0
    )
  })
}

// Returns -1, 0 or 1, as the square root of `squared` is less than, equal to or more than `number`.
fn compare_root(squared: Fraction, number: Fraction) -> Int {
  if number.numerator.negative { 1 } else { squared.compare(square(number)) }
}

// The weight has to be determined, and not the reference.
pub fn verdict(trial: Trial, weight: Size) -> Text {
  sample = trial.sample()
  (multiples, _) = model.shares(sample.design(), weight) else panic("it's determined")
  if not most_suspect(trial).is_empty() { return "recheck" }
  if unchecked(trial).any(at => not multiples[at].is_zero()) { return "unchecked" }
  if not leaned_on(sample.design(), weight).is_empty() { return "unchecked" }

  tolerance = trial.tolerance_for(sample.masses()[weight])?.value() else return "no tolerance"
  squared = squared_uncertainty(trial, weight) else return "too uncertain"
  correction = model.estimate(sample, weight) else panic("it's determined")
  size = correction.times(ratio(correction.numerator.sign(), 1))
  excess = size.plus(tolerance.times(ratio(-1, 1)))
  if compare_root(squared, excess) < 0 { return "fail" }
  if compare_root(squared.times(ratio(9, 1)), tolerance) > 0 { return "too uncertain" }
  if compare_root(squared, excess.times(ratio(-1, 1))) <= 0 { "pass" } else { "borderline" }
}
