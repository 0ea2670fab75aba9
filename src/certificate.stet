// Says whether each weight is within tolerance, and how sure that is.
import ./calibration { Calibration, Estimate, has_true_leftovers }
import ./doubts { Doubts, are_true_doubts, find_doubts }
import ./fraction { Fraction }
import ./session { Amount, Session }
import ./uncertainty { squared_uncertainty }

pub table Verdict | words: Str {
  reference       | "reference"
  recheck         | "recheck"
  unchecked       | "unchecked"
  no_tolerance    | "no tolerance"
  failed          | "fail"
  too_uncertain   | "too uncertain"
  passed          | "pass"
  borderline      | "borderline"
}

pub data Assessment {
  correction: Fraction,
  // None if the uncertainty is unknown.
  squared_uncertainty: Fraction?,
  tolerance: Amount?,
  verdict: Verdict,
}

pub data Certificate {
  // One for each of the session's weights, which is none if it's undetermined.
  assessments: List<Assessment?>,
  doubts: Doubts,
}

// Compares squares, so that no square root has to be rounded.
fn against_tolerance(correction: Fraction, squared: Fraction, tolerance: Fraction) -> Verdict {
  margin = tolerance.minus(correction.abs())
  is_outside = margin.numerator.negative
  against_uncertainty = margin.squared().compare(squared)
  if is_outside and against_uncertainty > 0 { return :failed }
  if squared.compare(tolerance.times(Fraction.of(1, 3)).squared()) > 0 { return :too_uncertain }
  if not is_outside and against_uncertainty >= 0 { :passed } else { :borderline }
}

fn verdict_on(
  estimate: Estimate,
  squared: Fraction?,
  tolerance: Amount?,
  doubts: Doubts,
) -> Verdict {
  if not doubts.suspect.is_empty() { return :recheck }
  if doubts.unchecked.any(at => not estimate.formula.per_reading[at].is_zero()) {
    return :unchecked
  }

  allowed = tolerance else return :no_tolerance
  known = squared else return :too_uncertain
  against_tolerance(estimate.value, known, allowed.value())
}

// Returns none if the session doesn't give the reference's uncertainty.
pub fn certify(session: Session, calibration: Calibration) -> Certificate? {
  proved require has_true_leftovers(calibration, session)
  claim (result is none) == (session.criteria is none)
  claim if result is some(certificate) and session.criteria is some(criteria) {
    are_true_doubts(certificate.doubts, session, calibration, criteria.deviation)
  }

  criteria = try session.criteria
  doubts = find_doubts(session, calibration, criteria.deviation)
  var assessments = List<Assessment?>()
  for at, weight in session.weights {
    assessments.push(match calibration.corrections[at] {
      :certified(correction) => Assessment {
        correction,
        squared_uncertainty: criteria.uncertainty.value().squared(),
        tolerance: none,
        verdict: :reference,
      }
      :estimated(estimate) => {
        squared = squared_uncertainty(estimate, weight.nominal, session, criteria, calibration)
        tolerance: read Amount? = criteria.tolerances.get(weight.nominal)
        verdict = verdict_on(estimate, squared, tolerance, doubts)
        Assessment { correction: estimate.value, squared_uncertainty: squared, tolerance, verdict }
      }
      :undetermined => none
    })
  }

  Certificate { assessments, doubts }
}
