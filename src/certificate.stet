// Says whether each weight is within tolerance, and how sure that is.
part certificate_terms, certificate_proofs

import ./balance { is_unchecked }
import ./calibration { Calibration, Estimate, has_true_leftovers }
import ./doubts { Doubts, are_true_doubts, find_doubts, is_suspect, leans_on }
import ./fraction { Fraction }
import ./ratios {
  Ratio, as_written, difference, exactly, is_at_most, order_carries_on, quotient, roots_keep_order,
  size_of, square, whole,
}
import ./session { Amount, Criteria, Session }
import ./uncertainty { covers_last_digit, is_whole_uncertainty, share_of, squared_uncertainty }

pub table Verdict | words: Str {
  reference       | "reference"
  recheck         | "recheck"
  unchecked       | "unchecked"
  no_tolerance    | "no tolerance"
  failed          | "fail"
  too_uncertain   | "too uncertain"
  passed          | "pass"
  borderline      | "borderline"
}

pub data Assessment {
  correction: Fraction,
  // None if the uncertainty is unknown.
  squared_uncertainty: Fraction?,
  tolerance: Amount?,
  verdict: Verdict,
}

pub data Certificate {
  // One for each of the session's weights, which is none if it's undetermined.
  assessments: List<Assessment?>,
  doubts: Doubts,
}

// Compares squares, so that no square root has to be rounded.
fn against_tolerance(correction: Fraction, squared: Fraction, tolerance: Fraction) -> Verdict {
  require not squared.numerator.negative, not tolerance.numerator.negative
  claim result == verdict_by_size(exactly(correction), exactly(squared), exactly(tolerance))
  claim if result is :passed {
    is_surely_within(exactly(correction), exactly(squared), exactly(tolerance))
  } by {
    margin_is_enough(exactly(correction), exactly(squared), exactly(tolerance))
  }

  margin = tolerance.minus(correction.abs())
  third = tolerance.times(Fraction.of(1, 3))
  prove exactly(margin) == difference(exactly(tolerance), size_of(exactly(correction)))
  prove exactly(third) == quotient(exactly(tolerance), whole(3))
  spec excess = difference(size_of(exactly(correction)), exactly(tolerance))
  prove square(excess) == square(exactly(margin))
  is_outside = margin.numerator.negative
  against_uncertainty = margin.squared().compare(squared)
  prove is_outside == (excess.above > 0)
  prove root_is_below(exactly(squared), excess) == (is_outside and against_uncertainty > 0)
  if is_outside and against_uncertainty > 0 { return :failed }
  if squared.compare(third.squared()) > 0 { return :too_uncertain }
  if not is_outside and against_uncertainty >= 0 { :passed } else { :borderline }
}

fn verdict_on(
  at: Size,
  correction: Fraction,
  squared: Fraction?,
  tolerance: Amount?,
  doubts: Doubts,
) -> Verdict {
  if not doubts.suspect.is_empty() { return :recheck }
  if doubts.leaning.has(at) { return :unchecked }
  allowed = tolerance else return :no_tolerance
  known = squared else return :too_uncertain
  against_tolerance(correction, known, allowed.value())
}

fn assess(
  at: Size,
  session: Session,
  calibration: Calibration,
  criteria: Criteria,
  doubts: Doubts,
) -> Assessment? {
  proved require are_true_doubts(doubts, session, calibration, criteria.deviation)
  claim is_due(result, at, session, calibration, criteria)
  claim if result is some(given) and given.verdict is :passed {
    is_safe_to_pass(given, at, session, calibration, criteria)
  }

  claim if result is some(given) and given.squared_uncertainty is some(squared) {
    given.verdict is :reference or covers_last_digit(squared, session)
  }

  nominal = session.weights[at].nominal
  match calibration.corrections[at] {
    :certified(correction) => Assessment {
      correction,
      squared_uncertainty: criteria.uncertainty.value().squared(),
      tolerance: none,
      verdict: :reference,
    }
    :estimated(estimate) => {
      squared = squared_uncertainty(estimate, nominal, session, criteria, calibration)
      tolerance: read Amount? = criteria.tolerances.get(nominal)
      verdict = verdict_on(at, estimate.value, squared, tolerance, doubts)
      Assessment { correction: estimate.value, squared_uncertainty: squared, tolerance, verdict }
    }
    :undetermined => none
  }
}

// Returns none if the session doesn't give the reference's uncertainty.
pub fn certify(session: Session, calibration: Calibration) -> Certificate? {
  proved require has_true_leftovers(calibration, session)
  claim (result is none) == (session.criteria is none)
  claim if result is some(certificate) and session.criteria is some(criteria) {
    are_true_doubts(certificate.doubts, session, calibration, criteria.deviation)
      and certificate.assessments.size == session.weights.size
      and (every at, assessment in certificate.assessments {
        is_due(assessment, at, session, calibration, criteria)
      })
  }

  // A weight passes only if its correction, give or take its whole uncertainty, is within
  // tolerance, no reading that it rests on is suspect or unchecked, and it leans on no reading.
  claim if result is some(certificate) and session.criteria is some(criteria) {
    every at, assessment in certificate.assessments {
      if assessment is some(given) and given.verdict is :passed {
        is_safe_to_pass(given, at, session, calibration, criteria)
      }
    }
  }

  // No solved weight's known uncertainty is below half the readings' last place.
  claim if result is some(certificate) {
    every assessment in certificate.assessments {
      if assessment is some(given) and given.squared_uncertainty is some(squared) {
        given.verdict is :reference or covers_last_digit(squared, session)
      }
    }
  }

  criteria = try session.criteria
  doubts = find_doubts(session, calibration, criteria.deviation)
  assessments =
    List.filled_by(session.weights.size, at => assess(at, session, calibration, criteria, doubts))
  Certificate { assessments, doubts }
}
