// Says how sure each weight's correction is, and which readings are in doubt.
import ./calibration { Calibration }
import ./doubts { Doubts, find_doubts }
import ./fraction { Fraction }
import ./session { Session }
import ./uncertainty { squared_uncertainty }

pub data Assessment {
  correction: Fraction,
  // None if the uncertainty is unknown.
  squared_uncertainty: Fraction?,
}

pub data Certificate {
  // One for each of the session's weights, which is none if it's undetermined.
  assessments: List<Assessment?>,
  doubts: Doubts,
}

// Returns none if the session doesn't give the reference's uncertainty.
pub fn certify(session: Session, calibration: Calibration) -> Certificate? {
  criteria = try session.criteria
  doubts = find_doubts(session, calibration, criteria.deviation)
  var assessments = List<Assessment?>()
  for at, weight in session.weights {
    assessments.push(match calibration.corrections[at] {
      :certified(correction) => Assessment {
        correction,
        squared_uncertainty: criteria.uncertainty.value().squared(),
      }
      :estimated(estimate) => Assessment {
        correction: estimate.value,
        squared_uncertainty: squared_uncertainty(
          estimate, weight.nominal, session, criteria, calibration,
        ),
      }
      :undetermined => none
    })
  }

  Certificate { assessments, doubts }
}
