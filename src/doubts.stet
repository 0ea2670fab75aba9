// Finds the readings that a certificate can't rely on.
import ./calibration { Calibration, leftover_variance }
import ./fraction { Fraction }
import ./session { Amount, Session }

// How many of its own standard deviations a leftover may be from zero.
const most_deviations = 4

// Readings, by their positions in the session, in order.
pub data Doubts {
  // The most suspect one, and any that tie with it.
  suspect: List<Size>,
  // Those whose leftovers would be zero whatever was read.
  unchecked: List<Size>,
}

pub fn find_doubts(session: Session, calibration: Calibration, deviation: Amount?) -> Doubts {
  // A reading's misfit is the square of its leftover, over that leftover's variance.
  var largest = Fraction.of(0, 1), worst = List<Size>(), unchecked = List<Size>()
  for at, leftover in calibration.residuals {
    variance = leftover_variance(session, calibration.fit, at)
    if variance.numerator.is_zero() {
      unchecked.push(at)
      continue
    }

    misfit = leftover.squared().over(variance)
    order = misfit.compare(largest)
    if order > 0 {
      largest = misfit
      worst.clear()
    }

    if order >= 0 { worst.push(at) }
  }

  is_suspect = deviation is some(known)
    and largest.compare(known.value().times(Fraction.of(most_deviations, 1)).squared()) > 0
  Doubts { suspect: if is_suspect { worst } else { [] }, unchecked }
}
