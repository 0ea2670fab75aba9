// Finds the readings that a certificate can't rely on.
part doubts_terms

import ./balance { is_unchecked }
import ./calibration { Calibration, has_true_leftovers, leftover_variance, own_share }
import ./fraction { Fraction }
import ./ratios {
  Ratio, as_written, exactly, is_at_most, order_carries_on, product, quotient, square, whole,
}
import ./session { Amount, Session }
import ./sums { exact, item }

// How many of its own standard deviations a leftover may be from zero.
const most_deviations = 4

// How many times as large a weight's variance may be without any one reading.
const most_variance_growth = 10

// Readings and weights are given by their positions in the session, and readings are in order.
pub data Doubts {
  // The most suspect reading, and any that tie with it.
  suspect: List<Size>,
  // Those whose leftovers would be zero whatever was read.
  unchecked: List<Size>,
  // The other readings that some weight leans on.
  barely_checked: List<Size>,
  // The weights that lean on a reading, which includes all that use an unchecked one.
  leaning: Set<Size>,
}

fn unchecked_readings(variances: [Fraction]) -> List<Size> {
  claim every at: Size {
    result.has(at) == (at < variances.size and variances[at].numerator.value() == 0)
  }

  var unchecked = List<Size>()
  for at, variance in variances {
    if variance.numerator.is_zero() { unchecked.push(at) }
  }

  unchecked
}

// `variance` is that of the reading's leftover.
fn weights_leaning_on(
  at: Size,
  variance: Fraction,
  session: Session,
  calibration: Calibration,
) -> Set<Size> {
  proved require exactly(variance) == leftover_variance_of(at, session, calibration)
  proved require (variance.numerator.value() == 0) == is_unchecked(at, session)
  claim every weight: Size {
    result.has(weight) == leans_on(weight, at, session, calibration)
  }

  limit = variance.times(Fraction.of(most_variance_growth - 1, 1))
  var weights = Set<Size>()
  for weight, finding in calibration.corrections {
    invariant every done: Size {
      weights.has(done) == (done < weight and leans_on(done, at, session, calibration))
    }

    :estimated(estimate) = finding else continue
    formula = estimate.formula
    multiple = Fraction { numerator: formula.per_reading[at], denominator: formula.denominator }
    (squared, most) = (multiple.squared(), estimate.variance.times(limit))
    leans = squared.compare(most) > 0
    prove (squared.numerator.value() > 0) == (multiple.numerator.value() != 0)
    prove if is_unchecked(at, session) { leans == (squared.numerator.value() > 0) }
    prove leans == leans_on(weight, at, session, calibration)
    if leans { _ = weights.add(weight) }
  }

  weights
}

// Returns the weights that lean on any reading, and the readings that are barely checked.
fn find_leaning(
  variances: [Fraction],
  session: Session,
  calibration: Calibration,
) -> (Set<Size>, List<Size>) {
  proved require are_leftover_variances(variances, session, calibration)
  claim every weight in 0..calibration.corrections.size {
    result.0.has(weight)
      == (any at in 0..variances.size { leans_on(weight, at, session, calibration) })
  }

  claim every at: Size {
    result.1.has(at) == (at < variances.size and is_barely_checked(at, session, calibration))
  }

  var leaning = Set<Size>(), barely_checked = List<Size>()
  for at, variance in variances {
    invariant every weight in 0..calibration.corrections.size {
      leaning.has(weight) == (any done in 0..at { leans_on(weight, done, session, calibration) })
    }

    invariant every done: Size {
      barely_checked.has(done) == (done < at and is_barely_checked(done, session, calibration))
    }

    weights = weights_leaning_on(at, variance, session, calibration)
    leaning.add_all(weights)
    if not weights.is_empty() and not variance.numerator.is_zero() { barely_checked.push(at) }
  }

  (leaning, barely_checked)
}

// The largest misfit of any reading that's checked, and the readings that have it. A misfit is the
// square of a leftover, over that leftover's variance.
data Worst { misfit: Fraction, readings: List<Size> }

fn find_worst(variances: [Fraction], session: Session, calibration: Calibration) -> Worst {
  proved require are_leftover_variances(variances, session, calibration)
  claim is_worst_before(variances.size, result, session, calibration)

  var worst = Worst { misfit: Fraction.of(0, 1), readings: [] }
  for at, variance in variances {
    invariant is_worst_before(at, worst, session, calibration)

    if variance.numerator.is_zero() { continue }
    misfit = calibration.residuals[at].squared().over(variance)
    prove exactly(misfit) == misfit_of(at, session, calibration)
    order = misfit.compare(worst.misfit)
    if order > 0 {
      prove every done in 0..at {
        if not is_unchecked(done, session) {
          is_at_most(misfit_of(done, session, calibration), exactly(misfit))
        }
      } by {
        order_carries_on(
          misfit_of(done, session, calibration),
          exactly(worst.misfit),
          exactly(misfit),
        )
      }

      worst = Worst { misfit, readings: [at] }
    } else if order == 0 {
      worst.readings.push(at)
    }
  }

  worst
}

// One bad reading spreads into the other leftovers, so only the worst are named.
fn suspect_readings(
  variances: [Fraction],
  session: Session,
  calibration: Calibration,
  deviation: Amount?,
) -> List<Size> {
  proved require are_leftover_variances(variances, session, calibration)
  claim every at in result {
    at < variances.size and is_suspect(at, session, calibration, deviation)
  }

  claim every at in 0..variances.size {
    if is_suspect(at, session, calibration, deviation) { not result.is_empty() }
  }

  known = deviation else return []
  worst = find_worst(variances, session, calibration)
  limit = known.value().times(Fraction.of(most_deviations, 1)).squared()
  if worst.misfit.compare(limit) <= 0 {
    prove every at in 0..variances.size {
      if not is_unchecked(at, session) {
        is_at_most(misfit_of(at, session, calibration), exactly(limit))
      }
    } by {
      order_carries_on(misfit_of(at, session, calibration), exactly(worst.misfit), exactly(limit))
    }

    return []
  }

  prove every at in worst.readings {
    not is_at_most(misfit_of(at, session, calibration), exactly(limit))
  }

  worst.readings
}

pub fn find_doubts(session: Session, calibration: Calibration, deviation: Amount?) -> Doubts {
  proved require has_true_leftovers(calibration, session)
  claim are_true_doubts(result, session, calibration, deviation)

  variances =
    List.filled_by(session.weighings.size, at => leftover_variance(session, calibration.fit, at))
  (leaning, barely_checked) = find_leaning(variances, session, calibration)
  Doubts {
    suspect: suspect_readings(variances, session, calibration, deviation),
    unchecked: unchecked_readings(variances),
    barely_checked,
    leaning,
  }
}
