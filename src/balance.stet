// What a session means, in the technician's terms. The claims on `calibrate` are made in these, so
// they mustn't use the calibration's code. Nothing here runs.
import big
import ./fraction { Fraction, Written }
import ./session { Session }
import ./sums { inner, item }

// A correction for each weight, the balance's drift from one step to the next, and what the empty
// balance would read at step 0. That last one only counts if the session says that it's unknown.
pub spec data Values { corrections: List<Int>, drift: Int, zero: Int }

pub spec fn total_on(side: [Size], corrections: [Int]) -> Int {
  side.sum(at => item(corrections, at))
}

// What a balance with no noise would read for the comparison at this position, counting from 0.
pub spec fn predicted(session: Session, position: Int, values: Values) -> Int {
  weighing = session.weighings.get(position) else return 0
  total_on(weighing.comparison.left, values.corrections)
    - total_on(weighing.comparison.right, values.corrections)
    + weighing.step * values.drift
    + if session.has_unknown_zero { values.zero } else { 0 }
}

// A change to the balance and the other weights, with the reference fixed, that no reading shows.
pub spec fn is_unnoticed(change: Values, session: Session) -> Bool {
  change.corrections.size == session.weights.size
    and change.corrections[session.reference] == 0
    and (every position in 0..session.weighings.size { predicted(session, position, change) == 0 })
}

pub spec fn unknowns_in(session: Session) -> Int {
  session.weights.size + Int(session.has_unknown_zero)
}

// What the comparisons are to find: each weight's correction, with the drift in place of the
// reference's, and then the balance's zero if that's unknown.
pub spec fn unknowns_of(values: Values, session: Session) -> [Int] {
  range_list(0, unknowns_in(session)).map(at => {
    if at == session.reference {
      values.drift
    } else if at == session.weights.size {
      values.zero
    } else {
      item(values.corrections, at)
    }
  })
}

// The comparisons can't separate this unknown from other weights, the drift or an unknown zero.
pub spec fn is_inseparable(unknown: Int, session: Session) -> Bool {
  any change: Values {
    is_unnoticed(change, session) and item(unknowns_of(change, session), unknown) != 0
  }
}

// A change to the balance and the other weights, with the reference fixed, that just one reading
// shows.
pub spec fn shows_only_in(position: Int, change: Values, session: Session) -> Bool {
  change.corrections.size == session.weights.size
    and change.corrections[session.reference] == 0
    and (every at in 0..session.weighings.size {
      (predicted(session, at, change) != 0) == (at == position)
    })
}

// Any mistake in this reading would be taken for such a change, and so would leave no leftover.
pub spec fn is_unchecked(position: Int, session: Session) -> Bool {
  any change: Values { shows_only_in(position, change, session) }
}

// One way that the readings could have come about: values, and an error in each reading. They're
// all whole numbers over `scale`, so that this covers all fractions.
pub spec data Account { scale: Int, values: Values, errors: List<Int> }

// The reference has its certified correction, and each reading is its prediction plus its error.
pub spec fn explains(account: Account, session: Session) -> Bool {
  account.scale > 0
    and account.values.corrections.size == session.weights.size
    and account.errors.size == session.weighings.size
    and is_written(session.certified, account.values.corrections[session.reference], account.scale)
    and (every at, weighing in session.weighings {
      is_written(
        weighing.reading,
        predicted(session, at, account.values) + account.errors[at],
        account.scale,
      )
    })
}

// The readings, over the account's scale.
pub spec fn readings_of(account: Account, session: Session) -> [Int] {
  range_list(0, session.weighings.size)
    .map(at => predicted(session, at, account.values) + item(account.errors, at))
}

pub spec fn is_written(number: Written, numerator: Int, denominator: Int) -> Bool {
  number.digits.value() * denominator == numerator * big.power(10, number.places)
}

pub spec fn is_ratio(number: Fraction, numerator: Int, denominator: Int) -> Bool {
  number.numerator.value() * denominator == numerator * number.denominator.value()
}

// No other account of the readings has a smaller sum of squared errors.
pub spec fn is_best_fit(best: Account, session: Session) -> Bool {
  explains(best, session)
    and (every other: Account {
      if explains(other, session) { fits_as_well(best, other) }
    })
}

pub spec fn fits_as_well(a: Account, b: Account) -> Bool {
  inner(a.errors, a.errors) * b.scale * b.scale <= inner(b.errors, b.errors) * a.scale * a.scale
}
