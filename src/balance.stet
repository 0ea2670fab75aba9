// What a session means, in the technician's terms. The claims on `calibrate` are made in these, so
// they mustn't use the calibration's code. Nothing here runs.
import ./session { Session }
import ./sums { item }

// A correction for each weight, and the balance's drift from one comparison to the next.
pub spec data Values { corrections: List<Int>, drift: Int }

pub spec fn total_on(side: [Size], corrections: [Int]) -> Int {
  side.sum(at => item(corrections, at))
}

// What a balance with no noise would read at this position, counting from 0.
pub spec fn predicted(session: Session, position: Int, values: Values) -> Int {
  weighing = session.weighings.get(position) else return 0
  total_on(weighing.comparison.left, values.corrections)
    - total_on(weighing.comparison.right, values.corrections)
    + position * values.drift
}

// A change to the drift and the other weights, with the reference fixed, that no reading shows.
pub spec fn is_unnoticed(change: Values, session: Session) -> Bool {
  change.corrections.size == session.weights.size
    and change.corrections[session.reference] == 0
    and (every position in 0..session.weighings.size { predicted(session, position, change) == 0 })
}

// What the comparisons are to find: each weight's correction, with the drift in place of the
// reference's.
pub spec fn unknowns_of(values: Values, session: Session) -> [Int] {
  range_list(0, session.weights.size).map(at => {
    if at == session.reference { values.drift } else { item(values.corrections, at) }
  })
}

// The comparisons can't separate this unknown from other weights or from drift.
pub spec fn is_inseparable(unknown: Int, session: Session) -> Bool {
  any change: Values {
    is_unnoticed(change, session) and item(unknowns_of(change, session), unknown) != 0
  }
}
