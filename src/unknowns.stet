// The solver knows its unknowns only by number. This says which is which, so that the rest of the
// running code can name a weight, the drift or the zero.
import ./balance { unknowns_in }
import ./session { Comparison, Session, is_fair }

// What the report gives a value for. A weight is given by its position in the session.
pub type Quantity = weight(Size) | drift | zero

// Returns them in the order that the report lists them. The zero is one only if it's unknown.
pub fn quantities_in(session: Session) -> List<Quantity> {
  var quantities = List.filled_by(session.weights.size, at => Quantity.weight(at))
  quantities.push(:drift)
  if session.has_unknown_zero { quantities.push(:zero) }
  quantities
}

pub fn unknown_count(session: Session) -> Size {
  session.weights.size + Int(session.has_unknown_zero)
}

// Returns the number of one of those quantities among the unknowns. Only the reference has none,
// since its correction is known, and the drift takes the number that it leaves free.
pub fn unknown_for(quantity: Quantity, session: Session) -> Size? {
  match quantity {
    :weight(at) => if at == session.reference { none } else { at }
    :drift => session.reference
    :zero => session.weights.size
  }
}

// Returns the quantities that have these numbers, in the order that the report lists them.
pub fn quantities_among(unknowns: [Size], session: Session) -> List<Quantity> {
  quantities_in(session).filter(quantity => {
    unknown_for(quantity, session) is some(unknown) and unknowns.has(unknown)
  })
}

// Returns how much of each unknown is in the reading of a comparison that's taken at `step`.
pub fn equation_row(session: Session, comparison: Comparison, step: Int) -> List<Int> {
  claim if is_fair(comparison, session.weights) { is_row_for(result, session, comparison, step) }

  var row = List.filled(unknown_count(session), 0)
  for weight in comparison.left { set_factor(edit row, :weight(weight), 1, session) }
  for weight in comparison.right { set_factor(edit row, :weight(weight), -1, session) }
  set_factor(edit row, :drift, step, session)
  if session.has_unknown_zero { set_factor(edit row, :zero, 1, session) }
  row
}

fn set_factor(edit row: [Int], quantity: Quantity, factor: Int, session: Session) {
  if unknown_for(quantity, session) is some(unknown) { row[unknown] = factor }
}

pub spec fn sign_of(comparison: Comparison, weight: Int) -> Int {
  Int(comparison.left.any(at => at == weight)) - Int(comparison.right.any(at => at == weight))
}

pub spec fn is_row_for(row: [Int], session: Session, comparison: Comparison, step: Int) -> Bool {
  row.size == unknowns_in(session)
    and (every at in 0..session.weights.size {
      row[at] == if at == session.reference { step } else { sign_of(comparison, at) }
    })
    and (if session.has_unknown_zero { row[session.weights.size] == 1 })
}
