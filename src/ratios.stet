// Exact arithmetic for the claims about a certificate, apart from the code's. Nothing here runs.
import big
import ./fraction { Fraction, Written }

// The functions here are only meant for ratios whose `below` is above zero.
pub spec data Ratio { above: Int, below: Int }

pub spec fn whole(number: Int) -> Ratio { Ratio { above: number, below: 1 } }

pub spec fn exactly(number: Fraction) -> Ratio {
  Ratio { above: number.numerator.value(), below: number.denominator.value() }
}

pub spec fn as_written(number: Written) -> Ratio {
  Ratio { above: number.digits.value(), below: big.power(10, number.places) }
}

pub spec fn total(a: Ratio, b: Ratio) -> Ratio {
  Ratio { above: a.above * b.below + b.above * a.below, below: a.below * b.below }
}

pub spec fn difference(a: Ratio, b: Ratio) -> Ratio {
  total(a, Ratio { above: -b.above, below: b.below })
}

pub spec fn size_of(a: Ratio) -> Ratio { Ratio { above: max(a.above, -a.above), below: a.below } }

pub spec fn product(a: Ratio, b: Ratio) -> Ratio {
  Ratio { above: a.above * b.above, below: a.below * b.below }
}

pub spec fn quotient(a: Ratio, b: Ratio) -> Ratio {
  Ratio { above: a.above * b.below, below: a.below * b.above }
}

pub spec fn square(a: Ratio) -> Ratio { product(a, a) }

pub spec fn is_at_most(a: Ratio, b: Ratio) -> Bool { a.above * b.below <= b.above * a.below }

pub proof fn order_carries_on(a: Ratio, b: Ratio, c: Ratio) {
  require a.below > 0, b.below > 0, c.below > 0, is_at_most(a, b), is_at_most(b, c)
  claim is_at_most(a, c)
}

pub proof fn adding_never_shrinks(a: Ratio, b: Ratio) {
  require a.below > 0, b.above >= 0
  claim is_at_most(a, total(a, b))
}

pub proof fn roots_keep_order(a: Ratio, b: Ratio) {
  require a.below > 0, b.below > 0, b.above >= 0, is_at_most(square(a), square(b))
  claim is_at_most(size_of(a), b)
}
