// Why the search misses nothing. Nothing here runs.
part of search

spec fn total_before(weights: [Weight], end: Int) -> Int {
  weights[..end.clamp(0, weights.size)].sum(weight => weight.nominal)
}

// The side starts with `placed`, and has only weights from `from` on after that.
spec fn continues(side: [Size], placed: [Size], from: Int) -> Bool {
  placed.is_prefix_of(side) and (every at in placed.size..side.size { side[at] >= from })
}

// The comparison comes from placing more weights beside these, or after backing up.
spec fn is_pending(
  wanted: Comparison,
  left: [Size],
  right: [Size],
  next: Int,
  next_is_left: Bool,
) -> Bool {
  decreases left.size + right.size

  if is_deeper(wanted, left, right, next) and (next_is_left or wanted.left.get(left.size) != next) {
    return true
  }

  if left.last() is some(last) and not (right.last() is some(other) and other > last) {
    return is_pending(wanted, left[..left.size - 1], right, last, false)
  }

  last = right.last() else return false
  is_pending(wanted, left, right[..right.size - 1], last + 1, true)
}

spec fn is_deeper(wanted: Comparison, left: [Size], right: [Size], next: Int) -> Bool {
  continues(wanted.left, left, next)
    and continues(wanted.right, right, next)
    and left.size + right.size < pieces_in(wanted)
}

spec fn lies_between(side: [Size], from: Int, end: Int) -> Bool {
  rises_below(side, end) and (every at in side { at >= from })
}

// Weights from `from` on weigh no more than as many of the first ones there. This is the step that
// needs them to be heaviest first.
proof fn heaviest_bound(weights: [Weight], left: [Size], right: [Size], from: Int) {
  require is_heaviest_first(weights), 0 <= from <= weights.size
  require lies_between(left, from, weights.size), lies_between(right, from, weights.size)
  require every at in left { not right.has(at) }

  spec end = from + left.size + right.size
  claim end <= weights.size
  claim mass_on(left, weights) + mass_on(right, weights)
    <= total_before(weights, end) - total_before(weights, from)

  decreases weights.size - from

  if from == weights.size {
    // No weights remain, so both sides are empty.
    prove left.first() is none and right.first() is none
  } else if left.first() is some(first) and first == from {
    heaviest_bound(weights, left[1..], right, from + 1)
  } else if right.first() is some(first) and first == from {
    heaviest_bound(weights, left, right[1..], from + 1)
  } else {
    heaviest_bound(weights, left, right, from + 1)
  }
}

pub proof fn fits_in_box(comparison: Comparison, weights: [Weight]) {
  require is_heaviest_first(weights), is_candidate(comparison, weights)
  claim pieces_in(comparison) <= weights.size

  heaviest_bound(weights, comparison.left, comparison.right, 0)
}

// On the way to any fair comparison, the weights that remain can make up the difference.
proof fn stays_in_reach(
  wanted: Comparison,
  weights: [Weight],
  left: [Size],
  right: [Size],
  next: Int,
) {
  require is_heaviest_first(weights), is_candidate(wanted, weights), 0 <= next <= weights.size
  require is_deeper(wanted, left, right, next)

  spec end = next + pieces_in(wanted) - left.size - right.size
  claim end <= weights.size
  claim (mass_on(left, weights) - mass_on(right, weights)).abs()
    <= total_before(weights, end) - total_before(weights, next)

  (more_left, more_right) = (wanted.left[left.size..], wanted.right[right.size..])
  heaviest_bound(weights, more_left, more_right, next)
}

proof fn placing_loses_nothing(
  wanted: Comparison,
  weights: [Weight],
  left: [Size],
  right: [Size],
  next: Size,
  is_left: Bool,
) {
  require is_candidate(wanted, weights), rises_below(left, next), rises_below(right, next)
  require is_pending(wanted, left, right, next, is_left)

  spec new_left = if is_left { left + [next] } else { left }
  spec new_right = if is_left { right } else { right + [next] }
  claim is_pending(wanted, new_left, new_right, next + 1, true)
    or (wanted.left == new_left and wanted.right == new_right)
}
