// Finds a few comparisons of any size that differ in their effect, for when there are too many to
// try them all. It builds them up a weight at a time. Two drafts that are equally far from balanced
// can be finished in the same ways, so it needs to keep only a few of those.
import big { Integer }
import ./search { rises_below }
import ./session { Comparison, Weight, is_fair, mass_on }

// With two, one of them ends with an effect that isn't zero, if any could. More give a choice.
const most_per_excess = 20

// Only a box with many unrelated nominal masses gets near this.
const most_drafts = 20_000

// `excess` is the left side's nominal total, minus the right side's.
data Draft { comparison: Comparison, excess: i128 }

const empty_draft = Draft { comparison: Comparison { left: [], right: [] }, excess: 0 }

// It has some of the weights before `end`, and none of them twice.
spec fn is_draft(draft: Draft, weights: [Weight], end: Int) -> Bool {
  (left, right) = (draft.comparison.left, draft.comparison.right)
  left.size + right.size > 0
    and rises_below(left, end)
    and rises_below(right, end)
    and (every at in left { not right.has(at) })
    and draft.excess == mass_on(left, weights) - mass_on(right, weights)
}

fn Draft.adding(self, weights: [Weight], at: Size, is_left: Bool) -> Draft {
  require at < weights.size
  proved require is_draft(self, weights, at) or self == empty_draft
  claim is_draft(result, weights, at + 1)

  var draft = copy self
  if is_left {
    draft.comparison.left.push(at)
    draft.excess += weights[at].nominal
  } else {
    draft.comparison.right.push(at)
    draft.excess -= weights[at].nominal
  }

  draft
}

// Returns each draft without this weight and with it on either side, and the weight by itself.
fn with_weight(drafts: [Draft], weights: [Weight], at: Size) -> List<Draft> {
  require at < weights.size
  proved require every draft in drafts { is_draft(draft, weights, at) }
  claim every draft in result { is_draft(draft, weights, at + 1) }

  var grown = copy drafts
  for draft in drafts {
    grown.push(draft.adding(weights, at, is_left: true))
    grown.push(draft.adding(weights, at, is_left: false))
  }

  grown.push(empty_draft.adding(weights, at, is_left: true))
  grown.push(empty_draft.adding(weights, at, is_left: false))
  grown
}

// Of the drafts with one excess and one effect, this keeps the one that has the fewest weights.
fn thin_out(drafts: [Draft], effect_of: fn(Comparison) -> List<Integer>) -> List<Draft> {
  claim every draft in result { drafts.has(draft) }

  var kept = List<Draft>(), effects = Map<i128, List<List<Integer>>>()
  for draft in drafts.sorted_by(draft => draft.comparison.pieces()) {
    if kept.size == most_drafts { break }
    edit seen = effects.get_or_insert(draft.excess, [])
    if seen.size == most_per_excess { continue }
    effect = effect_of(draft.comparison)
    if seen.has(effect) { continue }
    seen.push(effect)
    kept.push(draft)
  }

  kept
}

// Adding a weight to a side has to change `effect_of` by the same amounts in every comparison.
pub fn shortlist(
  weights: [Weight],
  effect_of: fn(Comparison) -> List<Integer>,
) -> List<Comparison> {
  claim every comparison in result { is_fair(comparison, weights) }

  var drafts = List<Draft>(), unplaced = weights.sum(weight => i128(weight.nominal))
  for at, weight in weights {
    invariant unplaced == weights[at..].sum(later => later.nominal)
    invariant every draft in drafts {
      is_draft(draft, weights, at) and draft.excess.abs() <= unplaced
    }

    unplaced -= weight.nominal
    candidates = with_weight(drafts, weights, at).filter(draft => draft.excess.abs() <= unplaced)
    drafts = thin_out(candidates, effect_of)
  }

  // No weight is left to place, so these are all balanced.
  prove every draft in drafts { is_fair(draft.comparison, weights) } by {
    balanced_is_fair(draft, weights)
  }

  drafts.map(draft => draft.comparison)
}

// Every weight has some mass, so a balanced draft can't have an empty side.
proof fn balanced_is_fair(draft: Draft, weights: [Weight]) {
  require is_draft(draft, weights, weights.size), draft.excess == 0
  claim is_fair(draft.comparison, weights)
}
