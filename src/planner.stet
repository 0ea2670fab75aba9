// Chooses the next comparison, by trying those with two weights, then those with three, and so on.
// In a tie the earlier one stays, so a suggestion has no more weights than it needs. If the work
// runs out before any of them measures something new, it tries a shortlist of larger ones.
import ./forecast { Forecaster, Outlook, outranking_carries_on, outranks }
import ./fraction { Fraction }
import ./least_squares { Fit }
import ./search { Search, fits_in_box, is_candidate, pieces_in }
import ./session { Comparison, Session, Weight, is_fair, is_heaviest_first }
import ./shortlist { shortlist }

// How many weights are in a comparison, on both sides together.
pub type Pieces = Int where it >= 2

// The number of possible comparisons grows exponentially with the box, so a search needs an end.
// Work is counted and not timed, so that the same input always gets the same suggestion.
pub type Reach = max_pieces(Pieces) | max_work(Size)

// These limits take in a 5-2-2-1 box from 1 mg to 1 kg, with one more weight of any of its sizes.
// That has up to 416,000 comparisons, and finding them takes up to 13 million steps.
const small_box_weights = 26
const small_box_comparisons = 500_000
const small_box_steps = 20_000_000

// Any other box gets this much work, which is counted in steps of the search.
const large_box_work = 1_000_000_000

// This runs the search without its forecasts, which are what takes the time.
fn is_small_box(weights: [Weight]) -> Bool {
  proved require is_heaviest_first(weights)

  if weights.size > small_box_weights { return false }
  var comparisons = 0, steps = 0
  for pieces in 2..=weights.size {
    var search = Search(weights, pieces)
    loop {
      match search.step() {
        :found(_) => comparisons += 1
        :searching => steps += 1
        :finished => break
      }

      if comparisons > small_box_comparisons or steps > small_box_steps { return false }
    }
  }

  true
}

// A small box gets the full search, and any other gets a limit on work. Each takes some seconds. A
// long session makes every forecast more work, so that limit couldn't promise a full search.
pub fn usual_reach(weights: [Weight]) -> Reach {
  proved require is_heaviest_first(weights)

  if is_small_box(weights) { :max_pieces(small_box_weights) } else { :max_work(large_box_work) }
}

pub data Suggestion { comparison: Comparison, outlook: Outlook }

pub type Ending =
  // Every comparison was tried.
  | complete
  // Every comparison was tried, and none measures anything new, so these weights stay undetermined.
  | beyond_help(weights: List<Size>)
  // All comparisons up to this size were tried. The hint is to use a larger --max-weights.
  | stopped_early(tried_up_to: Size, should_hint: Bool)

pub data Advice {
  best: Suggestion?,
  // Of the weights that are determined now, as a multiple of one reading's variance.
  total_variance: Fraction,
  ending: Ending,
}

// If larger comparisons were left out, the size up to which all were tried.
spec fn Advice.tried_up_to(self) -> Size? {
  if @ending is :stopped_early(tried, _) { tried } else { none }
}

// Roughly how many steps of the search take as long as one forecast.
fn forecast_work(fit: Fit, pieces: Size) -> Int {
  fit.values.size * (pieces + 4) * (fit.denominator.magnitude.limbs.size + 1)
}

// Pairs are few, so they're always all tried.
fn Reach.allows(self, pieces: Size, work: Int) -> Bool {
  match self {
    :max_pieces(most) => pieces <= most
    :max_work(most) => pieces == 2 or work <= most
  }
}

// There's a suggestion, and a comparison with this outlook is no better.
spec fn is_covered(outlook: Outlook, best: Suggestion?) -> Bool {
  best is some(leader) and not outranks(outlook, leader.outlook)
}

// Makes this comparison the suggestion, if it's better than the best so far.
fn consider(take comparison: Comparison, forecaster: Forecaster, edit best: Suggestion?) {
  outlook = forecaster.outlook(comparison)
  if best is some(leader) and not outlook.is_better_than(leader.outlook) { return }
  prove every rival: Outlook {
    if is_covered(rival, best) { not outranks(rival, outlook) }
  } by {
    if best is some(leader) { outranking_carries_on(rival, outlook, leader.outlook) }
  }

  best = Suggestion { comparison, outlook }
}

// Tries comparisons from the smallest up, as far as the reach allows. If it leaves any out, it
// returns the size up to which it tried them all.
fn try_by_size(
  session: Session,
  fit: Fit,
  forecaster: Forecaster,
  reach: Reach,
  edit best: Suggestion?,
) -> Size? {
  var work = 0
  for pieces in 2..session.weights.size + 1 {
    invariant every other: Comparison {
      if is_candidate(other, session.weights) and pieces_in(other) < pieces {
        if forecaster.outlook(other) returns outlook { is_covered(outlook, best) }
      }
    }

    var search = Search(session.weights, pieces)
    loop {
      invariant every other: Comparison {
        if is_candidate(other, session.weights)
            and pieces_in(other) <= pieces
            and not search.owes(other) {
          if forecaster.outlook(other) returns outlook { is_covered(outlook, best) }
        }
      }

      if not reach.allows(pieces, work) { return pieces - 1 }
      match search.step() {
        :found(comparison) => {
          work += forecast_work(fit, pieces)
          consider(comparison, forecaster, edit best)
        }
        :searching => work += 1
        :finished => break
      }
    }
  }

  prove every other: Comparison {
    if is_candidate(other, session.weights) { pieces_in(other) <= session.weights.size }
  } by {
    fits_in_box(other, session.weights)
  }

  none
}

fn measures_something_new(best: Suggestion?) -> Bool { best?.outlook.is_independent else false }

// After a search that stopped early, a larger comparison may still find what's undetermined. But a
// limit that the user set on the size has to hold.
fn needs_shortlist(best: Suggestion?, fit: Fit, reach: Reach) -> Bool {
  reach is :max_work(_) and not fit.blind_spots.is_empty() and not measures_something_new(best)
}

fn ending_for(best: Suggestion?, tried_up_to: Size?, forecaster: Forecaster) -> Ending {
  if tried_up_to is some(tried) {
    // A larger limit could still rule out a suggestion that's beyond these, and give a worse one.
    is_beyond = best is some(suggestion) and suggestion.comparison.pieces() > tried
    return :stopped_early(tried, not is_beyond)
  }

  // Waiting wouldn't help. If a comparison measures nothing new either way round, then the drift
  // is known already, so it measures nothing new at any later step.
  undetermined = forecaster.undetermined_weights()
  if undetermined.is_empty() or measures_something_new(best) {
    :complete
  } else {
    :beyond_help(undetermined)
  }
}

pub fn advise(session: Session, fit: Fit, reach: Reach) -> Advice {
  // A suggestion has equal nominal totals, and never puts one weight on both sides.
  claim if result.best is some(suggestion) { is_fair(suggestion.comparison, session.weights) }

  // No comparison has a better forecast, apart from any larger ones that it says it didn't try.
  claim if result.best is some(suggestion) {
    identical(suggestion.outlook, Forecaster(session, fit).outlook(suggestion.comparison))
  }

  claim every other: Comparison {
    if is_candidate(other, session.weights)
        and pieces_in(other) <= (result.tried_up_to() else pieces_in(other)) {
      if Forecaster(session, fit).outlook(other) returns outlook {
        is_covered(outlook, result.best)
      }
    }
  }

  // It tries every pair, and all that --max-weights allows, and suggests nothing larger than that.
  claim if result.tried_up_to() is some(tried) { tried >= 2 }
  claim if reach is :max_pieces(most) {
    (result.tried_up_to() else most) == most
      and (if result.best is some(suggestion) {
        pieces_in(suggestion.comparison) <= most
      } else {
        true
      })
  }

  // A reach that takes in the whole box gets the full search, however long the session is.
  claim if reach is :max_pieces(most) and most >= session.weights.size {
    result.tried_up_to() is none
  }

  // It gives up on a weight only if no comparison of any size is forecast to measure anything new.
  claim if result.ending is :beyond_help(_) {
    every other: Comparison {
      if is_candidate(other, session.weights) {
        if Forecaster(session, fit).outlook(other) returns outlook { not outlook.is_independent }
      }
    }
  }

  forecaster = Forecaster(session, fit)
  var best: Suggestion? = none
  tried_up_to = try_by_size(session, fit, forecaster, reach, edit best)
  if tried_up_to is not none and needs_shortlist(best, fit, reach) {
    for comparison in shortlist(session.weights, draft => forecaster.responses(draft)) {
      consider(comparison, forecaster, edit best)
    }
  }

  ending = ending_for(best, tried_up_to, forecaster)
  Advice { best, total_variance: forecaster.total_variance, ending }
}
