// Chooses the next comparison, by trying those with two weights, then those with three, and so on.
// In a tie the earlier one stays, so a suggestion has no more weights than it needs. If the work
// runs out before any of them measures something new, it tries a shortlist of larger ones.
import ./forecast { Forecaster, Outlook, outranking_carries_on, outranks }
import ./fraction { Fraction }
import ./least_squares { Fit }
import ./search { Search, fits_in_box, is_candidate, pieces_in }
import ./session { Comparison, Session, Weight, is_fair, is_heaviest_first }
import ./shortlist { shortlist }

// How many weights are in a comparison, on both sides together.
pub type Pieces = Int where it >= 2

// The number of possible comparisons grows exponentially with the box, so a search needs an end.
// Work is counted and not timed, so that the same input always gets the same suggestion.
pub type Reach = max_pieces(Pieces) | max_work(Size)

// These limits take in a 5-2-2-1 box from 1 mg to 1 kg, with one more weight of any of its sizes.
// That has up to 416,000 comparisons, and finding them takes up to 13 million steps.
const small_box_weights = 26
const small_box_comparisons = 500_000
const small_box_steps = 20_000_000

// This runs the search without its forecasts, which are what takes the time.
fn is_small_box(weights: [Weight]) -> Bool {
  proved require is_heaviest_first(weights)

  if weights.size > small_box_weights { return false }
  var comparisons = 0, steps = 0
  for pieces in 2..=weights.size {
    var search = Search(weights, pieces)
    loop {
      match search.step() {
        :found(_) => comparisons += 1
        :searching => steps += 1
        :finished => break
      }

      if comparisons > small_box_comparisons or steps > small_box_steps { return false }
    }
  }

  true
}

// Either of these takes some seconds. A long session makes each forecast more work, so a limit on
// work can't promise the full search, even to a small box.
pub fn usual_reach(weights: [Weight]) -> Reach {
  proved require is_heaviest_first(weights)

  if is_small_box(weights) { :max_pieces(small_box_weights) } else { :max_work(1_000_000_000) }
}

pub data Suggestion { comparison: Comparison, outlook: Outlook }

pub data Advice {
  best: Suggestion?,
  // If larger comparisons were left out, the size up to which all were tried.
  tried_up_to: Size?,
  // Of the weights that are determined now, as a multiple of one reading's variance.
  total_variance: Fraction,
  // The undetermined weights, if it tried every comparison and none measures anything new.
  beyond_help: List<Size>,
}

// Roughly how many steps of the search take as long as one forecast.
fn forecast_work(fit: Fit, pieces: Size) -> Int {
  fit.values.size * (pieces + 4) * (fit.denominator.magnitude.limbs.size + 1)
}

// Pairs are few, so they're always all tried.
fn Reach.allows(self, pieces: Size, work: Int) -> Bool {
  match self {
    :max_pieces(most) => pieces <= most
    :max_work(most) => pieces == 2 or work <= most
  }
}

// There's a suggestion, and a comparison with this outlook is no better.
spec fn is_covered(outlook: Outlook, best: Suggestion?) -> Bool {
  best is some(leader) and not outranks(outlook, leader.outlook)
}

// Makes this comparison the suggestion, if it's better than the best so far.
fn consider(take comparison: Comparison, forecaster: Forecaster, edit best: Suggestion?) {
  outlook = forecaster.outlook(comparison)
  if best is some(leader) and not outlook.is_better_than(leader.outlook) { return }
  prove every rival: Outlook {
    if is_covered(rival, best) { not outranks(rival, outlook) }
  } by {
    if best is some(leader) { outranking_carries_on(rival, outlook, leader.outlook) }
  }

  best = Suggestion { comparison, outlook }
}

// Something is undetermined, and the suggestion would do nothing about it.
fn is_stalled(best: Suggestion?, fit: Fit) -> Bool {
  not fit.blind_spots.is_empty() and not (best?.outlook.is_independent else false)
}

pub fn advise(session: Session, fit: Fit, reach: Reach) -> Advice {
  // A suggestion has equal nominal totals, and never puts one weight on both sides.
  claim if result.best is some(suggestion) { is_fair(suggestion.comparison, session.weights) }

  // No comparison has a better forecast, apart from any larger ones that it says it didn't try.
  claim if result.best is some(suggestion) {
    identical(suggestion.outlook, Forecaster(session, fit).outlook(suggestion.comparison))
  }

  claim every other: Comparison {
    if is_candidate(other, session.weights)
        and pieces_in(other) <= (result.tried_up_to else pieces_in(other)) {
      if Forecaster(session, fit).outlook(other) returns outlook {
        is_covered(outlook, result.best)
      }
    }
  }

  // It tries every pair, and all that --max-weights allows, and suggests nothing larger than that.
  claim if result.tried_up_to is some(tried) { tried >= 2 }
  claim if reach is :max_pieces(most) {
    (result.tried_up_to else most) == most
      and (if result.best is some(suggestion) {
        pieces_in(suggestion.comparison) <= most
      } else {
        true
      })
  }

  // A reach that takes in the whole box gets the full search, however long the session is.
  claim if reach is :max_pieces(most) and most >= session.weights.size {
    result.tried_up_to is none
  }

  // It gives up on a weight only if no comparison of any size is forecast to measure anything new.
  claim if not result.beyond_help.is_empty() {
    every other: Comparison {
      if is_candidate(other, session.weights) {
        if Forecaster(session, fit).outlook(other) returns outlook { not outlook.is_independent }
      }
    }
  }

  forecaster = Forecaster(session, fit)
  total_variance = forecaster.total_variance
  var best: Suggestion? = none, work = 0
  for pieces in 2..session.weights.size + 1 {
    invariant every other: Comparison {
      if is_candidate(other, session.weights) and pieces_in(other) < pieces {
        if forecaster.outlook(other) returns outlook { is_covered(outlook, best) }
      }
    }

    var search = Search(session.weights, pieces)
    loop {
      invariant every other: Comparison {
        if is_candidate(other, session.weights)
            and pieces_in(other) <= pieces
            and not search.owes(other) {
          if forecaster.outlook(other) returns outlook { is_covered(outlook, best) }
        }
      }

      if not reach.allows(pieces, work) {
        if reach is :max_work(_) and is_stalled(best, fit) {
          for comparison in shortlist(session.weights, draft => forecaster.responses(draft)) {
            consider(comparison, forecaster, edit best)
          }
        }

        return Advice { best, tried_up_to: pieces - 1, total_variance, beyond_help: [] }
      }

      match search.step() {
        :found(comparison) => {
          work += forecast_work(fit, pieces)
          consider(comparison, forecaster, edit best)
        }
        :searching => work += 1
        :finished => break
      }
    }
  }

  prove every other: Comparison {
    if is_candidate(other, session.weights) { pieces_in(other) <= session.weights.size }
  } by {
    fits_in_box(other, session.weights)
  }

  // Waiting wouldn't help. If a comparison measures nothing new either way round, then the drift
  // is known already, so it measures nothing new at any later step.
  beyond_help: List<Size> = if is_stalled(best, fit) {
    forecaster.undetermined_weights()
  } else {
    []
  }

  Advice { best, tried_up_to: none, total_variance, beyond_help }
}
