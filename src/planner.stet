// Chooses the next comparison, by trying those with two weights, then those with three, and so on.
// In a tie the earlier one stays, so a suggestion has no more weights than it needs.
import ./forecast { Forecaster, Outlook }
import ./fraction { Fraction }
import ./least_squares { Fit }
import ./search { Search }
import ./session { Comparison, Session, is_fair }

// How many weights are in a comparison, on both sides together.
pub type Pieces = Int where it >= 2

// The number of possible comparisons grows exponentially with the box, so a search needs an end.
// Work is counted and not timed, so that the same input always gets the same suggestion.
pub type Reach = max_pieces(Pieces) | max_work(Size)

// This covers all of a box from 1 mg to 1 kg, and takes some seconds.
pub const usual_reach: Reach = :max_work(1_000_000_000)

pub data Suggestion { comparison: Comparison, outlook: Outlook }

pub data Advice {
  best: Suggestion?,
  // If larger comparisons were left out, the size up to which all were tried.
  tried_up_to: Size?,
  // Of the weights that are determined now, as a multiple of one reading's variance.
  total_variance: Fraction,
}

// Roughly how many steps of the search take as long as one forecast.
fn forecast_work(fit: Fit, pieces: Size) -> Int {
  fit.values.size * (pieces + 4) * (fit.denominator.magnitude.limbs.size + 1)
}

// Pairs are few, so they're always all tried.
fn Reach.allows(self, pieces: Size, work: Int) -> Bool {
  match self {
    :max_pieces(most) => pieces <= most
    :max_work(most) => pieces == 2 or work <= most
  }
}

pub fn advise(session: Session, fit: Fit, reach: Reach) -> Advice {
  // A suggestion has equal nominal totals, and never puts one weight on both sides.
  claim if result.best is some(suggestion) { is_fair(suggestion.comparison, session.weights) }

  forecaster = Forecaster(session, fit)
  total_variance = forecaster.total_variance
  var best: Suggestion? = none, work = 0
  for pieces in 2..=session.weights.size {
    var search = Search(session.weights, pieces)
    loop {
      if not reach.allows(pieces, work) {
        return Advice { best, tried_up_to: pieces - 1, total_variance }
      }

      match search.step() {
        :found(comparison) => {
          work += forecast_work(fit, pieces)
          outlook = forecaster.outlook(comparison)
          if best is some(leader) and not outlook.is_better_than(leader.outlook) { continue }
          best = Suggestion { comparison, outlook }
        }
        :searching => work += 1
        :finished => break
      }
    }
  }

  Advice { best, tried_up_to: none, total_variance }
}
