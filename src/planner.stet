// Chooses the next comparison, by trying those with two weights, then those with three, and so on.
// In a tie the earlier one stays, so a suggestion has no more weights than it needs.
import ./forecast { Forecaster, Outlook }
import ./fraction { Fraction }
import ./least_squares { Fit }
import ./search { Search }
import ./session { Comparison, Session }

pub data Suggestion { comparison: Comparison, outlook: Outlook }

pub data Advice {
  best: Suggestion?,
  // Of the weights that are determined now, as a multiple of one reading's variance.
  total_variance: Fraction,
}

pub fn advise(session: Session, fit: Fit) -> Advice {
  forecaster = Forecaster(session, fit)
  var best: Suggestion? = none
  for pieces in 2..=session.weights.size {
    var search = Search(session.weights, pieces)
    loop {
      match search.step() {
        :found(comparison) => {
          outlook = forecaster.outlook(comparison)
          if best is some(leader) and not outlook.is_better_than(leader.outlook) { continue }
          best = Suggestion { comparison, outlook }
        }
        :searching => {}
        :finished => break
      }
    }
  }

  Advice { best, total_variance: forecaster.total_variance }
}
