// Works out exactly what one more comparison would do for precision, without solving again. That
// depends only on which weights are compared and when, and not on any reading.
import big { Integer }
import ./fraction { Fraction }
import ./least_squares { Fit }
import ./session { Comparison, Session }
import ./sums { dot, dot_big }
import ./unknowns { equation_row, unknown_for }

// Where the calibration would stand after a comparison.
pub data Outlook {
  newly_determined: List<Size>,
  // Whether it measures something that no earlier comparisons add up to. Even if that determines no
  // weight yet, it leaves one comparison fewer to make.
  is_independent: Bool,
  // Of all the weights that are then determined, as a multiple of one reading's variance.
  total_variance: Fraction,
} where is_independent or newly_determined.is_empty()

// More weights determined come first, then measuring something new, then a smaller total variance.
pub spec fn outranks(a: Outlook, b: Outlook) -> Bool {
  (more, newer) = (
    a.newly_determined.size - b.newly_determined.size,
    Int(a.is_independent) - Int(b.is_independent),
  )
  more > 0
    or (more == 0 and (newer > 0 or (newer == 0 and is_below(a.total_variance, b.total_variance))))
}

spec fn is_below(a: Fraction, b: Fraction) -> Bool {
  a.numerator.value() * b.denominator.value() < b.numerator.value() * a.denominator.value()
}

// Whatever outranks `a` also outranks all that `a` does.
pub proof fn outranking_carries_on(better: Outlook, a: Outlook, worse: Outlook) {
  claim if outranks(better, a) and outranks(a, worse) { outranks(better, worse) }
}

pub fn Outlook.is_better_than(self, other: Outlook) -> Bool {
  claim result == outranks(self, other)

  if @newly_determined.size != other.newly_determined.size {
    return @newly_determined.size > other.newly_determined.size
  }

  if @is_independent != other.is_independent { return @is_independent }
  @total_variance.compare(other.total_variance) < 0
}

// A weight's position in the session, and its number among the fit's unknowns.
data Undetermined { weight: Size, unknown: Size }

// The lists leave out the reference. The drift and the zero aren't weights.
pub type Forecaster {
  session: read Session,
  fit: read Fit,
  // The unknowns of the weights that are determined.
  determined: List<Size>,
  undetermined: List<Undetermined>,
  pub readonly total_variance: Fraction,
}

pub fn Forecaster.new(session: Session, fit: Fit) -> Forecaster {
  var determined = List<Size>(), undetermined = List<Undetermined>(), total = Integer.from_int(0)
  for weight in 0..session.weights.size {
    unknown = unknown_for(:weight(weight), session) else continue
    if fit.formulas[unknown] is none {
      undetermined.push(Undetermined { weight, unknown })
    } else {
      determined.push(unknown)
      total = total.add(fit.covariance[unknown][unknown])
    }
  }

  total_variance = Fraction { numerator: total, denominator: fit.denominator }
  Forecaster { session, fit, determined, undetermined, total_variance }
}

pub fn Forecaster.undetermined_weights(self) -> List<Size> {
  @undetermined.map(sought => sought.weight)
}

fn Forecaster.next_row(self, comparison: Comparison) -> List<Int> {
  equation_row(@session, comparison, @session.next_step)
}

fn Forecaster.responses_to(self, row: [Int]) -> List<Integer> {
  @fit.blind_spots.map(spot => dot(row, spot))
}

// How far each blind spot would move this comparison's reading. That alone decides whether it
// measures something new, and which weights it determines.
pub fn Forecaster.responses(self, comparison: Comparison) -> List<Integer> {
  @responses_to(@next_row(comparison))
}

pub fn Forecaster.outlook(self, comparison: Comparison) -> Outlook {
  row = @next_row(comparison)
  responses = @responses_to(row)
  if responses.find_where(response => not response.is_zero()) is some(pivot) {
    @outlook_of_independent(row, responses, pivot)
  } else {
    @outlook_of_repeat(row)
  }
}

// Returns each unknown's covariance with the fit's prediction of this row's reading, and the
// variance of that reading minus the prediction. Both are over the fit's denominator.
fn Forecaster.prediction(self, row: [Int]) -> (List<Integer>, Integer) {
  covariances = @fit.covariance.map(others => dot(row, others))
  surprise = dot(row, covariances).add(@fit.denominator)
  (covariances, surprise)
}

// The fit already predicts this reading, so taking it makes variances smaller, by the
// Sherman-Morrison formula.
fn Forecaster.outlook_of_repeat(self, row: [Int]) -> Outlook {
  (covariances, surprise) = @prediction(row)
  counted = @determined.map(unknown => covariances[unknown])
  change = Fraction {
    numerator: dot_big(counted, counted).neg(),
    denominator: surprise.mul(@fit.denominator),
  }

  Outlook {
    newly_determined: [],
    is_independent: false,
    total_variance: @total_variance.plus(change),
  }
}

// This reading is used up in removing a blind spot, so it changes no variance that's already known.
// It determines a weight if every blind spot moves the two in the same ratio, since the weight
// minus that multiple of the reading is then known already. `responses[pivot]` isn't zero.
fn Forecaster.outlook_of_independent(
  self,
  row: [Int],
  responses: [Integer],
  pivot: Size,
) -> Outlook {
  spots = @fit.blind_spots
  response = responses[pivot]
  gained = @undetermined.filter(sought => {
    moved = spots[pivot][sought.unknown]
    not moved.is_zero()
      and (every at, spot in spots {
        spot[sought.unknown].mul(response) == moved.mul(responses[at])
      })
  })

  if gained.is_empty() {
    return Outlook { newly_determined: [], is_independent: true, total_variance: @total_variance }
  }

  // With r = moved / response, a weight's variance is its own - 2 r covariance + r^2 surprise.
  (covariances, surprise) = @prediction(row)
  var added = Integer.from_int(0)
  for sought in gained {
    moved = spots[pivot][sought.unknown]
    own_part = @fit.covariance[sought.unknown][sought.unknown].mul(response).mul(response)
    shared_part = covariances[sought.unknown].mul(moved).mul(response).mul_int(2)
    added = added.add(own_part).sub(shared_part).add(surprise.mul(moved).mul(moved))
  }

  change = Fraction { numerator: added, denominator: response.mul(response).mul(@fit.denominator) }
  newly_determined = gained.map(sought => sought.weight)
  Outlook { newly_determined, is_independent: true, total_variance: @total_variance.plus(change) }
}
