// Sessions with criteria for a certificate, for the tests to generate, and their text.
import big { Integer }
import random
import ../fraction { Fraction }
import ./samples { Number, Sample, Skip, decimal, ten_to }

type Digits = Int where 1 <= it <= 99
type Places = Int where 0 <= it <= 5

// `digits` divided by 10 to the power `places`.
pub data Amount { digits: Digits, places: Places }

// A sample's own readings disagree wildly. Calm ones are at most this many hundredths, which is
// about the size of the amounts, and often makes ties.
type Hundredths = Int where 0 <= it <= 9
pub type Balance = wild | calm(Hundredths)

// A tolerance has fewer places than the other amounts, so that it's often the largest.
type FewPlaces = Int where 0 <= it <= 2
pub type Tolerance = unstated | stated(Digits, FewPlaces)

pub data Trial {
  plain: Sample,
  balance: Balance,
  uncertainty: Amount,
  deviation: Amount?,
  // One for each of `masses`, whether or not a weight has it.
  tolerances: [Tolerance; 6],
}

const masses = [1, 2, 3, 5, 10, 20]

pub fn Amount.value(self) -> Fraction {
  Fraction { numerator: Integer.from_int(@digits), denominator: ten_to(@places) }
}

pub fn Amount.text(self) -> Text { decimal(Integer.from_int(@digits), @places) }

fn calmed(number: Number, most: Hundredths) -> Number {
  Number { digits: number.digits % i32(most + 1), places: 2 }
}

// The session without its criteria.
pub fn Trial.sample(self) -> Sample {
  :calm(most) = @balance else return @plain
  Sample {
    ..@plain,
    certified: calmed(@plain.certified, most),
    steps: @plain.steps.map(step => (step.0, calmed(step.1, most))),
  }
}

pub fn Trial.tolerance_for(self, mass: Int) -> Amount? {
  :stated(digits, places) = @tolerances[try masses.find(mass)] else return none
  Amount { digits, places }
}

pub fn Trial.text(self) -> Text {
  var text = @sample().text() + "uncertainty {@uncertainty.text()}\n"
  if @deviation is some(deviation) { text = "deviation {deviation.text()}\n" + text }
  for mass in masses {
    tolerance = @tolerance_for(mass) else continue
    text.add("tolerance {mass * @plain.smallest.micrograms}ug {tolerance.text()}\n")
  }

  text
}

// Generated trials are mostly short, and seldom come near a tolerance. This one has up to 30 calm
// readings, and criteria of about the size that makes any verdict possible.
pub fn realistic(seed: u16) -> Trial {
  var rng = random.new(seed)
  plain = Sample {
    box: if seed % 8 == 0 {
      :two_decades(seed)
    } else {
      :few(List.filled_by(4, _ => 1 + rng.below(2)))
    },
    smallest: :one_gram,
    unit: :unstated,
    certified: Number { digits: i32(rng.below(19) - 9), places: 2 },
    steps: List.filled_by(rng.below(31), _ => {
      (rng.below(1000), Number { digits: i32(rng.below(19) - 9), places: 2 })
    }),
    pace: :skipping(List.filled_by(rng.below(3), _ => Skip {
      place: rng.below(1000),
      length: :unstated,
    })),
    zero: if rng.below(2) == 0 { :unknown(0) } else { :unstated },
  }

  var tolerances = [Tolerance.unstated; 6]
  for edit tolerance in tolerances {
    if rng.below(8) > 0 { tolerance = :stated(1 + rng.below(15), 2) }
  }

  Trial {
    plain,
    balance: :calm(rng.below(10)),
    uncertainty: Amount { digits: 1 + rng.below(20), places: 3 },
    deviation: if rng.below(2) == 0 {
      Amount { digits: 1 + rng.below(20), places: 3 }
    } else {
      none
    },
    tolerances,
  }
}

// A realistic trial that's cut to a few readings, with pauses of any length among them. That often
// leaves a reading barely checked.
pub fn short_with_pauses(seed: u16) -> Trial {
  var trial = realistic(seed), rng = random.new(seed)
  trial.plain.steps.truncate(5 + rng.below(8))
  trial.plain.pace = :skipping(List.filled_by(2, _ => Skip {
    place: rng.below(1000),
    length: :many(1 + rng.below(10.pow(1 + rng.below(6)))),
  }))

  trial
}
