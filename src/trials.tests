// Sessions with criteria for a certificate, for the tests to generate, and their text.
import big { Integer }
import ./fraction { Fraction }
import ./samples { Number, Sample, decimal, ten_to }

type Digits = Int where 1 <= it <= 99
type Places = Int where 0 <= it <= 5

// `digits` divided by 10 to the power `places`.
pub data Amount { digits: Digits, places: Places }

// A sample's own readings disagree wildly. Calm ones are at most this many hundredths, which is
// about the size of the amounts, and often makes ties.
type Spread = Int where 0 <= it <= 9
pub type Balance = wild | calm(Spread)

pub data Trial { plain: Sample, balance: Balance, uncertainty: Amount, deviation: Amount? }

pub fn Amount.value(self) -> Fraction {
  Fraction { numerator: Integer.from_int(@digits), denominator: ten_to(@places) }
}

pub fn Amount.text(self) -> Text { decimal(Integer.from_int(@digits), @places) }

fn calmed(number: Number, spread: Spread) -> Number {
  Number { digits: number.digits % i32(spread + 1), places: 2 }
}

// The session without its criteria.
pub fn Trial.sample(self) -> Sample {
  :calm(spread) = @balance else return @plain
  Sample {
    ..@plain,
    certified: calmed(@plain.certified, spread),
    steps: @plain.steps.map(step => (step.0, calmed(step.1, spread))),
  }
}

pub fn Trial.text(self) -> Text {
  var text = @sample().text() + "uncertainty {@uncertainty.text()}\n"
  if @deviation is some(deviation) { text = "deviation {deviation.text()}\n" + text }
  text
}
