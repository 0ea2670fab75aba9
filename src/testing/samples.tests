// Sessions for the tests to generate, and their text.
import big { Integer }
import random
import ../fraction { Fraction }
import ./signs { comparison_text }

type Pick = Int where 0 <= it < 1000
type Mass = Int where 1 <= it <= 3
pub type Masses = List<Mass> where 1 <= it.size <= 5

// A few weights of any masses, or a real set that's declared in a shuffled order.
pub type Box = few(Masses) | two_decades(shuffle: u16)

// What a mass of 1 stands for.
pub table Smallest | micrograms: Int {
  one_gram         | 1_000_000
  one_microgram    | 1
  tenth_gram       | 100_000
  hundred_grams    | 100_000_000
}

pub type Unit = unstated | kg | g | mg | ug

pub const most_places = 20

type Places = Int where 0 <= it <= most_places

// A reading or a certified correction: `digits` divided by 10 to the power `places`.
pub data Number { digits: i32, places: Places }

// A small skip often lines the drift up with a weight, and a large one makes the numbers long.
type Few = Int where 1 <= it <= 3
type Many = Int where 1 <= it <= 1_000_000
pub type Length = unstated | few(Few) | many(Many)

// `place` picks a comparison for it to come before, or else the end.
pub data Skip { place: Pick, length: Length }
pub type Pace = even | skipping(List<Skip>)

// Where `zero unknown` stands, if anywhere.
pub type Zero = unstated | unknown(place: Pick)

// Weight 0 is the reference, and each step picks one of the comparisons that the box allows.
pub data Sample {
  box: Box,
  smallest: Smallest,
  unit: Unit,
  certified: Number,
  steps: List<(Pick, Number)>,
  pace: Pace,
  zero: Zero,
}

// All that a session says apart from its numbers: what was compared, and when.
pub data Design {
  weights: Size,
  has_unknown_zero: Bool,
  taken: List<List<Int>>,
  drift_steps: List<Int>,
  next_step: Int,
}

pub fn Design.then(self, signs: [Int]) -> Design {
  var longer = copy self
  longer.taken.push(copy signs)
  longer.drift_steps.push(@next_step)
  longer.next_step += 1
  longer
}

pub fn ten_to(exponent: Size) -> Integer { Integer.from_int(10).pow(exponent) }

// Returns the number as a whole count of the finest decimal place that any sample has.
pub fn Number.whole(self) -> Integer { ten_to(most_places - @places).mul_int(@digits) }

pub fn Number.value(self) -> Fraction {
  Fraction { numerator: Integer.from_int(@digits), denominator: ten_to(@places) }
}

pub fn decimal(digits: Integer, places: Size) -> Text {
  var text = "{digits.abs()}".pad_start(places + 1, '0')
  if places > 0 { text.insert(text.size - places, ".") }
  if digits.negative { "-{text}" } else { text }
}

fn Number.text(self) -> Text { decimal(Integer.from_int(@digits), @places) }

pub fn Sample.masses(self) -> List<Int> {
  match @box {
    :few(masses) => masses.map(mass => Int(mass))
    :two_decades(shuffle) => {
      var masses: List<Int> = [20, 10, 10, 5, 2, 2, 1, 1], rng = random.new(shuffle)
      rng.shuffle(edit masses)
      masses
    }
  }
}

// Every box that `few` can stand for.
pub fn small_boxes() -> List<Masses> {
  var boxes = List<Masses>()
  for size in 1..=5 {
    for code in 0..3.pow(size) {
      boxes.push(List.filled_by(size, at => Mass(1 + code / 3.pow(at) % 3)))
    }
  }

  boxes
}

pub fn Sample.weights(self) -> Size { @masses().size }

// The model has a column for the drift, one for each weight after W0, and one for an unknown zero.
pub fn Sample.columns(self) -> Size { @weights() + Int(@zero is :unknown(_)) }

// Every comparison with equal totals, as a sign for each weight: 1 for left, and -1 for right.
pub fn balanced(masses: [Int]) -> List<List<Int>> {
  // Digit j of an index, in base 3, is one more than the sign of weight j.
  var excesses: List<Int> = [0]
  for mass in masses {
    excesses = excesses.map(rest => rest - mass) + excesses + excesses.map(rest => rest + mass)
  }

  var found = List<List<Int>>()
  for code, excess in excesses {
    if excess == 0 {
      found.push(List.filled_by(masses.size, at => code / 3.pow(at) % 3 - 1))
    }
  }

  found.filter(signs => signs.has(1))
}

pub fn Sample.possible(self) -> List<List<Int>> { balanced(@masses()) }

pub fn Sample.taken(self) -> List<List<Int>> {
  possible = @possible()
  if possible.is_empty() { [] } else { @steps.map(step => possible[step.0 % possible.size]) }
}

pub fn Sample.readings(self) -> List<Number> { List.filled_by(@taken().size, at => @steps[at].1) }

fn Length.steps(self) -> Int {
  match self {
    :unstated => 1
    :few(steps) => steps
    :many(steps) => steps
  }
}

// Returns the skips before each comparison, and then those at the end.
fn Sample.gaps(self) -> List<List<Length>> {
  var gaps = List.filled(@taken().size + 1, List<Length>())
  if @pace is :skipping(skips) {
    for skip in skips { gaps[skip.place % gaps.size].push(skip.length) }
  }

  gaps
}

pub fn Sample.design(self) -> Design {
  (taken, gaps) = (@taken(), @gaps())
  above = List.filled_by(gaps.size, at => {
    at + gaps[..=at].sum(gap => gap.sum(length => length.steps()))
  })

  Design {
    weights: @weights(),
    has_unknown_zero: @zero is :unknown(_),
    drift_steps: above[..taken.size],
    next_step: above[taken.size],
    taken,
  }
}

fn skips_text(gap: [Length]) -> Text {
  gap.map(length => if length is :unstated { "skip\n" } else { "skip {length.steps()}\n" }).join("")
}

// Each weight's mass is written in a different unit from the one before.
fn Sample.nominal_text(self, weight: Size) -> Text {
  micrograms = Integer.from_int(@masses()[weight] * @smallest.micrograms)
  (unit, places) = [("g", 6), ("mg", 3), ("kg", 9), ("ug", 0)][weight % 4]
  "{decimal(micrograms, places)}{unit}"
}

pub fn Sample.text_with(self, readings: [Text]) -> Text {
  var text = if @unit is :unstated { "" } else { "unit {@unit.name}\n" }
  text.add("reference W0 {@nominal_text(0)} {@certified.text()}\n")
  for at in 1..@weights() { text.add("weight W{at} {@nominal_text(at)}\n") }

  gaps = @gaps()
  for at, signs in @taken() {
    text.add(skips_text(gaps[at]) + "{comparison_text(signs)} = {readings[at]}\n")
  }

  text.add(skips_text(gaps[gaps.size - 1]))
  :unknown(place) = @zero else return text
  var lines = text.lines().map(line => "{line}\n")
  lines.insert(place % (lines.size + 1), "zero unknown\n")
  lines.join("")
}

pub fn Sample.text(self) -> Text { @text_with(@readings().map(reading => reading.text())) }
