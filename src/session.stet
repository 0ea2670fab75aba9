// What the technician entered: a box of weights, and the comparisons that were made among them.
import ./fraction { Written }

pub type Micrograms = Int where it > 0
pub data Weight { name: Text, nominal: Micrograms }

// A unit is 10 to the power `exponent` micrograms.
pub table Unit | exponent: Size {
  kg           | 9
  g            | 6
  mg           | 3
  ug           | 0
}

// Which weights are on each side, by their positions in the session's `weights`.
pub data Comparison { left: List<Size>, right: List<Size> }

// The reading is the left side's mass minus the right side's, and holds `step` steps of drift.
pub data Weighing { comparison: Comparison, reading: Written, step: Size }

// How many steps one skip can take up.
pub type Pause = Int where 1 <= it <= 1_000_000

pub type Amount = Written where not it.digits.negative and not it.digits.is_zero()

// What a certificate needs besides the readings.
pub data Criteria {
  // The reference's expanded uncertainty (k = 2).
  uncertainty: Amount,
  // One reading's standard deviation, known from the balance's history.
  deviation: Amount?,
  // The largest correction allowed, either way, for each nominal mass.
  tolerances: Map<Micrograms, Amount>,
}

pub type Session {
  // Of the readings and all corrections.
  pub readonly unit: Unit,
  // These include the reference.
  pub readonly weights: List<Weight>,
  pub readonly reference: Size,
  // The reference's correction, from its certificate.
  pub readonly certified: Written,
  // Whether every reading also holds an unknown constant: what the empty balance reads at step 0.
  pub readonly has_unknown_zero: Bool,
  // Only the certificate may depend on these, and there's no certificate without them.
  pub readonly criteria: Criteria?,
  // In the order they were taken.
  pub readonly weighings: List<Weighing>,
  // How many steps all the comparisons and skips take up.
  pub readonly next_step: Size,
} where reference < weights.size
  claim is_heaviest_first(@weights)
  // Every comparison has equal nominal totals, and uses no weight twice.
  claim every weighing in @weighings { is_fair(weighing.comparison, @weights) }

// Starts a session with no comparisons.
pub fn Session.new(
  unit: Unit,
  take weights: List<Weight>,
  reference: Size,
  take certified: Written,
  has_unknown_zero: Bool,
  take criteria: Criteria?,
) -> Session {
  require reference < weights.size
  proved require is_heaviest_first(weights)
  claim result.weighings.is_empty() and result.next_step == 0

  Session {
    unit,
    weights,
    reference,
    certified,
    has_unknown_zero,
    criteria,
    weighings: [],
    next_step: 0,
  }
}

// A comparison carries all the steps before it, and takes up one more.
pub fn Session.add(edit self, take comparison: Comparison, take reading: Written) {
  proved require is_fair(comparison, @weights)
  claim @weighings == old @weighings + [Weighing { comparison, reading, step: old @next_step }]
  claim @next_step == old @next_step + 1

  @weighings.push(Weighing { comparison, reading, step: @next_step })
  @next_step += 1
}

// A skip takes up its steps, and has no reading.
pub fn Session.skip(edit self, steps: Pause) {
  claim @weighings == old @weighings and @next_step == old @next_step + steps

  @next_step += steps
}

// The most decimal places that any reading was written with.
pub fn Session.reading_places(self) -> Size {
  claim every weighing in @weighings { weighing.reading.places <= result }
  claim @weighings.is_empty() or (any weighing in @weighings { weighing.reading.places == result })

  @weighings.max_by(weighing => weighing.reading.places)?.reading.places else 0
}

pub spec fn is_heaviest_first(weights: [Weight]) -> Bool {
  every later in 0..weights.size {
    every earlier in 0..later { weights[earlier].nominal >= weights[later].nominal }
  }
}

pub spec fn mass_on(side: [Size], weights: [Weight]) -> Int {
  side.sum(at => if at < weights.size { weights[at].nominal } else { 0 })
}

// Each side has weights from the box, none is used twice, and the nominal totals are equal.
pub spec fn is_fair(comparison: Comparison, weights: [Weight]) -> Bool {
  (left, right) = (comparison.left, comparison.right)
  is_side(left, weights)
    and is_side(right, weights)
    and (every at in left { not right.has(at) })
    and mass_on(left, weights) == mass_on(right, weights)
}

pub spec fn is_side(side: [Size], weights: [Weight]) -> Bool {
  side.size > 0
    and (every at in side { at < weights.size })
    and (every i in 0..side.size {
      every j in 0..i { side[i] != side[j] }
    })
}

pub fn nominal_total(weights: [Weight], side: [Size]) -> i128 {
  claim result == mass_on(side, weights)

  side.sum(at => i128(weights[at].nominal))
}

// Returns a mass in the largest unit that it's a whole number of, as in 1500g.
pub fn mass_text(micrograms: i128) -> Text {
  for unit in Unit.all {
    size = 10.pow(unit.exponent)
    if micrograms % size == 0 { return "{micrograms / size}{unit.name}" }
  }

  panic("the last unit is one microgram")
}

// How many weights it has, on both sides together.
pub fn Comparison.pieces(self) -> Int { @left.size + @right.size }

// Returns the comparison as it's typed, without its reading.
pub fn Comparison.text(self, weights: [Weight]) -> Text {
  left = @left.map(at => weights[at].name).join(" + ")
  right = @right.map(at => weights[at].name).join(" + ")
  "{left} vs {right}"
}
