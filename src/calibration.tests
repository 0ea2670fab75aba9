import ./testing/model
import ./testing/samples { Number, Sample, decimal, most_places, ten_to }
import ./parse { parse }

fn Finding.show(self) -> Text {
  match self {
    :certified(value) => "certified {value.exact_text()}"
    :estimated(estimate) => estimate.value.exact_text()
    :undetermined => "undetermined"
  }
}

// Returns the corrections, and then the drift.
fn findings(text: Str) -> List<Text> {
  calibration = calibrate(parse(text))
  calibration.corrections.map(finding => finding.show()) + [calibration.drift.show()]
}

const box = "reference R 1g 0.5\nweight A 1g\nweight B 1g\n"

test "a reversed pair cancels drift" {
  // A is 2 above the reference, and the balance gains 0.1 each time.
  expect findings(box + "R vs B = 0\nA vs R = 2.1\nR vs A = -1.8\nA vs R = 2.3")
    == ["certified 1/2", "5/2", "1/2", "1/10"]
}

test "a weight that's weighed once, after the start, can't be told from drift" {
  expect findings(box + "A vs R = 1\nB vs R = 1")
    == ["certified 1/2", "3/2", "undetermined", "undetermined"]
}

test "weights that are never tied to the reference are undetermined" {
  expect findings(box + "A vs B = 1\nA vs B = 2\nB vs A = 1")
    == ["certified 1/2", "undetermined", "undetermined", "1"]
}

test "the scatter is unknown until a comparison is to spare" {
  pair = "reference R 1g 0\nweight A 1g\nA vs R = 6\nA vs R = 0\n"
  expect calibrate(parse(pair)).reading_variance is none

  calibration = calibrate(parse(pair + "A vs R = 0"))
  expect calibration.residuals.map(residual => residual.exact_text()) == ["1", "-2", "1"]
  expect calibration.reading_variance?.exact_text() == "6"
}

// Returns the findings in the model's order: the drift, then W1, W2 and so on, and any zero.
fn in_model_order(sample: Sample, text: Str) -> List<Finding> {
  session = parse(text)
  calibration = calibrate(session)
  List.filled_by(sample.columns(), column => {
    if column == sample.weights() {
      return calibration.zero else panic("it was declared unknown")
    }

    at = session.weights.find_where(weight => weight.name == "W{column}") else panic("declared")
    if column == 0 { calibration.drift } else { calibration.corrections[at] }
  })
}

test "matches the model" (sample: Sample) {
  for column, finding in in_model_order(sample, sample.text()) {
    expect finding.show() == (model.estimate(sample, column)?.exact_text() else "undetermined")
    if finding is :estimated(estimate) {
      expect model.variance(sample.design(), column)?.compare(estimate.variance) == 0
    }
  }
}

test "adding steady drift to the readings changes no correction" (sample: Sample, drift: Number) {
  (readings, steps) = (sample.readings(), sample.design().drift_steps)
  drifting = List.filled_by(readings.size, at => {
    decimal(readings[at].whole().add(drift.whole().mul_int(steps[at])), most_places)
  })

  expect in_model_order(sample, sample.text_with(drifting))[1..].map(finding => finding.show())
    == in_model_order(sample, sample.text())[1..].map(finding => finding.show())
}

test "each formula gives its value" (sample: Sample) {
  readings = sample.readings().map(reading => reading.whole())
  for finding in in_model_order(sample, sample.text()) {
    :estimated(estimate) = finding else continue
    formula = estimate.formula
    numerator = dot_big(readings, formula.per_reading)
      .add(formula.per_certified.mul(sample.certified.whole()))
    value = Fraction { numerator, denominator: formula.denominator.mul(ten_to(most_places)) }
    expect value.compare(estimate.value) == 0
  }
}
