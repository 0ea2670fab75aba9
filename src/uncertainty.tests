import server/scenarios
import ./testing/certificate_model
import ./testing/printed { is_root_rounded_up, square_of }
import ./testing/reports { cells_for, certificate_in, certified_cells, places_of, report_on }
import ./testing/runs { checked_report }
import ./testing/trials { Trial }

test "the factor changes at 2, 3, 4, 5, 10 and 20 degrees of freedom" {
  expect [1, 2, 3, 4, 5, 9, 10, 19, 20, 100_000].map(freedom => factor_in_hundredths(freedom))
    == [1397, 453, 331, 287, 265, 265, 228, 228, 213, 213]
}

test "with no deviation, leftovers of zero leave the uncertainty unknown" with scenarios {
  input = """
    reference R 1g +0.01
    weight A 1g
    weight B 1g
    weight C 1g
    uncertainty 0.01
    tolerance 1g 0.1
    A vs R = 0.02
    R vs A = -0.02
    A vs R = 0.02
    B vs A = 0.50
    C vs B = 0.01
    B vs C = -0.01
    """

  stdout = checked_report(input, "uncertainty-unknown")
  expect certificate_in(stdout)[1] == "A 1g +0.0300 unknown 0.1 too uncertain"
}

test "repeats don't take an uncertainty below half of the balance's last digit" with scenarios {
  input = "reference R 1g 0\nweight A 1g\nuncertainty 0.1\ntolerance 1g 3.3\n"
    + "A vs R = 3\nR vs A = -3\n".repeat(9)
    + "A vs R = 4\nR vs A = -3"
  stdout = checked_report(input, "last-digit")
  expect certificate_in(stdout)[1] == "A 1g +3.05 0.51 3.3 borderline"
}

test "the finest reading sets the least uncertainty, and the certified value doesn't"
    with scenarios {
  input = """
    reference R 1g +0.0120
    weight A 1g
    uncertainty 0.012
    deviation 0.002
    tolerance 1g 0.125
    A vs R = 0.1
    R vs A = -0.10
    skip
    A vs R = 0.10
    R vs A = -0.1
    """

  stdout = checked_report(input, "finest-reading")

  // The share of the reference's is 0.012, and half of the finest reading's last digit is 0.005.
  expect certificate_in(stdout)[1] == "A 1g +0.112000 0.013000 0.125 pass"
}

pub fn expect_uncertainties(trial: Trial, text: Str) {
  sample = trial.sample()
  places = places_of(sample)
  for weight in 0..sample.weights() {
    cells = certified_cells(weight, sample, text)
    expect cells[0] == cells_for("W{weight}", sample, text)[0]
    if cells[0] == "undetermined" {
      expect cells.size == 1
    } else if certificate_model.squared_uncertainty(trial, weight) is some(square) {
      expect is_root_rounded_up(cells[1], square, places)
      expect square_of(cells[1], places) is some(printed)
        and printed.compare(certificate_model.squared_share(trial, weight)) >= 0
    } else {
      expect cells[1] == "unknown"
    }
  }
}

test "each printed uncertainty is the model's, rounded up" (trial: Trial) {
  expect_uncertainties(trial, report_on(trial.text()))
}
