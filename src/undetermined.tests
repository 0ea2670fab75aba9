// A weight that can't be separated from something else gets no number, and the report says why.
import server/scenarios
import ./testing/model
import ./testing/reports { corrections_in, column_name, names_in, reasons_in, report_for }
import ./testing/runs { checked_report, pair, result_of }
import ./testing/samples { Sample }

test "an undetermined weight gets no number and no formula" with scenarios {
  stdout = result_of(pair + "weight B 1g").stdout
  expect stdout.contains("\n  B                    1g  undetermined\n")
  expect not stdout.contains("B =")
}

test "says why a weight is undetermined" with scenarios {
  box = "reference R 1g 0\nweight A 500mg\nweight B 500mg\nweight C 1g\n"
  expect result_of(box + "R vs A + B = 1").stdout.contains("""
    Undetermined
      The balance drift can't show before the second comparison.
      C isn't in any comparison.
      The comparisons can't separate A and B.

    """)
  expect result_of(box + "R vs C = 1\nA vs B = 1\nR vs A + B = 1").stdout
    .contains("Undetermined\n  The comparisons can't separate A, B and the balance drift.\n\n")
}

test "a weight that can't be told from an unknown zero gets no number" with scenarios {
  input = """
    reference R 1g 0
    weight A 1g
    zero unknown
    A vs R = 0.010
    A vs R = 0.010
    A vs R = 0.010
    """

  stdout = checked_report(input, "weight-or-zero")
  expect corrections_in(stdout)[1] == "A 1g undetermined"
  expect reasons_in(stdout) == ["The comparisons can't separate A and the balance zero."]
}

test "a reason names the drift and then the zero" with scenarios {
  input = """
    zero unknown
    reference R 1g 0
    weight A 1g
    skip 1000000
    A vs R = 1
    """

  stdout = checked_report(input, "weight-drift-or-zero")
  expect reasons_in(stdout)
    == ["The comparisons can't separate A, the balance drift and the balance zero."]
}

test "with no comparisons, the zero's reason comes last" with scenarios {
  input = """
    reference R 1g 0
    weight A 1g
    zero unknown
    """

  stdout = checked_report(input, "no-comparisons")
  expect reasons_in(stdout).last() == "The balance zero can't show before the first comparison."
}

test "the drift's reason stands where the reference is listed" with scenarios {
  input = """
    weight L 500mg
    weight M 0.5g
    reference R 1g +0.02
    weight H 2g
    zero unknown
    """

  stdout = checked_report(input, "order-of-reasons")
  expect reasons_in(stdout) == [
    "H isn't in any comparison.",
    "The balance drift can't show before the second comparison.",
    "L isn't in any comparison.",
    "M isn't in any comparison.",
    "The balance zero can't show before the first comparison.",
  ]
}

test "the printed reasons for undetermined are the model's" (sample: Sample) {
  taken = sample.taken()
  var groups = List<List<Text>>()
  for reason in reasons_in(report_for(sample)) {
    if reason.strip_prefix("The comparisons can't separate ") is some(list) {
      expect names_in(list).size > 1
      expect list.ends_with(" and the balance zero.") or not list.contains("zero")
      groups.push(names_in(list))
    } else if reason.strip_suffix(" isn't in any comparison.") is some(name) {
      expect name.trim_prefix("W").to_int() is some(weight)
        and taken.all(signs => signs[weight] == 0)
      groups.push([name])
    } else if reason == "The balance zero can't show before the first comparison." {
      expect taken.is_empty()
      groups.push(["balance zero"])
    } else {
      expect reason == "The balance drift can't show before the second comparison."
      expect taken.size < 2
      groups.push([column_name(0, sample)])
    }
  }

  expected = model.confounded_groups(sample.design())
  expect groups.sorted()
    == expected.map(group => group.map(column => column_name(column, sample)).sorted()).sorted()
}
