// These tests run the real main on a simulated machine.
import server/scenarios { CommandResult, run_command }

const pair = "reference R 1g +0.5\nweight A 1g\nA vs R = 2.0\nR vs A = -1.8\nA vs R = 2.3\n"

// Worked by hand. The normal equations are 3a + d = 6.1 and a + 5d = 2.8, where a is A minus R.
const pair_report = """
  Corrections, in mg
    Weight          Nominal  Correction  Std. error  Exact
    R                    1g      +0.500   certified  1/2
    A                    1g      +2.479       0.016  347/140
    balance drift  per step      +0.164       0.012  23/140

  Formulas (y1, y2, ... are the readings, and ref is the certified correction)
    R = ref
    A = (5*y1 - 6*y2 + 3*y3 + 14*ref) / 14
    balance drift = (-y1 + 4*y2 + 5*y3) / 14

  Leftover errors (reading minus fit), in mg
        Comparison  Reading  Leftover  Exact
    y1  A vs R         +2.0    +0.021  3/140
    y2  R vs A         -1.8    +0.014  1/70
    y3  A vs R         +2.3    -0.007  -1/140
    One reading's standard deviation is 0.027 (1 degree of freedom).

  Next comparison
    R vs A
    It would cut the corrections' total variance from 0.3571 to 0.2692 times one reading's.

  """

fn with_tool(scene: fn()) {
  files: [(Str, [u8])] = [("pair", pair), ("binary", [0xff])]
  scenarios.run(main, autostart: false, files: files, scene)
}

test "reports on a file, or on standard input" with scenarios {
  with_tool(() => {
    expect run_command("pair") == CommandResult { stdout: pair_report }
    expect run_command("", input: pair) == CommandResult { stdout: pair_report }
    expect run_command("-", input: pair) == CommandResult { stdout: pair_report }
  })
}

test "the reference is printed with every certified digit" with scenarios {
  with_tool(() => {
    input = pair.replace("+0.5", "-0.123456789012345678901234567")
    expect run_command("", input: input).stdout.contains(" -0.12345678901234567890123456700 ")
  })
}

test "an undetermined weight gets no number and no formula" with scenarios {
  with_tool(() => {
    stdout = run_command("", input: pair + "weight B 1g").stdout
    expect stdout.contains("\n  B                    1g  undetermined\n")
    expect not stdout.contains("B =")
  })
}

test "says why a weight is undetermined" with scenarios {
  with_tool(() => {
    box = "reference R 1g 0\nweight A 500mg\nweight B 500mg\nweight C 1g\n"
    expect run_command("", input: box + "R vs A + B = 1").stdout.contains("""
      Undetermined
        The balance drift can't show before the second comparison.
        C isn't in any comparison.
        The comparisons can't separate A and B.

      """)
    expect run_command("", input: box + "R vs C = 1\nA vs B = 1\nR vs A + B = 1").stdout
      .contains("Undetermined\n  The comparisons can't separate A, B and the balance drift.\n\n")
  })
}

fn advice_for(input: Str) -> Text {
  stdout = run_command("", input: input).stdout
  stdout.cut_text("Next comparison\n").1 else panic("there's always advice")
}

test "says what the next comparison is for" with scenarios {
  with_tool(() => {
    expect advice_for(pair + "weight B 1g").ends_with("  It would determine B.\n")
    expect advice_for("reference R 2g 0\nweight A 1g\nweight B 1g")
      .starts_with("  A vs B\n  It would determine no new weight yet,")

    apart = "reference R 5g 0\nweight A 1g\nweight B 1g\nA vs B = 0\nA vs B = 0"
    expect advice_for(apart).starts_with("  A vs B\n  It would only check the others,")
    expect advice_for("reference R 2g 0\nweight A 1g")
      == "  No comparison with equal nominal totals was found.\n"
  })
}

test "a small gain is shown with enough places to see it" with scenarios {
  with_tool(() => {
    input = "reference R 1g 0\nweight A 1g\n" + "A vs R = 0\nR vs A = 0\n".repeat(250)
    expect advice_for(input).contains(" from 0.002000 to 0.001996 times ")
  })
}

test "--max-weights limits the suggestion, and the report says so" with scenarios {
  with_tool(() => {
    box = "reference R 2g 0\nweight A 1g\nweight B 1g\nA vs B = 0\nA vs B = 0\n"
    expect advice_for(box) == "  R vs A + B\n  It would determine A and B.\n"
    expect run_command("--max-weights 3", input: box) == run_command("", input: box)
    expect run_command("--max-weights 2", input: box).stdout.ends_with("""
      Next comparison
        A vs B
        It would only check the others, as it makes no correction more precise.
        All comparisons of up to 2 weights were tried, but not all larger ones.
        To try more, use --max-weights with a larger number.

      """)
    expect run_command("--max-weights 1", input: box).exit_code == 2
  })
}

test "a mistake in the input exits with 1, and prints no report" with scenarios {
  with_tool(() => {
    expect run_command("", input: pair + "A vs Q = 1")
      == CommandResult { exit_code: 1, stderr: "calibrate: line 6: there's no weight named `Q`\n" }
    expect run_command("binary")
      == CommandResult { exit_code: 1, stderr: "calibrate: the input isn't UTF-8 text\n" }
    expect run_command("").exit_code == 1
  })
}

test "a missing file or a wrong option exits with 2" with scenarios {
  with_tool(() => {
    expect run_command("none")
      == CommandResult { exit_code: 2, stderr: "calibrate: \"none\": no such file or folder\n" }
    expect run_command("--nope").exit_code == 2
  })
}

fn expect_report(input: Str, stdout: Str) {
  with_tool(() => {
    expect run_command("", input: input) == CommandResult { stdout }
  })
}

test "a skip keeps a spoiled reading's step of drift" with scenarios {
  input = """
    reference R 1g 0
    weight A 1g
    A vs R = 2.0
    R vs A = -1.9
    skip # A vs R = 9.9, door opened
    A vs R = 2.3
    A vs R = 2.4
    """

  expect_report(input, """
    Corrections, in mg
      Weight          Nominal  Correction  Std. error  Exact
      R                    1g       0.000   certified  0
      A                    1g      +2.000       0.000  2
      balance drift  per step      +0.100       0.000  1/10

    Formulas (y1, y2, ... are the readings, and ref is the certified correction)
      R = ref
      A = (13*y1 - 16*y2 + 4*y3 + y4 + 34*ref) / 34
      balance drift = (-3*y1 + 5*y2 + 3*y3 + 5*y4) / 34

    Leftover errors (reading minus fit), in mg
          Comparison  Reading  Leftover  Exact
      y1  A vs R         +2.0     0.000  0
      y2  R vs A         -1.9     0.000  0
      y3  A vs R         +2.3     0.000  0
      y4  A vs R         +2.4     0.000  0
      One reading's standard deviation is 0.000 (2 degrees of freedom).

    Next comparison
      R vs A
      It would cut the corrections' total variance from 0.3824 to 0.2008 times one reading's.

    """)
}

test "skips count at the start and at the end, and a weight may be named skip" with scenarios {
  input = """
    reference R 1g +0.5
    weight skip 1g
    skip
    skip vs R = 1.6
    skip 2
    skip
    R vs skip = -1.0
    skip 20
    """

  expect_report(input, """
    Corrections, in mg
      Weight          Nominal  Correction  Std. error  Exact
      R                    1g      +0.500   certified  1/2
      skip                 1g      +2.000     unknown  2
      balance drift  per step      +0.100     unknown  1/10

    Formulas (y1, y2, ... are the readings, and ref is the certified correction)
      R = ref
      skip = (5*y1 - y2 + 6*ref) / 6
      balance drift = (y1 + y2) / 6

    Leftover errors (reading minus fit), in mg
          Comparison  Reading  Leftover  Exact
      y1  skip vs R      +1.6     0.000  0
      y2  R vs skip      -1.0     0.000  0
      No comparison is to spare, so these are zero however noisy the balance is.

    Next comparison
      skip vs R
      It would cut the corrections' total variance from 0.7222 to 0.4328 times one reading's.

    """)
}

test "a wrong skip exits with 1, and names its line" with scenarios {
  with_tool(() => {
    stderr = "calibrate: line 4: expected `skip`, or `skip N` with N in digits from 1 to 1000000\n"
    expect run_command("", input: "reference R 1g 0\nweight A 1g\nA vs R = 1\nskip 0\n")
      == CommandResult { exit_code: 1, stderr }
  })
}

test "a weight that can't be told from an unknown zero gets no number" with scenarios {
  input = """
    reference R 1g 0
    weight A 1g
    zero unknown
    A vs R = 0.010
    A vs R = 0.010
    A vs R = 0.010
    """

  expect_report(input, """
    Corrections, in mg
      Weight          Nominal    Correction  Std. error  Exact
      R                    1g       0.00000   certified  0
      A                    1g  undetermined
      balance drift  per step       0.00000     0.00000  0
      balance zero   at start  undetermined

    Undetermined
      The comparisons can't separate A and the balance zero.

    Formulas (y1, y2, ... are the readings, and ref is the certified correction)
      R = ref
      balance drift = (-y1 + y3) / 2

    Leftover errors (reading minus fit), in mg
          Comparison  Reading  Leftover  Exact
      y1  A vs R       +0.010   0.00000  0
      y2  A vs R       +0.010   0.00000  0
      y3  A vs R       +0.010   0.00000  0
      One reading's standard deviation is 0.00000 (1 degree of freedom).

    Next comparison
      R vs A
      It would determine A.

    """)
}

test "an unknown zero is solved for, and a weight may be named zero" with scenarios {
  input = """
    reference R 20g +0.012
    weight A 10g
    weight zero 10g
    R vs A + zero = 0.022
    A vs zero = 0.133
    zero vs A = -0.027
    skip 3
    A + zero vs R = 0.091
    A vs zero = 0.145
    R vs A + zero = 0.037
    zero unknown
    """

  expect_report(input, """
    Corrections, in mg
      Weight          Nominal  Correction  Std. error  Exact
      R                   20g    +0.01200   certified  3/250
      A                   10g    +0.06087     0.00018  2021/33200
      zero                10g    -0.02012     0.00019  -161/8000
      balance drift  per step    +0.00194     0.00006  161/83000
      balance zero   at start    +0.05037     0.00030  33443/664000

    Formulas (y1, y2, ... are the readings, and ref is the certified correction)
      R = ref
      A = (-21*y1 + 35*y2 - 25*y3 + 25*y4 + 23*y5 - 37*y6 + 83*ref) / 166
      zero = (-y1 - y2 + 2*y3 + 2*y4 - y5 - y6 + 4*ref) / 8
      balance drift = (-10*y1 - 11*y2 - 4*y3 + 4*y4 + 7*y5 + 14*y6) / 166
      balance zero = (243*y1 + 259*y2 + 230*y3 + 102*y4 - 29*y5 - 141*y6) / 664

    Leftover errors (reading minus fit), in mg
          Comparison     Reading  Leftover  Exact
      y1  R vs A + zero   +0.022  +0.00038  127/332000
      y2  A vs zero       +0.133  -0.00030  -101/332000
      y3  zero vs A       -0.027  -0.00025  -41/166000
      y4  A + zero vs R   +0.091  +0.00025  41/166000
      y5  A vs zero       +0.145  +0.00006  19/332000
      y6  R vs A + zero   +0.037  -0.00014  -9/66400
      One reading's standard deviation is 0.00044 (2 degrees of freedom).

    Next comparison
      zero vs A
      It would cut the corrections' total variance from 0.3622 to 0.3098 times one reading's.

    """)
}

test "a reason names the drift and then the zero" with scenarios {
  input = """
    zero unknown
    reference R 1g 0
    weight A 1g
    skip 1000000
    A vs R = 1
    """

  expect_report(input, """
    Corrections, in mg
      Weight          Nominal    Correction  Std. error  Exact
      R                    1g          0.00   certified  0
      A                    1g  undetermined
      balance drift  per step  undetermined
      balance zero   at start  undetermined

    Undetermined
      The comparisons can't separate A, the balance drift and the balance zero.

    Formulas (y1, y2, ... are the readings, and ref is the certified correction)
      R = ref

    Leftover errors (reading minus fit), in mg
          Comparison  Reading  Leftover  Exact
      y1  A vs R           +1      0.00  0
      No comparison is to spare, so these are zero however noisy the balance is.

    Next comparison
      R vs A
      It would determine no new weight yet, but it measures something that the others don't.

    """)
}

test "with no comparisons, the zero's reason comes last" with scenarios {
  input = """
    reference R 1g 0
    weight A 1g
    zero unknown
    """

  expect_report(input, """
    Corrections, in mg
      Weight          Nominal    Correction  Std. error  Exact
      R                    1g          0.00   certified  0
      A                    1g  undetermined
      balance drift  per step  undetermined
      balance zero   at start  undetermined

    Undetermined
      The balance drift can't show before the second comparison.
      A isn't in any comparison.
      The balance zero can't show before the first comparison.

    Formulas (y1, y2, ... are the readings, and ref is the certified correction)
      R = ref

    Leftover errors (reading minus fit), in mg
      There are no comparisons yet.

    Next comparison
      R vs A
      It would determine no new weight yet, but it measures something that the others don't.

    """)
}

test "a second zero unknown exits with 1, and names its line" with scenarios {
  with_tool(() => {
    stderr = "calibrate: line 4: the zero was already declared unknown\n"
    expect run_command("", input: "reference R 1g 0\nweight A 1g\nzero unknown\nzero unknown\n")
      == CommandResult { exit_code: 1, stderr }
  })
}

test "the help shows skip and zero unknown" with scenarios {
  with_tool(() => {
    expect run_command("--help").stdout.contains(each("\nskip  ", "\nskip 5 ", "\nzero unknown "))
  })
}

test "a second tolerance for one mass exits with 1, and names its line" with scenarios {
  input = """
    reference R 1g 0
    weight A 1g
    uncertainty 0.01
    tolerance 1g 0.1
    A vs R = 0.02
    tolerance 1000mg 0.1
    """

  with_tool(() => {
    stderr = "calibrate: line 6: the tolerance for 1g was already given\n"
    expect run_command("", input: input) == CommandResult { exit_code: 1, stderr }
  })
}

test "a tolerance with no uncertainty exits with 1, and names its line" with scenarios {
  input = """
    reference R 1g 0
    weight A 1g
    A vs R = 0.02
    tolerance 1g 0.1
    deviation 0.003
    """

  with_tool(() => {
    stderr = "calibrate: line 4: this needs the reference's uncertainty: "
      + "add a line such as `uncertainty 0.030`\n"
    expect run_command("", input: input) == CommandResult { exit_code: 1, stderr }
  })
}
