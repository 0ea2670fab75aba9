// These tests run the real main on a simulated machine.
import server/scenarios { CommandResult, run_command }

const pair = "reference R 1g +0.5\nweight A 1g\nA vs R = 2.0\nR vs A = -1.8\nA vs R = 2.3\n"

// Worked by hand. The normal equations are 3a + d = 6.1 and a + 5d = 2.8, where a is A minus R.
const pair_report = """
  Corrections, in mg
    Weight          Nominal  Correction  Std. error  Exact
    R                    1g      +0.500   certified  1/2
    A                    1g      +2.479       0.016  347/140
    balance drift  per step      +0.164       0.012  23/140

  Formulas (y1, y2, ... are the readings, and ref is the certified correction)
    R = ref
    A = (5*y1 - 6*y2 + 3*y3 + 14*ref) / 14
    balance drift = (-y1 + 4*y2 + 5*y3) / 14

  Leftover errors (reading minus fit), in mg
        Comparison  Reading  Leftover  Exact
    y1  A vs R         +2.0    +0.021  3/140
    y2  R vs A         -1.8    +0.014  1/70
    y3  A vs R         +2.3    -0.007  -1/140
    One reading's standard deviation is 0.027 (1 degree of freedom).

  Next comparison
    R vs A
    It would cut the corrections' total variance from 0.3571 to 0.2692 times one reading's.

  """

fn with_tool(scene: fn()) {
  files: [(Str, [u8])] = [("pair", pair), ("binary", [0xff])]
  scenarios.run(main, autostart: false, files: files, scene)
}

test "reports on a file, or on standard input" with scenarios {
  with_tool(() => {
    expect run_command("pair") == CommandResult { stdout: pair_report }
    expect run_command("", input: pair) == CommandResult { stdout: pair_report }
    expect run_command("-", input: pair) == CommandResult { stdout: pair_report }
  })
}

test "the reference is printed with every certified digit" with scenarios {
  with_tool(() => {
    input = pair.replace("+0.5", "-0.123456789012345678901234567")
    expect run_command("", input: input).stdout.contains(" -0.12345678901234567890123456700 ")
  })
}

test "an undetermined weight gets no number and no formula" with scenarios {
  with_tool(() => {
    stdout = run_command("", input: pair + "weight B 1g").stdout
    expect stdout.contains("\n  B                    1g  undetermined\n")
    expect not stdout.contains("B =")
  })
}

test "says why a weight is undetermined" with scenarios {
  with_tool(() => {
    box = "reference R 1g 0\nweight A 500mg\nweight B 500mg\nweight C 1g\n"
    expect run_command("", input: box + "R vs A + B = 1").stdout.contains("""
      Undetermined
        The balance drift can't show before the second comparison.
        C isn't in any comparison.
        The comparisons can't separate A and B.

      """)
    expect run_command("", input: box + "R vs C = 1\nA vs B = 1\nR vs A + B = 1").stdout
      .contains("Undetermined\n  The comparisons can't separate A, B and the balance drift.\n\n")
  })
}

fn advice_for(input: Str) -> Text {
  stdout = run_command("", input: input).stdout
  stdout.cut_text("Next comparison\n").1 else panic("there's always advice")
}

test "says what the next comparison is for" with scenarios {
  with_tool(() => {
    expect advice_for(pair + "weight B 1g").ends_with("  It would determine B.\n")
    expect advice_for("reference R 2g 0\nweight A 1g\nweight B 1g")
      .starts_with("  A vs B\n  It would determine no new weight yet,")

    apart = "reference R 5g 0\nweight A 1g\nweight B 1g\nA vs B = 0\nA vs B = 0"
    expect advice_for(apart).starts_with("  A vs B\n  It would only check the others,")
    expect advice_for("reference R 2g 0\nweight A 1g")
      == "  No comparison with equal nominal totals was found.\n"
  })
}

test "a small gain is shown with enough places to see it" with scenarios {
  with_tool(() => {
    input = "reference R 1g 0\nweight A 1g\n" + "A vs R = 0\nR vs A = 0\n".repeat(250)
    expect advice_for(input).contains(" from 0.002000 to 0.001996 times ")
  })
}

test "--max-weights limits the suggestion, and the report says so" with scenarios {
  with_tool(() => {
    box = "reference R 2g 0\nweight A 1g\nweight B 1g\nA vs B = 0\nA vs B = 0\n"
    expect advice_for(box) == "  R vs A + B\n  It would determine A and B.\n"
    expect run_command("--max-weights 3", input: box) == run_command("", input: box)
    expect run_command("--max-weights 2", input: box).stdout.ends_with("""
      Next comparison
        A vs B
        It would only check the others, as it makes no correction more precise.
        All comparisons of up to 2 weights were tried, but not all larger ones.
        To try more, use --max-weights with a larger number.

      """)
    expect run_command("--max-weights 1", input: box).exit_code == 2
  })
}

test "a mistake in the input exits with 1, and prints no report" with scenarios {
  with_tool(() => {
    expect run_command("", input: pair + "A vs Q = 1")
      == CommandResult { exit_code: 1, stderr: "calibrate: line 6: there's no weight named `Q`\n" }
    expect run_command("binary")
      == CommandResult { exit_code: 1, stderr: "calibrate: the input isn't UTF-8 text\n" }
    expect run_command("").exit_code == 1
  })
}

test "a missing file or a wrong option exits with 2" with scenarios {
  with_tool(() => {
    expect run_command("none")
      == CommandResult { exit_code: 2, stderr: "calibrate: \"none\": no such file or folder\n" }
    expect run_command("--nope").exit_code == 2
  })
}

fn expect_report(input: Str, stdout: Str) {
  with_tool(() => {
    expect run_command("", input: input) == CommandResult { stdout }
  })
}

test "a skip keeps a spoiled reading's step of drift" with scenarios {
  input = """
    reference R 1g 0
    weight A 1g
    A vs R = 2.0
    R vs A = -1.9
    skip # A vs R = 9.9, door opened
    A vs R = 2.3
    A vs R = 2.4
    """

  expect_report(input, """
    Corrections, in mg
      Weight          Nominal  Correction  Std. error  Exact
      R                    1g       0.000   certified  0
      A                    1g      +2.000       0.000  2
      balance drift  per step      +0.100       0.000  1/10

    Formulas (y1, y2, ... are the readings, and ref is the certified correction)
      R = ref
      A = (13*y1 - 16*y2 + 4*y3 + y4 + 34*ref) / 34
      balance drift = (-3*y1 + 5*y2 + 3*y3 + 5*y4) / 34

    Leftover errors (reading minus fit), in mg
          Comparison  Reading  Leftover  Exact
      y1  A vs R         +2.0     0.000  0
      y2  R vs A         -1.9     0.000  0
      y3  A vs R         +2.3     0.000  0
      y4  A vs R         +2.4     0.000  0
      One reading's standard deviation is 0.000 (2 degrees of freedom).

    Next comparison
      R vs A
      It would cut the corrections' total variance from 0.3824 to 0.2008 times one reading's.

    """)
}

test "skips count at the start and at the end, and a weight may be named skip" with scenarios {
  input = """
    reference R 1g +0.5
    weight skip 1g
    skip
    skip vs R = 1.6
    skip 2
    skip
    R vs skip = -1.0
    skip 20
    """

  expect_report(input, """
    Corrections, in mg
      Weight          Nominal  Correction  Std. error  Exact
      R                    1g      +0.500   certified  1/2
      skip                 1g      +2.000     unknown  2
      balance drift  per step      +0.100     unknown  1/10

    Formulas (y1, y2, ... are the readings, and ref is the certified correction)
      R = ref
      skip = (5*y1 - y2 + 6*ref) / 6
      balance drift = (y1 + y2) / 6

    Leftover errors (reading minus fit), in mg
          Comparison  Reading  Leftover  Exact
      y1  skip vs R      +1.6     0.000  0
      y2  R vs skip      -1.0     0.000  0
      No comparison is to spare, so these are zero however noisy the balance is.

    Next comparison
      skip vs R
      It would cut the corrections' total variance from 0.7222 to 0.4328 times one reading's.

    """)
}

test "a wrong skip exits with 1, and names its line" with scenarios {
  with_tool(() => {
    stderr = "calibrate: line 4: expected `skip`, or `skip N` with N in digits from 1 to 1000000\n"
    expect run_command("", input: "reference R 1g 0\nweight A 1g\nA vs R = 1\nskip 0\n")
      == CommandResult { exit_code: 1, stderr }
  })
}
