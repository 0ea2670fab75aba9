// These tests run the real main on a simulated machine.
import server/scenarios { CommandResult, run_command }
import ./testing/reports { corrections_in }
import ./testing/runs { checked_report, hundred_gram_set, pair, result_of }

// Other files' tests run the command in this too, mostly by way of testing/runs.tests.
pub fn with_tool(scene: fn()) {
  files: [(Str, [u8])] = [("pair", pair), ("binary", [0xff])]
  scenarios.run(main, autostart: false, files: files, scene)
}

test "reports on a file, or on standard input" with scenarios {
  // Worked by hand. The normal equations are 3a + d = 6.1 and a + 5d = 2.8, where a is A minus R.
  stdout = checked_report(pair, "pair")
  expect corrections_in(stdout)[1] == "A 1g +2.479 0.016 347/140"
  expect result_of("", "pair") == CommandResult { stdout }
  expect result_of(pair, "-") == CommandResult { stdout }
}

test "the reference is printed with every certified digit" with scenarios {
  with_tool(() => {
    input = pair.replace("+0.5", "-0.123456789012345678901234567")
    expect run_command("", input: input).stdout.contains(" -0.12345678901234567890123456700 ")
  })
}

test "a mistake in the input exits with 1, and prints no report" with scenarios {
  with_tool(() => {
    expect run_command("", input: pair + "A vs Q = 1")
      == CommandResult { exit_code: 1, stderr: "calibrate: line 6: there's no weight named `Q`\n" }
    expect run_command("binary")
      == CommandResult { exit_code: 1, stderr: "calibrate: the input isn't UTF-8 text\n" }
    expect run_command("").exit_code == 1
  })
}

test "a missing file or a wrong option exits with 2" with scenarios {
  with_tool(() => {
    expect run_command("none")
      == CommandResult { exit_code: 2, stderr: "calibrate: \"none\": no such file or folder\n" }
    expect run_command("--nope").exit_code == 2
  })
}

fn expect_report(input: Str, stdout: Str, options: Str = "") {
  with_tool(() => {
    expect run_command(options, input: input) == CommandResult { stdout }
  })
}

test "a wrong skip exits with 1, and names its line" with scenarios {
  with_tool(() => {
    stderr = "calibrate: line 4: expected `skip`, or `skip N` with N in digits from 1 to 1000000\n"
    expect run_command("", input: "reference R 1g 0\nweight A 1g\nA vs R = 1\nskip 0\n")
      == CommandResult { exit_code: 1, stderr }
  })
}

test "a second zero unknown exits with 1, and names its line" with scenarios {
  with_tool(() => {
    stderr = "calibrate: line 4: the zero was already declared unknown\n"
    expect run_command("", input: "reference R 1g 0\nweight A 1g\nzero unknown\nzero unknown\n")
      == CommandResult { exit_code: 1, stderr }
  })
}

test "the help shows skip and zero unknown" with scenarios {
  with_tool(() => {
    expect run_command("--help").stdout.contains(each("\nskip  ", "\nskip 5 ", "\nzero unknown "))
  })
}

test "a second tolerance for one mass exits with 1, and names its line" with scenarios {
  input = """
    reference R 1g 0
    weight A 1g
    uncertainty 0.01
    tolerance 1g 0.1
    A vs R = 0.02
    tolerance 1000mg 0.1
    """

  with_tool(() => {
    stderr = "calibrate: line 6: the tolerance for 1g was already given\n"
    expect run_command("", input: input) == CommandResult { exit_code: 1, stderr }
  })
}

test "a tolerance with no uncertainty exits with 1, and names its line" with scenarios {
  input = """
    reference R 1g 0
    weight A 1g
    A vs R = 0.02
    tolerance 1g 0.1
    deviation 0.003
    """

  with_tool(() => {
    stderr = "calibrate: line 4: this needs the reference's uncertainty: "
      + "add a line such as `uncertainty 0.030`\n"
    expect run_command("", input: input) == CommandResult { exit_code: 1, stderr }
  })
}

test "a certificate says which weights pass" with scenarios {
  input = hundred_gram_set

  expect_report(input, """
    Corrections, in mg
      Weight          Nominal  Correction  Std. error  Exact
      R                  100g    +0.01200   certified  3/250
      50                  50g    +0.03173     0.00049  701821/22116000
      20                  20g    +0.07708     0.00036  2130937/27645000
      20*                 20g    -0.02406     0.00036  -55419/2303750
      10                  10g    -0.08428     0.00041  -3106537/36860000
      10*                 10g    +0.01578     0.00041  1744519/110580000
      balance drift  per step    +0.00198     0.00007  4387/2211600

    Formulas (y1, y2, ... are the readings, and ref is the certified correction)
      R = ref
      50 = (-5235*y1 + 5823*y2 + 6271*y3 + 368*y4 + 544*y5 + 84*y6 + 544*y7 - 4787*y8 + 388*y9 + 564*y10 + 11058*ref) / 22116
      20 = (-3006*y1 + 2523*y2 - 3374*y3 + 3647*y4 - 5186*y5 - 69*y6 + 343*y7 + 2155*y8 - 4268*y9 + 3486*y10 + 5529*ref) / 27645
      20* = (-1037*y1 + 806*y2 - 1213*y3 - 1461*y4 - 477*y5 - 33*y6 + 1366*y7 + 630*y8 + 1164*y9 - 1538*y10 + 1843*ref) / 9215
      10 = (-5139*y1 - 1453*y2 - 6651*y3 - 1242*y4 + 5536*y5 + 4324*y6 - 9208*y7 - 2965*y8 + 3298*y9 + 2704*y10 + 3686*ref) / 36860
      10* = (4653*y1 + 15711*y2 + 9637*y3 + 4094*y4 + 28168*y5 - 12888*y6 - 16064*y7 + 20695*y8 - 9506*y9 - 7548*y10 + 11058*ref) / 110580
      balance drift = (147*y1 + 147*y2 + 371*y3 + 184*y4 + 272*y5 + 42*y6 + 272*y7 + 371*y8 + 194*y9 + 282*y10) / 11058

    Leftover errors (reading minus fit), in mg
           Comparison                Reading  Leftover  Exact
      y1   R vs 50 + 20 + 20* + 10    +0.012  +0.00048  1771/3686000
      y2   50 + 20 + 20* + 10* vs R   +0.091  +0.00048  1771/3686000
      y3   50 vs 20 + 20* + 10        +0.067  +0.00005  127/2764500
      y4   20 vs 20*                  +0.108  +0.00091  10073/11058000
      y5   10 + 10* vs 20             -0.138  -0.00035  -193/552900
      y6   10 vs 10*                  -0.089  +0.00114  262/230375
      y7   20* vs 10 + 10*            +0.056  -0.00035  -193/552900
      y8   20 + 20* + 10* vs 50       +0.051  +0.00005  127/2764500
      y9   20* + 10 vs 20 + 10*       -0.185  +0.00032  37/114000
      y10  20 + 10 vs 20* + 10*       +0.018  -0.00094  -431/460750
      One reading's standard deviation is 0.00098 (4 degrees of freedom).

    Certificate, in mg
      Weight  Nominal  Correction  Uncertainty  Tolerance  Verdict
      R          100g    +0.01200      0.03000       none  reference
      50          50g    +0.03173      0.01531       0.10  pass
      20          20g    +0.07708      0.00639       0.08  borderline
      20*         20g    -0.02406      0.00640       0.08  pass
      10          10g    -0.08428      0.00391       0.06  fail
      10*         10g    +0.01578      0.00393       0.06  pass

    Next comparison
      50 vs 20 + 20* + 10
      It would cut the corrections' total variance from 0.8754 to 0.7786 times one reading's.

    """)
}

test "a weight may be just on either limit of borderline" with scenarios {
  input = """
    reference R 1g 0
    weight A 1g
    weight B 1g
    weight C 1g
    weight D 1g
    A vs R = 0.010
    R vs A = -0.010
    R vs A = -0.010
    A vs R = 0.010
    B vs R = 0.011
    R vs B = -0.011
    R vs B = -0.011
    B vs R = 0.011
    C vs R = -0.020
    R vs C = 0.020
    R vs C = 0.020
    C vs R = -0.020
    D vs R = -0.021
    R vs D = 0.021
    R vs D = 0.021
    D vs R = -0.021
    tolerance 1g 0.015
    deviation 0.004
    uncertainty 0.003
    """

  expect_report(input, """
    Corrections, in mg
      Weight          Nominal  Correction  Std. error  Exact
      R                    1g     0.00000   certified  0
      A                    1g    +0.01000     0.00000  1/100
      B                    1g    +0.01100     0.00000  11/1000
      C                    1g    -0.02000     0.00000  -1/50
      D                    1g    -0.02100     0.00000  -21/1000
      balance drift  per step     0.00000     0.00000  0

    Formulas (y1, y2, ... are the readings, and ref is the certified correction)
      R = ref
      A = (y1 - y2 - y3 + y4 + 4*ref) / 4
      B = (y5 - y6 - y7 + y8 + 4*ref) / 4
      C = (y9 - y10 - y11 + y12 + 4*ref) / 4
      D = (y13 - y14 - y15 + y16 + 4*ref) / 4
      balance drift = (y2 + 2*y3 + 3*y4 + 4*y5 + 5*y6 + 6*y7 + 7*y8 + 8*y9 + 9*y10 + 10*y11 + 11*y12 + 12*y13 + 13*y14 + 14*y15 + 15*y16) / 1240

    Leftover errors (reading minus fit), in mg
           Comparison  Reading  Leftover  Exact
      y1   A vs R       +0.010   0.00000  0
      y2   R vs A       -0.010   0.00000  0
      y3   R vs A       -0.010   0.00000  0
      y4   A vs R       +0.010   0.00000  0
      y5   B vs R       +0.011   0.00000  0
      y6   R vs B       -0.011   0.00000  0
      y7   R vs B       -0.011   0.00000  0
      y8   B vs R       +0.011   0.00000  0
      y9   C vs R       -0.020   0.00000  0
      y10  R vs C       +0.020   0.00000  0
      y11  R vs C       +0.020   0.00000  0
      y12  C vs R       -0.020   0.00000  0
      y13  D vs R       -0.021   0.00000  0
      y14  R vs D       +0.021   0.00000  0
      y15  R vs D       +0.021   0.00000  0
      y16  D vs R       -0.021   0.00000  0
      One reading's standard deviation is 0.00000 (11 degrees of freedom).

    Certificate, in mg
      Weight  Nominal  Correction  Uncertainty  Tolerance  Verdict
      R            1g     0.00000      0.00300       none  reference
      A            1g    +0.01000      0.00500      0.015  pass
      B            1g    +0.01100      0.00500      0.015  borderline
      C            1g    -0.02000      0.00500      0.015  borderline
      D            1g    -0.02100      0.00500      0.015  fail

    Next comparison
      A + B vs C + D
      It would cut the corrections' total variance from 1.0000 to 0.8867 times one reading's.

    """)
}

test "a certificate allows for skips and an unknown zero, and a weight may be named tolerance"
    with scenarios {
  input = """
    unit ug
    reference R 1g +5
    uncertainty 2.0001
    zero unknown
    tolerance 1g 30
    tolerance 2g +12.0
    weight A 1g
    weight tolerance 2g
    weight E 3g
    weight F 5g
    A vs R = 9
    R vs A = -2
    skip 3
    tolerance vs R + A = -10
    R + A vs tolerance = 19
    A vs R = 12
    E vs tolerance + A = 4
    tolerance + A vs E = 6
    R vs A = 1
    """

  expect_report(input, """
    Corrections, in ug
      Weight          Nominal    Correction  Std. error  Exact
      F                    5g  undetermined
      E                    3g        +11.34        1.34  1962/173
      tolerance            2g         +1.42        0.82  983/692
      R                    1g         +5.00   certified  5
      A                    1g        +10.78        0.47  1865/173
      balance drift  per step         +0.28        0.10  97/346
      balance zero   at start         +3.26        0.66  1129/346

    Undetermined
      F isn't in any comparison.

    Formulas (y1, y2, ... are the readings, and ref is the certified correction)
      E = (58*y1 - 121*y2 + 85*y3 - 88*y4 + 100*y5 + 103*y6 - 70*y7 - 67*y8 + 519*ref) / 173
      tolerance = (116*y1 - 242*y2 + 343*y3 - 349*y4 + 200*y5 + 33*y6 + 33*y7 - 134*y8 + 1384*ref) / 692
      R = ref
      A = (135*y1 - 219*y2 - 2*y3 - 2*y4 + 191*y5 + 22*y6 + 22*y7 - 147*y8 + 692*ref) / 692
      balance drift = (-19*y1 - 23*y2 - y3 - y4 + 9*y5 + 11*y6 + 11*y7 + 13*y8) / 346
      balance zero = (305*y1 + 351*y2 + 98*y3 + 98*y4 - 17*y5 - 40*y6 - 40*y7 - 63*y8) / 692

    Leftover errors (reading minus fit), in ug
          Comparison          Reading  Leftover  Exact
      y1  A vs R                   +9     -0.04  -15/346
      y2  R vs A                   -2     +0.24  41/173
      y3  tolerance vs R + A      -10     -0.30  -211/692
      y4  R + A vs tolerance      +19     -0.30  -211/692
      y5  A vs R                  +12     +0.99  172/173
      y6  E vs tolerance + A       +4     -0.65  -447/692
      y7  tolerance + A vs E       +6     -0.65  -447/692
      y8  R vs A                   +1     +0.71  247/346
      One reading's standard deviation is 0.93 (3 degrees of freedom).

    Certificate, in ug
      Weight     Nominal    Correction  Uncertainty  Tolerance  Verdict
      F               5g  undetermined
      E               3g        +11.34         7.48       none  no tolerance
      tolerance       2g         +1.42         4.83       12.0  too uncertain
      R               1g         +5.00         2.01       none  reference
      A               1g        +10.78         2.55         30  pass

    Next comparison
      F vs E + R + A
      It would determine F.

    """)
}

test "the help shows the lines for a certificate" with scenarios {
  with_tool(() => {
    line = each("\nuncertainty 0.030 ", "\ndeviation 0.003 ", "\ntolerance 50g 0.10 ")
    expect run_command("--help").stdout.contains(line)
  })
}

test "the help shows --round" with scenarios {
  with_tool(() => { expect run_command("--help").stdout.contains("\n  --round ") })
}
