// These tests run the real main on a simulated machine.
import server/scenarios { CommandResult, run_command }
import ./testing/runs { hundred_gram_set, pair }

// Worked by hand. The normal equations are 3a + d = 6.1 and a + 5d = 2.8, where a is A minus R.
const pair_report = """
  Corrections, in mg
    Weight          Nominal  Correction  Std. error  Exact
    R                    1g      +0.500   certified  1/2
    A                    1g      +2.479       0.016  347/140
    balance drift  per step      +0.164       0.012  23/140

  Formulas (y1, y2, ... are the readings, and ref is the certified correction)
    R = ref
    A = (5*y1 - 6*y2 + 3*y3 + 14*ref) / 14
    balance drift = (-y1 + 4*y2 + 5*y3) / 14

  Leftover errors (reading minus fit), in mg
        Comparison  Reading  Leftover  Exact
    y1  A vs R         +2.0    +0.021  3/140
    y2  R vs A         -1.8    +0.014  1/70
    y3  A vs R         +2.3    -0.007  -1/140
    One reading's standard deviation is 0.027 (1 degree of freedom).

  Next comparison
    R vs A
    It would cut the corrections' total variance from 0.3571 to 0.2692 times one reading's.

  """

// Other files' tests run the command in this too, mostly by way of testing/runs.tests.
pub fn with_tool(scene: fn()) {
  files: [(Str, [u8])] = [("pair", pair), ("binary", [0xff])]
  scenarios.run(main, autostart: false, files: files, scene)
}

test "reports on a file, or on standard input" with scenarios {
  with_tool(() => {
    expect run_command("pair") == CommandResult { stdout: pair_report }
    expect run_command("", input: pair) == CommandResult { stdout: pair_report }
    expect run_command("-", input: pair) == CommandResult { stdout: pair_report }
  })
}

test "the reference is printed with every certified digit" with scenarios {
  with_tool(() => {
    input = pair.replace("+0.5", "-0.123456789012345678901234567")
    expect run_command("", input: input).stdout.contains(" -0.12345678901234567890123456700 ")
  })
}

test "a mistake in the input exits with 1, and prints no report" with scenarios {
  with_tool(() => {
    expect run_command("", input: pair + "A vs Q = 1")
      == CommandResult { exit_code: 1, stderr: "calibrate: line 6: there's no weight named `Q`\n" }
    expect run_command("binary")
      == CommandResult { exit_code: 1, stderr: "calibrate: the input isn't UTF-8 text\n" }
    expect run_command("").exit_code == 1
  })
}

test "a missing file or a wrong option exits with 2" with scenarios {
  with_tool(() => {
    expect run_command("none")
      == CommandResult { exit_code: 2, stderr: "calibrate: \"none\": no such file or folder\n" }
    expect run_command("--nope").exit_code == 2
  })
}

fn expect_report(input: Str, stdout: Str, options: Str = "") {
  with_tool(() => {
    expect run_command(options, input: input) == CommandResult { stdout }
  })
}

test "a wrong skip exits with 1, and names its line" with scenarios {
  with_tool(() => {
    stderr = "calibrate: line 4: expected `skip`, or `skip N` with N in digits from 1 to 1000000\n"
    expect run_command("", input: "reference R 1g 0\nweight A 1g\nA vs R = 1\nskip 0\n")
      == CommandResult { exit_code: 1, stderr }
  })
}

test "a second zero unknown exits with 1, and names its line" with scenarios {
  with_tool(() => {
    stderr = "calibrate: line 4: the zero was already declared unknown\n"
    expect run_command("", input: "reference R 1g 0\nweight A 1g\nzero unknown\nzero unknown\n")
      == CommandResult { exit_code: 1, stderr }
  })
}

test "the help shows skip and zero unknown" with scenarios {
  with_tool(() => {
    expect run_command("--help").stdout.contains(each("\nskip  ", "\nskip 5 ", "\nzero unknown "))
  })
}

test "a second tolerance for one mass exits with 1, and names its line" with scenarios {
  input = """
    reference R 1g 0
    weight A 1g
    uncertainty 0.01
    tolerance 1g 0.1
    A vs R = 0.02
    tolerance 1000mg 0.1
    """

  with_tool(() => {
    stderr = "calibrate: line 6: the tolerance for 1g was already given\n"
    expect run_command("", input: input) == CommandResult { exit_code: 1, stderr }
  })
}

test "a tolerance with no uncertainty exits with 1, and names its line" with scenarios {
  input = """
    reference R 1g 0
    weight A 1g
    A vs R = 0.02
    tolerance 1g 0.1
    deviation 0.003
    """

  with_tool(() => {
    stderr = "calibrate: line 4: this needs the reference's uncertainty: "
      + "add a line such as `uncertainty 0.030`\n"
    expect run_command("", input: input) == CommandResult { exit_code: 1, stderr }
  })
}

test "a certificate says which weights pass" with scenarios {
  input = hundred_gram_set

  expect_report(input, """
    Corrections, in mg
      Weight          Nominal  Correction  Std. error  Exact
      R                  100g    +0.01200   certified  3/250
      50                  50g    +0.03173     0.00049  701821/22116000
      20                  20g    +0.07708     0.00036  2130937/27645000
      20*                 20g    -0.02406     0.00036  -55419/2303750
      10                  10g    -0.08428     0.00041  -3106537/36860000
      10*                 10g    +0.01578     0.00041  1744519/110580000
      balance drift  per step    +0.00198     0.00007  4387/2211600

    Formulas (y1, y2, ... are the readings, and ref is the certified correction)
      R = ref
      50 = (-5235*y1 + 5823*y2 + 6271*y3 + 368*y4 + 544*y5 + 84*y6 + 544*y7 - 4787*y8 + 388*y9 + 564*y10 + 11058*ref) / 22116
      20 = (-3006*y1 + 2523*y2 - 3374*y3 + 3647*y4 - 5186*y5 - 69*y6 + 343*y7 + 2155*y8 - 4268*y9 + 3486*y10 + 5529*ref) / 27645
      20* = (-1037*y1 + 806*y2 - 1213*y3 - 1461*y4 - 477*y5 - 33*y6 + 1366*y7 + 630*y8 + 1164*y9 - 1538*y10 + 1843*ref) / 9215
      10 = (-5139*y1 - 1453*y2 - 6651*y3 - 1242*y4 + 5536*y5 + 4324*y6 - 9208*y7 - 2965*y8 + 3298*y9 + 2704*y10 + 3686*ref) / 36860
      10* = (4653*y1 + 15711*y2 + 9637*y3 + 4094*y4 + 28168*y5 - 12888*y6 - 16064*y7 + 20695*y8 - 9506*y9 - 7548*y10 + 11058*ref) / 110580
      balance drift = (147*y1 + 147*y2 + 371*y3 + 184*y4 + 272*y5 + 42*y6 + 272*y7 + 371*y8 + 194*y9 + 282*y10) / 11058

    Leftover errors (reading minus fit), in mg
           Comparison                Reading  Leftover  Exact
      y1   R vs 50 + 20 + 20* + 10    +0.012  +0.00048  1771/3686000
      y2   50 + 20 + 20* + 10* vs R   +0.091  +0.00048  1771/3686000
      y3   50 vs 20 + 20* + 10        +0.067  +0.00005  127/2764500
      y4   20 vs 20*                  +0.108  +0.00091  10073/11058000
      y5   10 + 10* vs 20             -0.138  -0.00035  -193/552900
      y6   10 vs 10*                  -0.089  +0.00114  262/230375
      y7   20* vs 10 + 10*            +0.056  -0.00035  -193/552900
      y8   20 + 20* + 10* vs 50       +0.051  +0.00005  127/2764500
      y9   20* + 10 vs 20 + 10*       -0.185  +0.00032  37/114000
      y10  20 + 10 vs 20* + 10*       +0.018  -0.00094  -431/460750
      One reading's standard deviation is 0.00098 (4 degrees of freedom).

    Certificate, in mg
      Weight  Nominal  Correction  Uncertainty  Tolerance  Verdict
      R          100g    +0.01200      0.03000       none  reference
      50          50g    +0.03173      0.01531       0.10  pass
      20          20g    +0.07708      0.00639       0.08  borderline
      20*         20g    -0.02406      0.00640       0.08  pass
      10          10g    -0.08428      0.00391       0.06  fail
      10*         10g    +0.01578      0.00393       0.06  pass

    Next comparison
      50 vs 20 + 20* + 10
      It would cut the corrections' total variance from 0.8754 to 0.7786 times one reading's.

    """)
}

test "a weight may be just on either limit of borderline" with scenarios {
  input = """
    reference R 1g 0
    weight A 1g
    weight B 1g
    weight C 1g
    weight D 1g
    A vs R = 0.010
    R vs A = -0.010
    R vs A = -0.010
    A vs R = 0.010
    B vs R = 0.011
    R vs B = -0.011
    R vs B = -0.011
    B vs R = 0.011
    C vs R = -0.020
    R vs C = 0.020
    R vs C = 0.020
    C vs R = -0.020
    D vs R = -0.021
    R vs D = 0.021
    R vs D = 0.021
    D vs R = -0.021
    tolerance 1g 0.015
    deviation 0.004
    uncertainty 0.003
    """

  expect_report(input, """
    Corrections, in mg
      Weight          Nominal  Correction  Std. error  Exact
      R                    1g     0.00000   certified  0
      A                    1g    +0.01000     0.00000  1/100
      B                    1g    +0.01100     0.00000  11/1000
      C                    1g    -0.02000     0.00000  -1/50
      D                    1g    -0.02100     0.00000  -21/1000
      balance drift  per step     0.00000     0.00000  0

    Formulas (y1, y2, ... are the readings, and ref is the certified correction)
      R = ref
      A = (y1 - y2 - y3 + y4 + 4*ref) / 4
      B = (y5 - y6 - y7 + y8 + 4*ref) / 4
      C = (y9 - y10 - y11 + y12 + 4*ref) / 4
      D = (y13 - y14 - y15 + y16 + 4*ref) / 4
      balance drift = (y2 + 2*y3 + 3*y4 + 4*y5 + 5*y6 + 6*y7 + 7*y8 + 8*y9 + 9*y10 + 10*y11 + 11*y12 + 12*y13 + 13*y14 + 14*y15 + 15*y16) / 1240

    Leftover errors (reading minus fit), in mg
           Comparison  Reading  Leftover  Exact
      y1   A vs R       +0.010   0.00000  0
      y2   R vs A       -0.010   0.00000  0
      y3   R vs A       -0.010   0.00000  0
      y4   A vs R       +0.010   0.00000  0
      y5   B vs R       +0.011   0.00000  0
      y6   R vs B       -0.011   0.00000  0
      y7   R vs B       -0.011   0.00000  0
      y8   B vs R       +0.011   0.00000  0
      y9   C vs R       -0.020   0.00000  0
      y10  R vs C       +0.020   0.00000  0
      y11  R vs C       +0.020   0.00000  0
      y12  C vs R       -0.020   0.00000  0
      y13  D vs R       -0.021   0.00000  0
      y14  R vs D       +0.021   0.00000  0
      y15  R vs D       +0.021   0.00000  0
      y16  D vs R       -0.021   0.00000  0
      One reading's standard deviation is 0.00000 (11 degrees of freedom).

    Certificate, in mg
      Weight  Nominal  Correction  Uncertainty  Tolerance  Verdict
      R            1g     0.00000      0.00300       none  reference
      A            1g    +0.01000      0.00500      0.015  pass
      B            1g    +0.01100      0.00500      0.015  borderline
      C            1g    -0.02000      0.00500      0.015  borderline
      D            1g    -0.02100      0.00500      0.015  fail

    Next comparison
      A + B vs C + D
      It would cut the corrections' total variance from 1.0000 to 0.8867 times one reading's.

    """)
}

test "a certificate allows for skips and an unknown zero, and a weight may be named tolerance"
    with scenarios {
  input = """
    unit ug
    reference R 1g +5
    uncertainty 2.0001
    zero unknown
    tolerance 1g 30
    tolerance 2g +12.0
    weight A 1g
    weight tolerance 2g
    weight E 3g
    weight F 5g
    A vs R = 9
    R vs A = -2
    skip 3
    tolerance vs R + A = -10
    R + A vs tolerance = 19
    A vs R = 12
    E vs tolerance + A = 4
    tolerance + A vs E = 6
    R vs A = 1
    """

  expect_report(input, """
    Corrections, in ug
      Weight          Nominal    Correction  Std. error  Exact
      F                    5g  undetermined
      E                    3g        +11.34        1.34  1962/173
      tolerance            2g         +1.42        0.82  983/692
      R                    1g         +5.00   certified  5
      A                    1g        +10.78        0.47  1865/173
      balance drift  per step         +0.28        0.10  97/346
      balance zero   at start         +3.26        0.66  1129/346

    Undetermined
      F isn't in any comparison.

    Formulas (y1, y2, ... are the readings, and ref is the certified correction)
      E = (58*y1 - 121*y2 + 85*y3 - 88*y4 + 100*y5 + 103*y6 - 70*y7 - 67*y8 + 519*ref) / 173
      tolerance = (116*y1 - 242*y2 + 343*y3 - 349*y4 + 200*y5 + 33*y6 + 33*y7 - 134*y8 + 1384*ref) / 692
      R = ref
      A = (135*y1 - 219*y2 - 2*y3 - 2*y4 + 191*y5 + 22*y6 + 22*y7 - 147*y8 + 692*ref) / 692
      balance drift = (-19*y1 - 23*y2 - y3 - y4 + 9*y5 + 11*y6 + 11*y7 + 13*y8) / 346
      balance zero = (305*y1 + 351*y2 + 98*y3 + 98*y4 - 17*y5 - 40*y6 - 40*y7 - 63*y8) / 692

    Leftover errors (reading minus fit), in ug
          Comparison          Reading  Leftover  Exact
      y1  A vs R                   +9     -0.04  -15/346
      y2  R vs A                   -2     +0.24  41/173
      y3  tolerance vs R + A      -10     -0.30  -211/692
      y4  R + A vs tolerance      +19     -0.30  -211/692
      y5  A vs R                  +12     +0.99  172/173
      y6  E vs tolerance + A       +4     -0.65  -447/692
      y7  tolerance + A vs E       +6     -0.65  -447/692
      y8  R vs A                   +1     +0.71  247/346
      One reading's standard deviation is 0.93 (3 degrees of freedom).

    Certificate, in ug
      Weight     Nominal    Correction  Uncertainty  Tolerance  Verdict
      F               5g  undetermined
      E               3g        +11.34         7.48       none  no tolerance
      tolerance       2g         +1.42         4.83       12.0  too uncertain
      R               1g         +5.00         2.01       none  reference
      A               1g        +10.78         2.55         30  pass

    Next comparison
      F vs E + R + A
      It would determine F.

    """)
}

test "the help shows the lines for a certificate" with scenarios {
  with_tool(() => {
    line = each("\nuncertainty 0.030 ", "\ndeviation 0.003 ", "\ntolerance 50g 0.10 ")
    expect run_command("--help").stdout.contains(line)
  })
}

// Returns the rows of the rounded certificate, with one space between their cells.
fn rounded_rows(input: Str) -> List<Text> {
  stdout = run_command("--round", input: input).stdout
  rows = stdout.cut_text("Verdict\n").1?.cut_text("\n\n").0 else panic("there's a certificate")
  rows.lines().map(row => row.words().list().join(" "))
}

test "--round never makes an uncertainty smaller" with scenarios {
  with_tool(() => {
    expect rounded_rows(pair + "uncertainty 0.0211\ndeviation 0.1")
      == ["R 1g +0.500 0.022 none reference", "A 1g +2.48 0.13 none no tolerance"]
  })
}

// A weighs just what the reference does, and has about the same uncertainty.
fn twins(certified: Str, uncertainty: Str) -> Text {
  "reference R 1g {certified}\nweight A 1g\nuncertainty {uncertainty}\ndeviation 0.001\n"
    + "A vs R = 0.000\nR vs A = 0.000\nA vs R = 0.000\n"
}

test "--round keeps the reference's certified value, in no more places than it needs"
    with scenarios {
  (certified, uncertainty, reference, other) = each(
    ("+0.012", "0.0997", "+0.012 0.10", "+0.01 0.10"),
    ("-0.00400", "0.0997", "-0.004 0.10", "0.00 0.10"),
    ("+0.50000", "0.0997", "+0.50 0.10", "+0.50 0.10"),
    ("1234", "127", "+1234 130", "+1230 130"),
    ("1230.0", "1270", "+1230 1300", "+1200 1300"),
    ("0.000", "127", "0 130", "0 130"),
  )

  with_tool(() => {
    expect rounded_rows(twins(certified, uncertainty))
      == ["R 1g {reference} none reference", "A 1g {other} none no tolerance"]
  })
}

test "--round goes from the exact correction, and not the printed one" with scenarios {
  // A is 9/26, or 0.346..., and the 0.35 that's printed for that would round to 0.4.
  input = "reference R 1g 0\nweight A 1g\nuncertainty 2\ndeviation 1\n"
    + "A vs R = 0\nR vs A = 0\nA vs R = 1\nR vs A = 0\n"
  with_tool(() => {
    expect rounded_rows(input)[1] == "A 1g +0.3 2.3 none no tolerance"
  })
}

test "--round leaves a verdict that the rounded figures wouldn't give" with scenarios {
  with_tool(() => {
    expect rounded_rows(twins("0.876", "0.121") + "tolerance 1g 1")[1] == "A 1g +0.88 0.13 1 pass"
  })
}

test "the help shows --round" with scenarios {
  with_tool(() => { expect run_command("--help").stdout.contains("\n  --round ") })
}

test "--round gives an uncertainty two digits, and the correction the same place" with scenarios {
  input = """
    reference R 1g +0.5
    weight A 1g
    uncertainty 0.1
    deviation 0.05
    tolerance 1g 3.0
    A vs R = 2.0
    R vs A = -1.8
    A vs R = 2.3
    """

  stdout = """
    Corrections, in mg
      Weight          Nominal  Correction  Std. error  Exact
      R                    1g      +0.500   certified  1/2
      A                    1g      +2.479       0.016  347/140
      balance drift  per step      +0.164       0.012  23/140

    Formulas (y1, y2, ... are the readings, and ref is the certified correction)
      R = ref
      A = (5*y1 - 6*y2 + 3*y3 + 14*ref) / 14
      balance drift = (-y1 + 4*y2 + 5*y3) / 14

    Leftover errors (reading minus fit), in mg
          Comparison  Reading  Leftover  Exact
      y1  A vs R         +2.0    +0.021  3/140
      y2  R vs A         -1.8    +0.014  1/70
      y3  A vs R         +2.3    -0.007  -1/140
      One reading's standard deviation is 0.027 (1 degree of freedom).

    Certificate, in mg
      Weight  Nominal  Correction  Uncertainty  Tolerance  Verdict
      R            1g       +0.50         0.10       none  reference
      A            1g       +2.48         0.12        3.0  pass

    Next comparison
      R vs A
      It would cut the corrections' total variance from 0.3571 to 0.2692 times one reading's.

    """

  expect_report(input, stdout, "--round")
}

test "with --round, each row goes by its own uncertainty" with scenarios {
  input = """
    reference R 100g +0.020
    weight A 50g
    weight B 20g
    weight C 20g
    weight D 10g
    weight E 10g
    uncertainty 0.043
    deviation 0.002
    tolerance 50g 0.10
    tolerance 20g 0.08
    tolerance 10g 0.06
    R vs A + B + C + D = 0.007
    A + B + C + E vs R = 0.008
    A vs B + C + D = 0.104
    B + C + E vs A = -0.083
    B vs C = 0.165
    D + E vs B = -0.072
    C vs D + E = -0.084
    E vs D = 0.026
    C + D vs B + E = -0.173
    """

  stdout = """
    Corrections, in mg
      Weight          Nominal  Correction  Std. error  Exact
      R                  100g    +0.02000   certified  1/50
      A                   50g    +0.05700     0.00120  57/1000
      B                   20g    +0.06521     0.00108  4891/75000
      C                   20g    -0.09731     0.00113  -485351/4987500
      D                   10g    -0.01362     0.00106  -33959/2493750
      E                   10g    +0.00398     0.00105  1656/415625
      balance drift  per step    +0.00083     0.00019  1663/1995000

    Formulas (y1, y2, ... are the readings, and ref is the certified correction)
      R = ref
      A = (-y1 + y2 + y3 - y4 + 2*ref) / 4
      B = (-11*y1 + 4*y2 - 9*y3 + 6*y4 + 26*y5 - 13*y6 + 2*y7 - y8 - 6*y9 + 15*ref) / 75
      C = (-508*y1 + 1487*y2 - 852*y3 + 1143*y4 - 3797*y5 - 389*y6 + 1606*y7 - 53*y8 + 582*y9 + 1995*ref) / 9975
      D = (-3013*y1 - 1018*y2 - 2697*y3 - 702*y4 + 2908*y5 + 3721*y6 - 4259*y7 - 3083*y8 + 3177*y9 + 1995*ref) / 19950
      E = (334*y1 + 999*y2 + 246*y3 + 911*y4 - 894*y5 + 1447*y6 - 1213*y7 + 1069*y8 - 1011*y9 + 665*ref) / 6650
      balance drift = (-8*y1 - 8*y2 + 18*y3 + 18*y4 + 113*y5 + 41*y6 + 41*y7 + 62*y8 + 72*y9) / 1995

    Leftover errors (reading minus fit), in mg
          Comparison          Reading  Leftover  Exact
      y1  R vs A + B + C + D   +0.007  -0.00172  -3427/1995000
      y2  A + B + C + E vs R   +0.008  -0.00172  -3427/1995000
      y3  A vs B + C + D       +0.104  -0.00038  -32/83125
      y4  B + C + E vs A       -0.083  -0.00038  -32/83125
      y5  B vs C               +0.165  -0.00086  -859/997500
      y6  D + E vs B           -0.072  -0.00132  -659/498750
      y7  C vs D + E           -0.084  -0.00132  -659/498750
      y8  E vs D               +0.026  +0.00256  5113/1995000
      y9  C + D vs B + E       -0.173  +0.00046  153/332500
      One reading's standard deviation is 0.00240 (3 degrees of freedom).

    Certificate, in mg
      Weight  Nominal  Correction  Uncertainty  Tolerance  Verdict
      R          100g      +0.020        0.043       none  reference
      A           50g      +0.057        0.022       0.10  pass
      B           20g     +0.0652       0.0089       0.08  unchecked
      C           20g     -0.0973       0.0089       0.08  unchecked
      D           10g     -0.0136       0.0048       0.06  pass
      E           10g     +0.0040       0.0048       0.06  pass
      The other readings barely check y5.

    Next comparison
      B + D vs C + E
      It would cut the corrections' total variance from 1.0623 to 0.8243 times one reading's.

    """

  expect_report(input, stdout, "--round")
}

test "with --round, an uncertainty that reaches a power of ten still has two digits"
    with scenarios {
  input = """
    reference R 1g +0.1
    weight A 1g
    uncertainty 0.0997
    deviation 0.001
    tolerance 1g 1
    A vs R = 0.035
    R vs A = -0.035
    A vs R = 0.035
    R vs A = -0.034
    """

  stdout = """
    Corrections, in mg
      Weight          Nominal  Correction  Std. error  Exact
      R                    1g    +0.10000   certified  1/10
      A                    1g    +0.13485     0.00019  1753/13000
      balance drift  per step    +0.00019     0.00010  1/5200

    Formulas (y1, y2, ... are the readings, and ref is the certified correction)
      R = ref
      A = (7*y1 - 6*y2 + 9*y3 - 4*y4 + 26*ref) / 26
      balance drift = (y1 + y2 + 5*y3 + 5*y4) / 26

    Leftover errors (reading minus fit), in mg
          Comparison  Reading  Leftover  Exact
      y1  A vs R       +0.035  +0.00015  1/6500
      y2  R vs A       -0.035  -0.00035  -9/26000
      y3  A vs R       +0.035  -0.00023  -3/13000
      y4  R vs A       -0.034  +0.00027  7/26000
      One reading's standard deviation is 0.00037 (2 degrees of freedom).

    Certificate, in mg
      Weight  Nominal  Correction  Uncertainty  Tolerance  Verdict
      R            1g       +0.10         0.10       none  reference
      A            1g       +0.13         0.10          1  pass

    Next comparison
      A vs R
      It would cut the corrections' total variance from 0.2692 to 0.2055 times one reading's.

    """

  expect_report(input, stdout, "--round")
}

test "--round may round to the tens, with ties to even, and goes with --max-weights"
    with scenarios {
  input = """
    unit ug
    reference R 1kg +500
    weight A 1kg
    weight B 1kg
    weight C 1kg
    uncertainty 126
    deviation 10
    tolerance 1kg 1600
    A vs R = 725
    B vs R = -1735
    C vs R = -504
    R vs C = 504
    R vs B = 1735
    R vs A = -725
    """

  stdout = """
    Corrections, in ug
      Weight          Nominal  Correction  Std. error  Exact
      R                   1kg     +500.00   certified  500
      A                   1kg    +1225.00        0.00  1225
      B                   1kg    -1235.00        0.00  -1235
      C                   1kg       -4.00        0.00  -4
      balance drift  per step        0.00        0.00  0

    Formulas (y1, y2, ... are the readings, and ref is the certified correction)
      R = ref
      A = (4*y1 + y2 + y3 + y4 + y5 - 2*y6 + 6*ref) / 6
      B = (y1 + 6*y2 + y3 + y4 - 4*y5 + y6 + 10*ref) / 10
      C = (y1 + y2 + 16*y3 - 14*y4 + y5 + y6 + 30*ref) / 30
      balance drift = (y1 + y2 + y3 + y4 + y5 + y6) / 15

    Leftover errors (reading minus fit), in ug
          Comparison  Reading  Leftover  Exact
      y1  A vs R         +725      0.00  0
      y2  B vs R        -1735      0.00  0
      y3  C vs R         -504      0.00  0
      y4  R vs C         +504      0.00  0
      y5  R vs B        +1735      0.00  0
      y6  R vs A         -725      0.00  0
      One reading's standard deviation is 0.00 (2 degrees of freedom).

    Certificate, in ug
      Weight  Nominal  Correction  Uncertainty  Tolerance  Verdict
      R           1kg        +500          130       none  reference
      A           1kg       +1220          130       1600  pass
      B           1kg       -1240          130       1600  pass
      C           1kg           0          130       1600  pass

    Next comparison
      A vs R
      It would cut the corrections' total variance from 1.7333 to 1.3638 times one reading's.
      All comparisons of up to 2 weights were tried, but not all larger ones.
      To try more, use --max-weights with a larger number.

    """

  expect_report(input, stdout, "--round --max-weights 2")
}

test "--round leaves an unknown or undetermined row as it is" with scenarios {
  input = """
    reference R 1g -0.02
    weight A 1g
    weight B 1g
    uncertainty 0.03
    tolerance 1g 0.3
    A vs R = 0.125
    R vs A = -0.120
    """

  stdout = """
    Corrections, in mg
      Weight          Nominal    Correction  Std. error  Exact
      R                    1g      -0.02000   certified  -1/50
      A                    1g      +0.10500     unknown  21/200
      B                    1g  undetermined
      balance drift  per step      +0.00500     unknown  1/200

    Undetermined
      B isn't in any comparison.

    Formulas (y1, y2, ... are the readings, and ref is the certified correction)
      R = ref
      A = y1 + ref
      balance drift = y1 + y2

    Leftover errors (reading minus fit), in mg
          Comparison  Reading  Leftover  Exact
      y1  A vs R       +0.125   0.00000  0
      y2  R vs A       -0.120   0.00000  0
      No comparison is to spare, so these are zero however noisy the balance is.

    Certificate, in mg
      Weight  Nominal    Correction  Uncertainty  Tolerance  Verdict
      R            1g        -0.020        0.030       none  reference
      A            1g      +0.10500      unknown        0.3  unchecked
      B            1g  undetermined
      No other reading checks y1 and y2.

    Next comparison
      B vs A
      It would determine B.

    """

  expect_report(input, stdout, "--round")
}

test "--round may take more places than the rest of the report" with scenarios {
  input = """
    reference R 1g 0
    weight A 1g
    uncertainty 0.004
    deviation 0.002
    A vs R = 1
    R vs A = -1
    A vs R = 1
    """

  stdout = """
    Corrections, in mg
      Weight          Nominal  Correction  Std. error  Exact
      R                    1g        0.00   certified  0
      A                    1g       +1.00        0.00  1
      balance drift  per step        0.00        0.00  0

    Formulas (y1, y2, ... are the readings, and ref is the certified correction)
      R = ref
      A = (5*y1 - 6*y2 + 3*y3 + 14*ref) / 14
      balance drift = (-y1 + 4*y2 + 5*y3) / 14

    Leftover errors (reading minus fit), in mg
          Comparison  Reading  Leftover  Exact
      y1  A vs R           +1      0.00  0
      y2  R vs A           -1      0.00  0
      y3  A vs R           +1      0.00  0
      One reading's standard deviation is 0.00 (1 degree of freedom).

    Certificate, in mg
      Weight  Nominal  Correction  Uncertainty  Tolerance  Verdict
      R            1g      0.0000       0.0040       none  reference
      A            1g       +1.00         0.51       none  no tolerance

    Next comparison
      R vs A
      It would cut the corrections' total variance from 0.3571 to 0.2692 times one reading's.

    """

  expect_report(input, stdout, "--round")
}

test "--round changes nothing in a file with no uncertainty" with scenarios {
  expect_report(pair, pair_report, "--round")
}
