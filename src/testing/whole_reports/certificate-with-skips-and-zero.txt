Corrections, in ug
  Weight          Nominal    Correction  Std. error  Exact
  F                    5g  undetermined
  E                    3g        +11.34        1.34  1962/173
  tolerance            2g         +1.42        0.82  983/692
  R                    1g         +5.00   certified  5
  A                    1g        +10.78        0.47  1865/173
  balance drift  per step         +0.28        0.10  97/346
  balance zero   at start         +3.26        0.66  1129/346

Undetermined
  F isn't in any comparison.

Formulas (y1, y2, ... are the readings, and ref is the certified correction)
  E = (58*y1 - 121*y2 + 85*y3 - 88*y4 + 100*y5 + 103*y6 - 70*y7 - 67*y8 + 519*ref) / 173
  tolerance = (116*y1 - 242*y2 + 343*y3 - 349*y4 + 200*y5 + 33*y6 + 33*y7 - 134*y8 + 1384*ref) / 692
  R = ref
  A = (135*y1 - 219*y2 - 2*y3 - 2*y4 + 191*y5 + 22*y6 + 22*y7 - 147*y8 + 692*ref) / 692
  balance drift = (-19*y1 - 23*y2 - y3 - y4 + 9*y5 + 11*y6 + 11*y7 + 13*y8) / 346
  balance zero = (305*y1 + 351*y2 + 98*y3 + 98*y4 - 17*y5 - 40*y6 - 40*y7 - 63*y8) / 692

Leftover errors (reading minus fit), in ug
      Comparison          Reading  Leftover  Exact
  y1  A vs R                   +9     -0.04  -15/346
  y2  R vs A                   -2     +0.24  41/173
  y3  tolerance vs R + A      -10     -0.30  -211/692
  y4  R + A vs tolerance      +19     -0.30  -211/692
  y5  A vs R                  +12     +0.99  172/173
  y6  E vs tolerance + A       +4     -0.65  -447/692
  y7  tolerance + A vs E       +6     -0.65  -447/692
  y8  R vs A                   +1     +0.71  247/346
  One reading's standard deviation is 0.93 (3 degrees of freedom).

Certificate, in ug
  Weight     Nominal    Correction  Uncertainty  Tolerance  Verdict
  F               5g  undetermined
  E               3g        +11.34         7.48       none  no tolerance
  tolerance       2g         +1.42         4.83       12.0  too uncertain
  R               1g         +5.00         2.01       none  reference
  A               1g        +10.78         2.55         30  pass

Next comparison
  F vs E + R + A
  It would determine F.
