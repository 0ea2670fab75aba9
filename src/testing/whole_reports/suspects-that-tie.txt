Corrections, in mg
  Weight          Nominal    Correction  Std. error  Exact
  D                    2g  undetermined
  R                    1g       0.00000   certified  0
  A                    1g      +0.02000     0.00564  1/50
  B                    1g      +0.00129     0.01213  99/76900
  C                    1g      +0.01117     0.01645  859/76900
  balance drift  per step      -0.00023     0.00081  -9/38450

Undetermined
  D isn't in any comparison.

Formulas (y1, y2, ... are the readings, and ref is the certified correction)
  R = ref
  A = (y1 - y2 - y3 + y4 + y8 - y9 - y10 + y11 + 8*ref) / 8
  B = (-11*y2 - 22*y3 - 33*y4 + 401*y5 + 368*y7 - 88*y8 - 99*y9 - 110*y10 - 121*y11 + 769*ref) / 769
  C = (-10*y2 - 20*y3 - 30*y4 + 15*y5 + 769*y6 - 15*y7 - 80*y8 - 90*y9 - 100*y10 - 110*y11 + 769*ref) / 769
  balance drift = (2*y2 + 4*y3 + 6*y4 - 3*y5 + 3*y7 + 16*y8 + 18*y9 + 20*y10 + 22*y11) / 769

Leftover errors (reading minus fit), in mg
       Comparison  Reading  Leftover  Exact
  y1   A vs R       +0.020   0.00000  0
  y2   R vs A       -0.020  +0.00023  9/38450
  y3   R vs A       -0.020  +0.00047  9/19225
  y4   A vs R       +0.020  +0.00070  27/38450
  y5   B vs R       +0.030  +0.02965  114/3845
  y6   C vs R       +0.010   0.00000  0
  y7   B vs R       -0.030  -0.02965  -114/3845
  y8   A vs R       +0.020  +0.00187  36/19225
  y9   R vs A       -0.020  +0.00211  81/38450
  y10  R vs A       -0.020  +0.00234  9/3845
  y11  A vs R       +0.020  +0.00257  99/38450
  One reading's standard deviation is 0.01594 (7 degrees of freedom).

Certificate, in mg
  Weight  Nominal    Correction  Uncertainty  Tolerance  Verdict
  D            2g  undetermined
  R            1g       0.00000      0.01000       none  reference
  A            1g      +0.02000      0.01507        0.1  recheck
  B            1g      +0.00129      0.02624        0.1  recheck
  C            1g      +0.01117      0.03439        0.1  recheck
  The readings disagree more than this balance should. Check y5 and y7.
  No other reading checks y6.

Next comparison
  D vs R + A
  It would determine D.
