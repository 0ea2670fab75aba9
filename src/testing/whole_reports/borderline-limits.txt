Corrections, in mg
  Weight          Nominal  Correction  Std. error  Exact
  R                    1g     0.00000   certified  0
  A                    1g    +0.01000     0.00000  1/100
  B                    1g    +0.01100     0.00000  11/1000
  C                    1g    -0.02000     0.00000  -1/50
  D                    1g    -0.02100     0.00000  -21/1000
  balance drift  per step     0.00000     0.00000  0

Formulas (y1, y2, ... are the readings, and ref is the certified correction)
  R = ref
  A = (y1 - y2 - y3 + y4 + 4*ref) / 4
  B = (y5 - y6 - y7 + y8 + 4*ref) / 4
  C = (y9 - y10 - y11 + y12 + 4*ref) / 4
  D = (y13 - y14 - y15 + y16 + 4*ref) / 4
  balance drift = (y2 + 2*y3 + 3*y4 + 4*y5 + 5*y6 + 6*y7 + 7*y8 + 8*y9 + 9*y10 + 10*y11 + 11*y12 + 12*y13 + 13*y14 + 14*y15 + 15*y16) / 1240

Leftover errors (reading minus fit), in mg
       Comparison  Reading  Leftover  Exact
  y1   A vs R       +0.010   0.00000  0
  y2   R vs A       -0.010   0.00000  0
  y3   R vs A       -0.010   0.00000  0
  y4   A vs R       +0.010   0.00000  0
  y5   B vs R       +0.011   0.00000  0
  y6   R vs B       -0.011   0.00000  0
  y7   R vs B       -0.011   0.00000  0
  y8   B vs R       +0.011   0.00000  0
  y9   C vs R       -0.020   0.00000  0
  y10  R vs C       +0.020   0.00000  0
  y11  R vs C       +0.020   0.00000  0
  y12  C vs R       -0.020   0.00000  0
  y13  D vs R       -0.021   0.00000  0
  y14  R vs D       +0.021   0.00000  0
  y15  R vs D       +0.021   0.00000  0
  y16  D vs R       -0.021   0.00000  0
  One reading's standard deviation is 0.00000 (11 degrees of freedom).

Certificate, in mg
  Weight  Nominal  Correction  Uncertainty  Tolerance  Verdict
  R            1g     0.00000      0.00300       none  reference
  A            1g    +0.01000      0.00500      0.015  pass
  B            1g    +0.01100      0.00500      0.015  borderline
  C            1g    -0.02000      0.00500      0.015  borderline
  D            1g    -0.02100      0.00500      0.015  fail

Next comparison
  A + B vs C + D
  It would cut the corrections' total variance from 1.0000 to 0.8867 times one reading's.
