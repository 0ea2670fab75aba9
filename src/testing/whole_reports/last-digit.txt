Corrections, in mg
  Weight          Nominal  Correction  Std. error  Exact
  R                    1g        0.00   certified  0
  A                    1g       +3.05        0.05  3011/986
  balance drift  per step       +0.01        0.00  37/4930

Formulas (y1, y2, ... are the readings, and ref is the certified correction)
  R = ref
  A = (247*y1 - 246*y2 + 249*y3 - 244*y4 + 251*y5 - 242*y6 + 253*y7 - 240*y8 + 255*y9 - 238*y10 + 257*y11 - 236*y12 + 259*y13 - 234*y14 + 261*y15 - 232*y16 + 263*y17 - 230*y18 + 265*y19 - 228*y20 + 4930*ref) / 4930
  balance drift = (y1 + y2 + 5*y3 + 5*y4 + 9*y5 + 9*y6 + 13*y7 + 13*y8 + 17*y9 + 17*y10 + 21*y11 + 21*y12 + 25*y13 + 25*y14 + 29*y15 + 29*y16 + 33*y17 + 33*y18 + 37*y19 + 37*y20) / 4930

Leftover errors (reading minus fit), in mg
       Comparison  Reading  Leftover  Exact
  y1   A vs R           +3     -0.05  -53/986
  y2   R vs A           -3     +0.05  114/2465
  y3   A vs R           +3     -0.07  -339/4930
  y4   R vs A           -3     +0.03  77/2465
  y5   A vs R           +3     -0.08  -413/4930
  y6   R vs A           -3     +0.02  8/493
  y7   A vs R           +3     -0.10  -487/4930
  y8   R vs A           -3      0.00  3/2465
  y9   A vs R           +3     -0.11  -33/290
  y10  R vs A           -3     -0.01  -2/145
  y11  A vs R           +3     -0.13  -127/986
  y12  R vs A           -3     -0.03  -71/2465
  y13  A vs R           +3     -0.14  -709/4930
  y14  R vs A           -3     -0.04  -108/2465
  y15  A vs R           +3     -0.16  -27/170
  y16  R vs A           -3     -0.06  -1/17
  y17  A vs R           +3     -0.17  -857/4930
  y18  R vs A           -3     -0.07  -182/2465
  y19  A vs R           +4     +0.81  3999/4930
  y20  R vs A           -3     -0.09  -219/2465
  One reading's standard deviation is 0.21 (18 degrees of freedom).

Certificate, in mg
  Weight  Nominal  Correction  Uncertainty  Tolerance  Verdict
  R            1g        0.00         0.10       none  reference
  A            1g       +3.05         0.51        3.3  borderline

Next comparison
  A vs R
  It would cut the corrections' total variance from 0.0501 to 0.0477 times one reading's.
