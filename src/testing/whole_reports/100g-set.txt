Corrections, in mg
  Weight          Nominal  Correction  Std. error  Exact
  R                  100g    +0.01200   certified  3/250
  50                  50g    +0.03173     0.00049  701821/22116000
  20                  20g    +0.07708     0.00036  2130937/27645000
  20*                 20g    -0.02406     0.00036  -55419/2303750
  10                  10g    -0.08428     0.00041  -3106537/36860000
  10*                 10g    +0.01578     0.00041  1744519/110580000
  balance drift  per step    +0.00198     0.00007  4387/2211600

Formulas (y1, y2, ... are the readings, and ref is the certified correction)
  R = ref
  50 = (-5235*y1 + 5823*y2 + 6271*y3 + 368*y4 + 544*y5 + 84*y6 + 544*y7 - 4787*y8 + 388*y9 + 564*y10 + 11058*ref) / 22116
  20 = (-3006*y1 + 2523*y2 - 3374*y3 + 3647*y4 - 5186*y5 - 69*y6 + 343*y7 + 2155*y8 - 4268*y9 + 3486*y10 + 5529*ref) / 27645
  20* = (-1037*y1 + 806*y2 - 1213*y3 - 1461*y4 - 477*y5 - 33*y6 + 1366*y7 + 630*y8 + 1164*y9 - 1538*y10 + 1843*ref) / 9215
  10 = (-5139*y1 - 1453*y2 - 6651*y3 - 1242*y4 + 5536*y5 + 4324*y6 - 9208*y7 - 2965*y8 + 3298*y9 + 2704*y10 + 3686*ref) / 36860
  10* = (4653*y1 + 15711*y2 + 9637*y3 + 4094*y4 + 28168*y5 - 12888*y6 - 16064*y7 + 20695*y8 - 9506*y9 - 7548*y10 + 11058*ref) / 110580
  balance drift = (147*y1 + 147*y2 + 371*y3 + 184*y4 + 272*y5 + 42*y6 + 272*y7 + 371*y8 + 194*y9 + 282*y10) / 11058

Leftover errors (reading minus fit), in mg
       Comparison                Reading  Leftover  Exact
  y1   R vs 50 + 20 + 20* + 10    +0.012  +0.00048  1771/3686000
  y2   50 + 20 + 20* + 10* vs R   +0.091  +0.00048  1771/3686000
  y3   50 vs 20 + 20* + 10        +0.067  +0.00005  127/2764500
  y4   20 vs 20*                  +0.108  +0.00091  10073/11058000
  y5   10 + 10* vs 20             -0.138  -0.00035  -193/552900
  y6   10 vs 10*                  -0.089  +0.00114  262/230375
  y7   20* vs 10 + 10*            +0.056  -0.00035  -193/552900
  y8   20 + 20* + 10* vs 50       +0.051  +0.00005  127/2764500
  y9   20* + 10 vs 20 + 10*       -0.185  +0.00032  37/114000
  y10  20 + 10 vs 20* + 10*       +0.018  -0.00094  -431/460750
  One reading's standard deviation is 0.00098 (4 degrees of freedom).

Certificate, in mg
  Weight  Nominal  Correction  Uncertainty  Tolerance  Verdict
  R          100g    +0.01200      0.03000       none  reference
  50          50g    +0.03173      0.01531       0.10  pass
  20          20g    +0.07708      0.00639       0.08  borderline
  20*         20g    -0.02406      0.00640       0.08  pass
  10          10g    -0.08428      0.00391       0.06  fail
  10*         10g    +0.01578      0.00393       0.06  pass

Next comparison
  50 vs 20 + 20* + 10
  It would cut the corrections' total variance from 0.8754 to 0.7786 times one reading's.
