Corrections, in mg
  Weight          Nominal  Correction  Std. error  Exact
  R                    1g        0.00   certified  0
  A                    1g       +0.12        0.28  1/8
  B                    1g       -0.38        0.28  -3/8
  balance drift  per step       -0.02        0.02  -3/155

Formulas (y1, y2, ... are the readings, and ref is the certified correction)
  R = ref
  A = (y1 - y2 - y3 + y4 + y5 - y6 - y7 + y8 + 8*ref) / 8
  B = (y9 - y10 - y11 + y12 + y13 - y14 - y15 + y16 + 8*ref) / 8
  balance drift = (y2 + 2*y3 + 3*y4 + 4*y5 + 5*y6 + 6*y7 + 7*y8 + 8*y9 + 9*y10 + 10*y11 + 11*y12 + 12*y13 + 13*y14 + 14*y15 + 15*y16) / 1240

Leftover errors (reading minus fit), in mg
       Comparison  Reading  Leftover  Exact
  y1   A vs R           +1     +0.88  7/8
  y2   R vs A            0     +0.14  179/1240
  y3   R vs A            0     +0.16  203/1240
  y4   A vs R            0     -0.07  -83/1240
  y5   A vs R            0     -0.05  -59/1240
  y6   R vs A            0     +0.22  55/248
  y7   R vs A            0     +0.24  299/1240
  y8   A vs R            0     +0.01  13/1240
  y9   B vs R           -3     -2.47  -3063/1240
  y10  R vs B            0     -0.20  -249/1240
  y11  R vs B            0     -0.18  -45/248
  y12  B vs R            0     +0.59  729/1240
  y13  B vs R            0     +0.61  753/1240
  y14  R vs B            0     -0.12  -153/1240
  y15  R vs B            0     -0.10  -129/1240
  y16  B vs R            0     +0.67  165/248
  One reading's standard deviation is 0.80 (13 degrees of freedom).

Next comparison
  A vs B
  It would cut the corrections' total variance from 0.2500 to 0.2285 times one reading's.
