Corrections, in mg
  Weight          Nominal  Correction  Std. error  Exact
  R                   20g    +0.01200   certified  3/250
  A                   10g    +0.06087     0.00018  2021/33200
  zero                10g    -0.02012     0.00019  -161/8000
  balance drift  per step    +0.00194     0.00006  161/83000
  balance zero   at start    +0.05037     0.00030  33443/664000

Formulas (y1, y2, ... are the readings, and ref is the certified correction)
  R = ref
  A = (-21*y1 + 35*y2 - 25*y3 + 25*y4 + 23*y5 - 37*y6 + 83*ref) / 166
  zero = (-y1 - y2 + 2*y3 + 2*y4 - y5 - y6 + 4*ref) / 8
  balance drift = (-10*y1 - 11*y2 - 4*y3 + 4*y4 + 7*y5 + 14*y6) / 166
  balance zero = (243*y1 + 259*y2 + 230*y3 + 102*y4 - 29*y5 - 141*y6) / 664

Leftover errors (reading minus fit), in mg
      Comparison     Reading  Leftover  Exact
  y1  R vs A + zero   +0.022  +0.00038  127/332000
  y2  A vs zero       +0.133  -0.00030  -101/332000
  y3  zero vs A       -0.027  -0.00025  -41/166000
  y4  A + zero vs R   +0.091  +0.00025  41/166000
  y5  A vs zero       +0.145  +0.00006  19/332000
  y6  R vs A + zero   +0.037  -0.00014  -9/66400
  One reading's standard deviation is 0.00044 (2 degrees of freedom).

Next comparison
  zero vs A
  It would cut the corrections' total variance from 0.3622 to 0.3098 times one reading's.
