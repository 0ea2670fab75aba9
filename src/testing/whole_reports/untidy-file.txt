Corrections, in g
  Weight          Nominal    Correction   Std. error  Exact
  R                   1mg  -0.000001000    certified  -1/1000000
  B                 500ug  +0.000001030  0.000000075  103/100000000
  A                 500ug  +0.000002050  0.000000063  41/20000000
  balance drift  per step  +0.000000220  0.000000040  11/50000000

Formulas (y1, y2, ... are the readings, and ref is the certified correction)
  R = ref
  B = (-7*y1 - 9*y2 + 3*y3 + y4 + 10*ref) / 20
  A = (-y1 + y2 + y3 - y4 + 2*ref) / 4
  balance drift = (y1 + 2*y2 + y3 + 2*y4) / 10

Leftover errors (reading minus fit), in g
      Comparison     Reading      Leftover  Exact
  y1  R vs A + B  -0.0000040  +0.000000080  1/12500000
  y2  A vs B      +0.0000012  -0.000000040  -1/25000000
  y3  A + B vs R  +0.0000046  +0.000000080  1/12500000
  y4  B vs A      -0.0000004  -0.000000040  -1/25000000
  One reading's standard deviation is 0.000000126 (1 degree of freedom).

Next comparison
  A vs B
  It would cut the corrections' total variance from 0.6000 to 0.4438 times one reading's.
