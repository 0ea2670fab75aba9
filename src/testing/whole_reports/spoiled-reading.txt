Corrections, in mg
  Weight          Nominal  Correction  Std. error  Exact
  R                    1g       0.000   certified  0
  A                    1g      +2.000       0.000  2
  balance drift  per step      +0.100       0.000  1/10

Formulas (y1, y2, ... are the readings, and ref is the certified correction)
  R = ref
  A = (13*y1 - 16*y2 + 4*y3 + y4 + 34*ref) / 34
  balance drift = (-3*y1 + 5*y2 + 3*y3 + 5*y4) / 34

Leftover errors (reading minus fit), in mg
      Comparison  Reading  Leftover  Exact
  y1  A vs R         +2.0     0.000  0
  y2  R vs A         -1.9     0.000  0
  y3  A vs R         +2.3     0.000  0
  y4  A vs R         +2.4     0.000  0
  One reading's standard deviation is 0.000 (2 degrees of freedom).

Next comparison
  R vs A
  It would cut the corrections' total variance from 0.3824 to 0.2008 times one reading's.
