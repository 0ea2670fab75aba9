Corrections, in mg
  Weight          Nominal  Correction  Std. error  Exact
  R                    1g    +0.10000   certified  1/10
  A                    1g    +0.13485     0.00019  1753/13000
  balance drift  per step    +0.00019     0.00010  1/5200

Formulas (y1, y2, ... are the readings, and ref is the certified correction)
  R = ref
  A = (7*y1 - 6*y2 + 9*y3 - 4*y4 + 26*ref) / 26
  balance drift = (y1 + y2 + 5*y3 + 5*y4) / 26

Leftover errors (reading minus fit), in mg
      Comparison  Reading  Leftover  Exact
  y1  A vs R       +0.035  +0.00015  1/6500
  y2  R vs A       -0.035  -0.00035  -9/26000
  y3  A vs R       +0.035  -0.00023  -3/13000
  y4  R vs A       -0.034  +0.00027  7/26000
  One reading's standard deviation is 0.00037 (2 degrees of freedom).

Certificate, in mg
  Weight  Nominal  Correction  Uncertainty  Tolerance  Verdict
  R            1g       +0.10         0.10       none  reference
  A            1g       +0.13         0.10          1  pass

Next comparison
  A vs R
  It would cut the corrections' total variance from 0.2692 to 0.2055 times one reading's.
