Corrections, in mg
  Weight          Nominal  Correction  Std. error  Exact
  R                    1g        0.00   certified  0
  A                    1g       +1.00        0.00  1
  balance drift  per step        0.00        0.00  0

Formulas (y1, y2, ... are the readings, and ref is the certified correction)
  R = ref
  A = (5*y1 - 6*y2 + 3*y3 + 14*ref) / 14
  balance drift = (-y1 + 4*y2 + 5*y3) / 14

Leftover errors (reading minus fit), in mg
      Comparison  Reading  Leftover  Exact
  y1  A vs R           +1      0.00  0
  y2  R vs A           -1      0.00  0
  y3  A vs R           +1      0.00  0
  One reading's standard deviation is 0.00 (1 degree of freedom).

Certificate, in mg
  Weight  Nominal  Correction  Uncertainty  Tolerance  Verdict
  R            1g      0.0000       0.0040       none  reference
  A            1g       +1.00         0.51       none  no tolerance

Next comparison
  R vs A
  It would cut the corrections' total variance from 0.3571 to 0.2692 times one reading's.
