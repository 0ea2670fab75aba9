Corrections, in mg
  Weight          Nominal  Correction  Std. error  Exact
  R                    1g  +0.0120000   certified  3/250
  A                    1g  +0.8760000   0.0000000  219/250
  balance drift  per step   0.0000000   0.0000000  0

Formulas (y1, y2, ... are the readings, and ref is the certified correction)
  R = ref
  A = (5*y1 - 6*y2 + 3*y3 + 14*ref) / 14
  balance drift = (-y1 + 4*y2 + 5*y3) / 14

Leftover errors (reading minus fit), in mg
      Comparison  Reading   Leftover  Exact
  y1  A vs R       +0.864  0.0000000  0
  y2  R vs A       -0.864  0.0000000  0
  y3  A vs R       +0.864  0.0000000  0
  One reading's standard deviation is 0.0000000 (1 degree of freedom).

Certificate, in mg
  Weight  Nominal  Correction  Uncertainty  Tolerance  Verdict
  R            1g      +0.012         0.10       none  reference
  A            1g       +0.88         0.13          1  pass

Next comparison
  R vs A
  It would cut the corrections' total variance from 0.3571 to 0.2692 times one reading's.
