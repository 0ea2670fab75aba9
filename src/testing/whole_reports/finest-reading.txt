Corrections, in mg
  Weight          Nominal  Correction  Std. error  Exact
  R                    1g   +0.012000   certified  3/250
  A                    1g   +0.112000    0.000000  14/125
  balance drift  per step    0.000000    0.000000  0

Formulas (y1, y2, ... are the readings, and ref is the certified correction)
  R = ref
  A = (13*y1 - 12*y2 + 16*y3 - 9*y4 + 50*ref) / 50
  balance drift = (y1 + y2 + 7*y3 + 7*y4) / 50

Leftover errors (reading minus fit), in mg
      Comparison  Reading  Leftover  Exact
  y1  A vs R         +0.1  0.000000  0
  y2  R vs A        -0.10  0.000000  0
  y3  A vs R        +0.10  0.000000  0
  y4  R vs A         -0.1  0.000000  0
  One reading's standard deviation is 0.000000 (2 degrees of freedom).

Certificate, in mg
  Weight  Nominal  Correction  Uncertainty  Tolerance  Verdict
  R            1g   +0.012000     0.012000       none  reference
  A            1g   +0.112000     0.013000      0.125  pass

Next comparison
  A vs R
  It would cut the corrections' total variance from 0.2600 to 0.2073 times one reading's.
