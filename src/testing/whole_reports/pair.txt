Corrections, in mg
  Weight          Nominal  Correction  Std. error  Exact
  R                    1g      +0.500   certified  1/2
  A                    1g      +2.479       0.016  347/140
  balance drift  per step      +0.164       0.012  23/140

Formulas (y1, y2, ... are the readings, and ref is the certified correction)
  R = ref
  A = (5*y1 - 6*y2 + 3*y3 + 14*ref) / 14
  balance drift = (-y1 + 4*y2 + 5*y3) / 14

Leftover errors (reading minus fit), in mg
      Comparison  Reading  Leftover  Exact
  y1  A vs R         +2.0    +0.021  3/140
  y2  R vs A         -1.8    +0.014  1/70
  y3  A vs R         +2.3    -0.007  -1/140
  One reading's standard deviation is 0.027 (1 degree of freedom).

Next comparison
  R vs A
  It would cut the corrections' total variance from 0.3571 to 0.2692 times one reading's.
