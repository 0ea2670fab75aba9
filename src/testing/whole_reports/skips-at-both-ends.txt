Corrections, in mg
  Weight          Nominal  Correction  Std. error  Exact
  R                    1g      +0.500   certified  1/2
  skip                 1g      +2.000     unknown  2
  balance drift  per step      +0.100     unknown  1/10

Formulas (y1, y2, ... are the readings, and ref is the certified correction)
  R = ref
  skip = (5*y1 - y2 + 6*ref) / 6
  balance drift = (y1 + y2) / 6

Leftover errors (reading minus fit), in mg
      Comparison  Reading  Leftover  Exact
  y1  skip vs R      +1.6     0.000  0
  y2  R vs skip      -1.0     0.000  0
  No comparison is to spare, so these are zero however noisy the balance is.

Next comparison
  skip vs R
  It would cut the corrections' total variance from 0.7222 to 0.4328 times one reading's.
