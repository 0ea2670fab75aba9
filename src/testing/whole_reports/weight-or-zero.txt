Corrections, in mg
  Weight          Nominal    Correction  Std. error  Exact
  R                    1g       0.00000   certified  0
  A                    1g  undetermined
  balance drift  per step       0.00000     0.00000  0
  balance zero   at start  undetermined

Undetermined
  The comparisons can't separate A and the balance zero.

Formulas (y1, y2, ... are the readings, and ref is the certified correction)
  R = ref
  balance drift = (-y1 + y3) / 2

Leftover errors (reading minus fit), in mg
      Comparison  Reading  Leftover  Exact
  y1  A vs R       +0.010   0.00000  0
  y2  A vs R       +0.010   0.00000  0
  y3  A vs R       +0.010   0.00000  0
  One reading's standard deviation is 0.00000 (1 degree of freedom).

Next comparison
  R vs A
  It would determine A.
