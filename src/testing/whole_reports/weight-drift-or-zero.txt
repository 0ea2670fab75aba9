Corrections, in mg
  Weight          Nominal    Correction  Std. error  Exact
  R                    1g          0.00   certified  0
  A                    1g  undetermined
  balance drift  per step  undetermined
  balance zero   at start  undetermined

Undetermined
  The comparisons can't separate A, the balance drift and the balance zero.

Formulas (y1, y2, ... are the readings, and ref is the certified correction)
  R = ref

Leftover errors (reading minus fit), in mg
      Comparison  Reading  Leftover  Exact
  y1  A vs R           +1      0.00  0
  No comparison is to spare, so these are zero however noisy the balance is.

Next comparison
  R vs A
  It would determine no new weight yet, but it measures something that the others don't.
