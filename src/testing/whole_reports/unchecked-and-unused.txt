Corrections, in mg
  Weight          Nominal    Correction  Std. error  Exact
  R                    5g         0.000   certified  0
  A                    1g  undetermined
  B                    1g  undetermined
  balance drift  per step        +0.100     unknown  1/10

Undetermined
  The comparisons can't separate A and B.

Formulas (y1, y2, ... are the readings, and ref is the certified correction)
  R = ref
  balance drift = y1 + y2

Leftover errors (reading minus fit), in mg
      Comparison  Reading  Leftover  Exact
  y1  A vs B         +0.2     0.000  0
  y2  B vs A         -0.1     0.000  0
  No comparison is to spare, so these are zero however noisy the balance is.

Certificate, in mg
  Weight  Nominal    Correction  Uncertainty  Tolerance  Verdict
  R            5g         0.000        0.100       none  reference
  A            1g  undetermined
  B            1g  undetermined
  No other reading checks y1 and y2.

Next comparison
  A vs B
  It would only check the others, as it makes no correction more precise.
  No comparison can determine A and B. The set needs another weight.
