Corrections, in mg
  Weight          Nominal    Correction  Std. error  Exact
  R                    1g      -0.02000   certified  -1/50
  A                    1g      +0.10500     unknown  21/200
  B                    1g  undetermined
  balance drift  per step      +0.00500     unknown  1/200

Undetermined
  B isn't in any comparison.

Formulas (y1, y2, ... are the readings, and ref is the certified correction)
  R = ref
  A = y1 + ref
  balance drift = y1 + y2

Leftover errors (reading minus fit), in mg
      Comparison  Reading  Leftover  Exact
  y1  A vs R       +0.125   0.00000  0
  y2  R vs A       -0.120   0.00000  0
  No comparison is to spare, so these are zero however noisy the balance is.

Certificate, in mg
  Weight  Nominal    Correction  Uncertainty  Tolerance  Verdict
  R            1g        -0.020        0.030       none  reference
  A            1g      +0.10500      unknown        0.3  unchecked
  B            1g  undetermined
  No other reading checks y1 and y2.

Next comparison
  B vs A
  It would determine B.
