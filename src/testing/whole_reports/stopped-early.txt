Corrections, in mg
  Weight          Nominal    Correction  Std. error  Exact
  R                  100g        0.0000   certified  0
  A                   50g       +0.0300     unknown  3/100
  B                   20g  undetermined
  C                   20g  undetermined
  D                   10g  undetermined
  balance drift  per step       +0.0100     unknown  1/100

Undetermined
  The comparisons can't separate B, C and D.

Formulas (y1, y2, ... are the readings, and ref is the certified correction)
  R = ref
  A = (-y1 + y2 + y3 - y4 + ref) / 2
  balance drift = -y1 + y2

Leftover errors (reading minus fit), in mg
      Comparison          Reading  Leftover  Exact
  y1  B vs C                +0.02    0.0000  0
  y2  B vs C                +0.03    0.0000  0
  y3  A vs B + C + D        +0.01    0.0000  0
  y4  R vs A + B + C + D    -0.04    0.0000  0
  No comparison is to spare, so these are zero however noisy the balance is.

Next comparison
  A vs B + C + D
  It would cut the corrections' total variance from 1.0000 to 0.3750 times one reading's.
  All comparisons of up to 4 weights were tried, but not all larger ones.
  To try more, use --max-weights with a larger number.
