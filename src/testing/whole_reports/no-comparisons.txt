Corrections, in mg
  Weight          Nominal    Correction  Std. error  Exact
  R                    1g          0.00   certified  0
  A                    1g  undetermined
  balance drift  per step  undetermined
  balance zero   at start  undetermined

Undetermined
  The balance drift can't show before the second comparison.
  A isn't in any comparison.
  The balance zero can't show before the first comparison.

Formulas (y1, y2, ... are the readings, and ref is the certified correction)
  R = ref

Leftover errors (reading minus fit), in mg
  There are no comparisons yet.

Next comparison
  R vs A
  It would determine no new weight yet, but it measures something that the others don't.
