Corrections, in mg
  Weight          Nominal    Correction  Std. error  Exact
  H                    2g  undetermined
  R                    1g       +0.0200   certified  1/50
  L                 500mg  undetermined
  M                 500mg  undetermined
  balance drift  per step  undetermined
  balance zero   at start  undetermined

Undetermined
  H isn't in any comparison.
  The balance drift can't show before the second comparison.
  L isn't in any comparison.
  M isn't in any comparison.
  The balance zero can't show before the first comparison.

Formulas (y1, y2, ... are the readings, and ref is the certified correction)
  R = ref

Leftover errors (reading minus fit), in mg
  There are no comparisons yet.

Next comparison
  L vs M
  It would determine no new weight yet, but it measures something that the others don't.
