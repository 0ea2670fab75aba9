Corrections, in mg
  Weight          Nominal    Correction  Std. error  Exact
  R                    5g          0.00   certified  0
  B                    3g  undetermined
  A                    1g  undetermined
  balance drift  per step  undetermined
  balance zero   at start  undetermined

Undetermined
  The balance drift can't show before the second comparison.
  B isn't in any comparison.
  A isn't in any comparison.
  The balance zero can't show before the first comparison.

Formulas (y1, y2, ... are the readings, and ref is the certified correction)
  R = ref

Leftover errors (reading minus fit), in mg
  There are no comparisons yet.

Next comparison
  No comparison with equal nominal totals was found.
  No comparison can determine B and A. The set needs another weight.
