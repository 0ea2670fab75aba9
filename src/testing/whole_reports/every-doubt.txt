Corrections, in mg
  Weight          Nominal  Correction  Std. error  Exact
  R                    1g       0.000   certified  0
  A                    1g      +1.204       0.425  4867/4042
  B                    1g     +48.319       0.820  195305/4042
  C                    1g      -1.841       0.852  -18604/10105
  balance drift  per step      +0.408       0.011  825/2021

Formulas (y1, y2, ... are the readings, and ref is the certified correction)
  R = ref
  A = (3032*y1 - 3031*y2 + 3034*y3 - 3029*y4 + 55*y5 + 55*y7 + 12126*ref) / 12126
  B = (17*y1 + 17*y2 + 85*y3 + 85*y4 + 3891*y5 - 151*y7 + 4042*ref) / 4042
  C = (-5*y1 - 5*y2 - 25*y3 - 25*y4 - 550*y5 + 12126*y6 - 550*y7 + 12126*ref) / 12126
  balance drift = (y1 + y2 + 5*y3 + 5*y4 + 110*y5 + 110*y7) / 12126

Leftover errors (reading minus fit), in mg
      Comparison  Reading  Leftover  Exact
  y1  A vs R         +1.0    -0.204  -825/4042
  y2  R vs A         -1.0    -0.204  -825/4042
  y3  A vs R         +1.0    -1.021  -4125/4042
  y4  R vs A         -1.0    -1.021  -4125/4042
  y5  B vs R        +50.0    +0.048  195/4042
  y6  C vs R         +0.2     0.000  0
  y7  R vs B         -5.0    +0.048  195/4042
  One reading's standard deviation is 0.851 (3 degrees of freedom).

Certificate, in mg
  Weight  Nominal  Correction  Uncertainty  Tolerance  Verdict
  R            1g       0.000        0.100       none  reference
  A            1g      +1.204        0.857          3  recheck
  B            1g     +48.319        1.643          3  recheck
  C            1g      -1.841        1.708          3  recheck
  The readings disagree more than this balance should. Check y5 and y7.
  No other reading checks y6.
  The other readings barely check y5.

Next comparison
  B vs C
  It would cut the corrections' total variance from 2.1832 to 1.4874 times one reading's.
