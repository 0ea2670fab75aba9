Corrections, in mg
  Weight          Nominal  Correction  Std. error  Exact
  R                    1g       0.000   certified  0
  A                    1g      +1.025       0.025  10332862/10080335
  balance drift  per step       0.000       0.000  9533/20160670

Formulas (y1, y2, ... are the readings, and ref is the certified correction)
  R = ref
  A = (504015*y1 - 504517*y2 - 505019*y3 + 502509*y4 + 7*y5 + 2016067*ref) / 2016067
  balance drift = (-1004*y1 + 1009*y2 + 1014*y3 - 989*y4 + 4016*y5) / 4032134

Leftover errors (reading minus fit), in mg
      Comparison  Reading  Leftover  Exact
  y1  A vs R         +1.0    -0.025  -252527/10080335
  y2  R vs A         -1.0    +0.025  495521/20160670
  y3  R vs A         -1.1    -0.076  -1530079/20160670
  y4  A vs R         +1.0    -0.026  -533653/20160670
  y5  A vs R         +1.5     0.000  4149/20160670
  One reading's standard deviation is 0.051 (3 degrees of freedom).

Certificate, in mg
  Weight  Nominal  Correction  Uncertainty  Tolerance  Verdict
  R            1g       0.000        0.100       none  reference
  A            1g      +1.025        0.113          3  pass

Next comparison
  R vs A
  It would cut the corrections' total variance from 0.2500 to 0.1667 times one reading's.
