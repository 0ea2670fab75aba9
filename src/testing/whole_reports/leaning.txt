Corrections, in mg
  Weight          Nominal  Correction  Std. error  Exact
  R                    1g       0.000   certified  0
  A                    1g      +0.979       0.043  5183/5292
  B                    1g      +0.670       0.083  886/1323
  balance drift  per step      -0.041       0.001  -109/2646

Formulas (y1, y2, ... are the readings, and ref is the certified correction)
  R = ref
  A = (11909*y1 - 11905*y2 + 11917*y3 - 11897*y4 + 218*y5 + 218*y6 + 47628*ref) / 47628
  B = (101*y1 + 101*y2 + 505*y3 + 505*y4 + 22916*y5 - 898*y6 + 23814*ref) / 23814
  balance drift = (y1 + y2 + 5*y3 + 5*y4 + 109*y5 + 109*y6) / 11907

Leftover errors (reading minus fit), in mg
      Comparison  Reading  Leftover  Exact
  y1  A vs R         +1.0    +0.021  109/5292
  y2  R vs A         -1.0    +0.021  109/5292
  y3  A vs R         +1.0    +0.103  545/5292
  y4  R vs A         -1.0    +0.103  545/5292
  y5  B vs R         +0.5    -0.005  -13/2646
  y6  R vs B         -5.0    -0.005  -13/2646
  One reading's standard deviation is 0.086 (3 degrees of freedom).

Certificate, in mg
  Weight  Nominal  Correction  Uncertainty  Tolerance  Verdict
  R            1g       0.000        0.100       none  reference
  A            1g      +0.979        0.132          3  pass
  B            1g      +0.670        0.194          3  unchecked
  The other readings barely check y5.

Next comparison
  B vs R
  It would cut the corrections' total variance from 1.1784 to 0.5835 times one reading's.
