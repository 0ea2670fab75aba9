Corrections, in ug
  Weight          Nominal  Correction  Std. error  Exact
  R                   1kg     +500.00   certified  500
  A                   1kg    +1225.00        0.00  1225
  B                   1kg    -1235.00        0.00  -1235
  C                   1kg       -4.00        0.00  -4
  balance drift  per step        0.00        0.00  0

Formulas (y1, y2, ... are the readings, and ref is the certified correction)
  R = ref
  A = (4*y1 + y2 + y3 + y4 + y5 - 2*y6 + 6*ref) / 6
  B = (y1 + 6*y2 + y3 + y4 - 4*y5 + y6 + 10*ref) / 10
  C = (y1 + y2 + 16*y3 - 14*y4 + y5 + y6 + 30*ref) / 30
  balance drift = (y1 + y2 + y3 + y4 + y5 + y6) / 15

Leftover errors (reading minus fit), in ug
      Comparison  Reading  Leftover  Exact
  y1  A vs R         +725      0.00  0
  y2  B vs R        -1735      0.00  0
  y3  C vs R         -504      0.00  0
  y4  R vs C         +504      0.00  0
  y5  R vs B        +1735      0.00  0
  y6  R vs A         -725      0.00  0
  One reading's standard deviation is 0.00 (2 degrees of freedom).

Certificate, in ug
  Weight  Nominal  Correction  Uncertainty  Tolerance  Verdict
  R           1kg        +500          130       none  reference
  A           1kg       +1220          130       1600  pass
  B           1kg       -1240          130       1600  pass
  C           1kg           0          130       1600  pass

Next comparison
  A vs R
  It would cut the corrections' total variance from 1.7333 to 1.3638 times one reading's.
  All comparisons of up to 2 weights were tried, but not all larger ones.
  To try more, use --max-weights with a larger number.
