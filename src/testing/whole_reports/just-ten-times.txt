Corrections, in mg
  Weight          Nominal  Correction  Std. error  Exact
  R                    1g      0.0000   certified  0
  A                    1g     +1.0175      0.0208  407/400
  B                    1g     +0.5050      0.0150  101/200
  balance drift  per step     +0.0025      0.0056  1/400

Formulas (y1, y2, ... are the readings, and ref is the certified correction)
  R = ref
  A = (-11*y1 - 12*y2 + 19*y3 - 8*y4 + 20*ref) / 20
  B = (9*y1 - 2*y2 - y3 + 2*y4 + 10*ref) / 10
  balance drift = (-y1 + y3) / 4

Leftover errors (reading minus fit), in mg
      Comparison  Reading  Leftover  Exact
  y1  B vs R        +0.50   -0.0050  -1/200
  y2  R vs A        -1.02   -0.0100  -1/100
  y3  B vs R        +0.51   -0.0050  -1/200
  y4  B vs A        -0.49   +0.0100  1/100
  One reading's standard deviation is 0.0158 (1 degree of freedom).

Certificate, in mg
  Weight  Nominal  Correction  Uncertainty  Tolerance  Verdict
  R            1g      0.0000       0.1000       none  reference
  A            1g     +1.0175       0.1651          3  pass
  B            1g     +0.5050       0.1379          3  pass

Next comparison
  A vs B
  It would cut the corrections' total variance from 2.6250 to 0.8804 times one reading's.
