Corrections, in mg
  Weight          Nominal  Correction  Std. error  Exact
  R                    1g     +0.0100   certified  1/100
  A                    1g     +0.0300      0.0000  3/100
  B                    1g     +0.5300      0.0000  53/100
  C                    1g     +0.5400      0.0000  27/50
  balance drift  per step      0.0000      0.0000  0

Formulas (y1, y2, ... are the readings, and ref is the certified correction)
  R = ref
  A = (91*y1 - 93*y2 + 87*y3 - 9*y5 - 9*y6 + 271*ref) / 271
  B = (97*y1 - 117*y2 + 57*y3 + 271*y4 - 90*y5 - 90*y6 + 271*ref) / 271
  C = (96*y1 - 113*y2 + 62*y3 + 271*y4 + 59*y5 - 212*y6 + 271*ref) / 271
  balance drift = (-2*y1 + 8*y2 + 10*y3 + 27*y5 + 27*y6) / 271

Leftover errors (reading minus fit), in mg
      Comparison  Reading  Leftover  Exact
  y1  A vs R        +0.02    0.0000  0
  y2  R vs A        -0.02    0.0000  0
  y3  A vs R        +0.02    0.0000  0
  y4  B vs A        +0.50    0.0000  0
  y5  C vs B        +0.01    0.0000  0
  y6  B vs C        -0.01    0.0000  0
  One reading's standard deviation is 0.0000 (2 degrees of freedom).

Certificate, in mg
  Weight  Nominal  Correction  Uncertainty  Tolerance  Verdict
  R            1g     +0.0100       0.0100       none  reference
  A            1g     +0.0300      unknown        0.1  too uncertain
  B            1g     +0.5300      unknown        0.1  unchecked
  C            1g     +0.5400      unknown        0.1  unchecked
  No other reading checks y4.

Next comparison
  R + A vs B + C
  It would cut the corrections' total variance from 3.9262 to 1.3242 times one reading's.
