Corrections, in mg
  Weight          Nominal  Correction  Std. error  Exact
  R                  100g    +0.02000   certified  1/50
  A                   50g    +0.05700     0.00120  57/1000
  B                   20g    +0.06521     0.00108  4891/75000
  C                   20g    -0.09731     0.00113  -485351/4987500
  D                   10g    -0.01362     0.00106  -33959/2493750
  E                   10g    +0.00398     0.00105  1656/415625
  balance drift  per step    +0.00083     0.00019  1663/1995000

Formulas (y1, y2, ... are the readings, and ref is the certified correction)
  R = ref
  A = (-y1 + y2 + y3 - y4 + 2*ref) / 4
  B = (-11*y1 + 4*y2 - 9*y3 + 6*y4 + 26*y5 - 13*y6 + 2*y7 - y8 - 6*y9 + 15*ref) / 75
  C = (-508*y1 + 1487*y2 - 852*y3 + 1143*y4 - 3797*y5 - 389*y6 + 1606*y7 - 53*y8 + 582*y9 + 1995*ref) / 9975
  D = (-3013*y1 - 1018*y2 - 2697*y3 - 702*y4 + 2908*y5 + 3721*y6 - 4259*y7 - 3083*y8 + 3177*y9 + 1995*ref) / 19950
  E = (334*y1 + 999*y2 + 246*y3 + 911*y4 - 894*y5 + 1447*y6 - 1213*y7 + 1069*y8 - 1011*y9 + 665*ref) / 6650
  balance drift = (-8*y1 - 8*y2 + 18*y3 + 18*y4 + 113*y5 + 41*y6 + 41*y7 + 62*y8 + 72*y9) / 1995

Leftover errors (reading minus fit), in mg
      Comparison          Reading  Leftover  Exact
  y1  R vs A + B + C + D   +0.007  -0.00172  -3427/1995000
  y2  A + B + C + E vs R   +0.008  -0.00172  -3427/1995000
  y3  A vs B + C + D       +0.104  -0.00038  -32/83125
  y4  B + C + E vs A       -0.083  -0.00038  -32/83125
  y5  B vs C               +0.165  -0.00086  -859/997500
  y6  D + E vs B           -0.072  -0.00132  -659/498750
  y7  C vs D + E           -0.084  -0.00132  -659/498750
  y8  E vs D               +0.026  +0.00256  5113/1995000
  y9  C + D vs B + E       -0.173  +0.00046  153/332500
  One reading's standard deviation is 0.00240 (3 degrees of freedom).

Certificate, in mg
  Weight  Nominal  Correction  Uncertainty  Tolerance  Verdict
  R          100g      +0.020        0.043       none  reference
  A           50g      +0.057        0.022       0.10  pass
  B           20g     +0.0652       0.0089       0.08  unchecked
  C           20g     -0.0973       0.0089       0.08  unchecked
  D           10g     -0.0136       0.0048       0.06  pass
  E           10g     +0.0040       0.0048       0.06  pass
  The other readings barely check y5.

Next comparison
  B + D vs C + E
  It would cut the corrections' total variance from 1.0623 to 0.8243 times one reading's.
