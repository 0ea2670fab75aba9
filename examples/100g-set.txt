# A 50, 20, 20, 10 gram set and a second 10 gram weight, against a 100 gram reference.
unit mg
reference R 100g +0.012
weight 50 50g
weight 20 20g
weight 20* 20g
weight 10 10g
weight 10* 10g

R vs 50 + 20 + 20* + 10 = -0.018
50 + 20 + 20* + 10* vs R = 0.051
50 vs 20 + 20* + 10 = 0.056
20 vs 20* = 0.038
10 + 10* vs 20 = 0.008
10 vs 10* = -0.021
20* vs 10 + 10* = -0.020
20 + 20* + 10* vs 50 = -0.005
