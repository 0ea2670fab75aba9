# A 50, 20, 20, 10 gram set and a second 10 gram weight, against a 100 gram reference.
unit mg                  # of the readings, the corrections and the amounts below
reference R 100g +0.012  # name, nominal mass, certified correction
weight 50 50g            # name, nominal mass
weight 20 20g
weight 20* 20g
weight 10 10g
weight 10* 10g

uncertainty 0.030        # the reference's expanded uncertainty (k = 2)
deviation 0.003          # one reading's standard deviation, from the balance's history
tolerance 50g 0.10       # the largest correction allowed, either way
tolerance 20g 0.08
tolerance 10g 0.06

# Each reading is the left side minus the right side, in the order taken.
R vs 50 + 20 + 20* + 10 = 0.012
50 + 20 + 20* + 10* vs R = 0.091
50 vs 20 + 20* + 10 = 0.067
20 vs 20* = 0.108
10 + 10* vs 20 = -0.138
10 vs 10* = -0.089
20* vs 10 + 10* = 0.056
20 + 20* + 10* vs 50 = 0.051
20* + 10 vs 20 + 10* = -0.185
20 + 10 vs 20* + 10* = 0.018
