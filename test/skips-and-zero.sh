#!/bin/sh
# Runs the built program on a long series with the longest skips, from a balance that's off zero.
set -e

# A is 5 above the reference. The balance starts 7 high, and gains 1 a step.
awk 'BEGIN {
       print "reference R 1g 0\nweight A 1g\nzero unknown"
       for (n = 0; n < 100000; n++) {
         print "skip 1000000"
         step += 1000000
         printf "%s = %.0f\n", n % 2 ? "A vs R" : "R vs A", (n % 2 ? 5 : -5) + 7 + step++
       }
     }' > long
"$PROGRAM" long > report
grep -q '^  A .* +5\.00  *0\.00  5$' report
grep -q '^  balance drift .* +1\.00  *0\.00  1$' report
grep -q '^  balance zero .* +7\.00  *0\.00  7$' report
grep -qF '(99,997 degrees of freedom)' report
