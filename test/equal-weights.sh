#!/bin/sh
# Runs the built program on a box where the comparison that's needed is beyond the full search.
set -e

# Ten 100 g and ten 10 g weights, each compared with its equals. Only a comparison of 11 weights or
# more can tie them to the reference, and there are too many smaller ones to try.
awk 'BEGIN {
       print "reference R 1kg 0"
       for (n = 0; n < 10; n++) print "weight H" n " 100g\nweight T" n " 10g"
       for (n = 1; n < 10; n++) print "H0 vs H" n " = 0\nH" n " vs H0 = 0\nT0 vs T" n " = 0"
     }' > tens
"$PROGRAM" tens > report
grep -qx '  It would determine H0, H1, H2, H3, H4, H5, H6, H7, H8 and H9\.' report

# --max-weights 8 would suggest a pair that determines nothing, so the report doesn't hint at it.
[ "$(tail -n 1 report)" = '  All comparisons of up to 7 weights were tried, but not all larger ones.' ]
