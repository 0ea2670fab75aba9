#!/bin/sh
# Runs the built program for a certificate on a long series, on many weights, and on long amounts.
set -e

# A is 5 above the reference, with the longest skips, from a balance that starts 7 high and gains 1
# a step. B is weighed once. Reading number $1 has its sign slipped.
series() {
  awk -v slip="$1" 'BEGIN {
       print "reference R 1g 0\nweight A 1g\nweight B 1g\nzero unknown"
       print "uncertainty 1\ndeviation 0.5\ntolerance 1g 7"
       for (n = 1; n <= 100000; n++) {
         print "skip 1000000"
         step += 1000000
         difference = (n % 2 ? 5 : -5) * (n == slip ? -1 : 1)
         printf "%s = %.0f\n", n % 2 ? "A vs R" : "R vs A", difference + 7 + step++
       }
       printf "B vs R = %.0f\n", 7 + step
     }'
}

series 0 | "$PROGRAM" > report
grep -q '^  A  *1g  *+5\.00  *1\.12  *7  pass$' report
grep -q '^  B  *1g  *0\.00  *1\.42  *7  unchecked$' report
grep -qx '  No other reading checks y100001\.' report

series 77777 | "$PROGRAM" > report
[ "$(grep -c '  recheck$' report)" = 2 ]
grep -qx '  The readings disagree more than this balance should\. Check y77777\.' report

# Sixty nominal weights of the largest mass, among 10,000 tolerances. The uncertainty is a hair over
# 1, which only its 10,000th place shows.
awk 'BEGIN {
       most = "9223372036854775807ug"
       print "reference W0 " most " 0\ndeviation 0.001\ntolerance " most " 4"
       printf "uncertainty 1.%s1\n", zeros(9999)
       for (n = 1; n <= 10000; n++) print "tolerance " n "mg 1"
       for (n = 1; n < 60; n++) print "weight W" n " " most
       for (n = 0; n < 180; n++) print "W" n % 60 " vs W" (n + 1 + int(n / 60)) % 60 " = 0"
     }
     function zeros(count,  text) { while (count--) text = text "0"; return text }' > alike
"$PROGRAM" --max-weights 2 alike > report
grep -q '^  W0 .* 1\.01  *none  reference$' report
[ "$(grep -c ' 1\.12  *4  pass$' report)" = 59 ]
