#!/bin/sh
# Runs the built program on a whole box, on a box with too many comparisons to try, and on a long
# series of readings.
set -e

# A 1 kg reference, 5, 2, 2 and 1 in each decade down to 1 mg, and a second 1 mg weight. Each
# comparison is made both ways round. Every weight is nominal, and the balance gains 0.003 a step.
awk 'function compare(a, b) {
       printf "%s vs %s = %.3f\n", a, b, 0.003 * step++
       printf "%s vs %s = %.3f\n", b, a, 0.003 * step++
     }
     function decade(d) { return d < 0 ? "extra" : "a" d " + b" d " + c" d " + d" d }
     BEGIN {
       print "reference d6 1kg 0"
       print "weight extra 1mg"
       for (d = 5; d >= 0; d--) {
         printf "weight a%d %dmg\nweight b%d %dmg\n", d, 5 * 10 ^ d, d, 2 * 10 ^ d
         printf "weight c%d %dmg\nweight d%d %dmg\n", d, 2 * 10 ^ d, d, 10 ^ d
         compare("d" (d + 1), decade(d))
         compare("a" d, "b" d " + c" d " + d" d)
         compare("b" d, "c" d)
         compare("b" d, "d" d " + " decade(d - 1))
         compare("d" d, decade(d - 1))
       }
     }' > box
"$PROGRAM" box > report
[ "$(grep -c 'g  *0\.00000  *0\.00000  0$' report)" = 25 ]
grep -q 'balance drift .* 3/1000$' report
tail -n 1 report | grep -q 'It would cut'

# Ten rounds of that make the fit's numbers long, and the box still gets the full search.
{
  grep -v ' vs ' box
  echo 'zero unknown'
  for round in 1 2 3 4 5 6 7 8 9 10; do
    grep ' vs ' box
    echo 'skip 1000'
  done
} | "$PROGRAM" > report
tail -n 1 report | grep -q 'It would cut'

awk 'BEGIN {
       print "reference W0 1g 0"
       for (n = 1; n < 60; n++) print "weight W" n " 1g"
       for (n = 0; n < 180; n++) print "W" n % 60 " vs W" (n + 1 + int(n / 60)) % 60 " = " n % 7
     }' > alike
"$PROGRAM" alike > report
grep -q 'were tried, but not all larger ones' report

awk 'BEGIN {
       print "reference R 1g 0"
       print "weight A 1g"
       for (n = 0; n < 100000; n++) print (n % 2 ? "A vs R = " n + 5 : "R vs A = " n - 5)
     }' > long
"$PROGRAM" long > report
grep -q '^  A .* +5\.00 ' report
