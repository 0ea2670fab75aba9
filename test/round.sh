#!/bin/sh
# Runs the built program with --round on amounts of 100,000 digits, and on many weights.
set -e

zeros=$(awk 'BEGIN { while (n++ < 100000) printf "0" }')

# A is 5 above a reference whose correction is $1. The uncertainty is $2, and the deviation is $3.
# The first reading has enough places that its last digit sets no uncertainty.
twins() {
  printf 'reference R 1g %s\nweight A 1g\nuncertainty %s\ndeviation %s\n' "$1" "$2" "$3"
  printf 'A vs R = 5.%s000\nR vs A = -5\nA vs R = 5\n' "$zeros"
}

# Prints each weight's name, correction and uncertainty.
figures() {
  "$PROGRAM" --round --max-weights 2 > report
  awk '/^Certificate/ { getline; while (getline && NF) print $1, $3, $4 }' report
}

twins 0.5 "0.${zeros}12" "0.${zeros}001" | figures > found
printf 'R +0.5%s0 0.%s12\nA +5.5%s0 0.%s13\n' "$zeros" "$zeros" "$zeros" "$zeros" | cmp - found

twins 0.5 "99$zeros" 1 | figures > found
printf 'R +0.5 99%s\nA 0 100%s\n' "$zeros" "$zeros" | cmp - found

twins "0.${zeros}1" 0.12 0.001 | figures > found
printf 'R +0.%s1 0.12\nA +5.00 0.13\n' "$zeros" | cmp - found

# Sixty weights, whose uncertainty is a hair over 9.9, which only its 10,000th place shows.
awk 'BEGIN {
       printf "reference W0 1g 0\ndeviation 0.001\nuncertainty 9.9"
       for (n = 2; n < 10000; n++) printf "0"
       print "1"
       for (n = 1; n < 60; n++) print "weight W" n " 1g"
       for (n = 0; n < 180; n++) print "W" n % 60 " vs W" (n + 1 + int(n / 60)) % 60 " = 0"
     }' | figures > found
[ "$(grep -c '^W[0-9]* 0 10$' found)" = 60 ]
