#!/bin/sh
# Runs the built program, $PROGRAM, on real files and pipes.
set -e

cat > pair <<'END'
reference R 1g +0.5
weight A 1g
A vs R = 2.0
R vs A = -1.8
A vs R = 2.3
END

"$PROGRAM" pair > from-file
grep -qF 'A = (5*y1 - 6*y2 + 3*y3 + 14*ref) / 14' from-file
cat pair | "$PROGRAM" | diff from-file -

# A report that can't be written is an error.
if [ -c /dev/full ]; then
  code=0
  "$PROGRAM" pair > /dev/full 2> errors || code=$?
  [ "$code" = 3 ]
fi
