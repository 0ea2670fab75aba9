# Notes

## Open questions about the spec
None.

## Rules that must always hold
1. The reference keeps exactly its certified value.
2. The corrections are the exact least-squares answer: no other values fit the readings better.
3. Steady drift never gets into a correction, wherever readings were skipped. With `zero unknown`,
   adding the same amount to every reading changes no weight's correction or standard error, no
   leftover error and no suggestion, apart from the decimal places shown.
4. A weight is reported as undetermined exactly when the comparisons can't separate it from other
   weights, from drift or from an unknown zero. It's never given a number. Each reason names one
   whole group that can't be separated, and no more.
5. Each printed formula, applied to the readings, gives the printed correction. A standard error is
   that of its formula, with one reading's scatter taken from the leftover errors.
6. Every comparison that's accepted or suggested has equal nominal totals, and no weight twice.
7. No other comparison would improve precision more than the suggested one, unless the report says
   which ones it didn't try. If any would measure something new, the suggested one does, so
   following the advice determines all that can be determined. Only `--max-weights`, or a box with
   many unrelated nominal masses, can prevent that, and the report then says that it didn't try
   everything.
8. The report never says that no comparison can determine a weight when further ones could.
9. A weight passes only if its correction, give or take its whole uncertainty, is within tolerance,
   no reading that it rests on is suspect or unchecked, and it leans on no one reading.
10. An uncertainty is never printed smaller than it is, or than the weight's share of the
    reference's. No solved weight's known uncertainty is below half the readings' last place.
11. `uncertainty`, `deviation` and `tolerance` change nothing in the report but its certificate.
12. `--round` gives every known uncertainty exactly two significant digits. It changes no verdict,
    and nothing outside the certificate's table.

## Other rules

### The input
- There's exactly one reference. Declarations may stand anywhere among the comparisons. The unit is
  kg, g, mg or ug, and is mg unless it's given. `µg` is read as `ug`.
- A line, and any comment on it, ends at LF, CR LF, CR or any other Unicode line break. A file may
  begin with a byte-order mark.
- A name is any printable word without `+`, `=` or `#`, other than `vs`, and is case-sensitive. A
  line with `=` is a comparison, so a weight may be named like a declaration, as in `skip` or
  `tolerance`.
- A nominal mass is a whole number of micrograms below 2^63, written with its unit and no space.
  Readings and amounts are plain decimals of any length, with no exponent or unit.
- The N of `skip N` is from 1 to 1000000, in digits alone, and may have leading zeros. Anything else
  after `skip` is a mistake, and so is anything but `unknown` after `zero`.
- The amounts of `uncertainty`, `deviation` and `tolerance` are above zero. The last two need an
  `uncertainty`, and without one, the first of them is a mistake. A tolerance may be for a mass that
  no weight has.
- A repeated declaration is a mistake, even with the same amount. A tolerance for `1g` repeats one
  for `1000mg`.
- The first mistake that's found stops the run. Declarations and skips are checked first, then a
  missing `uncertainty`, then a missing reference, and then the comparisons.

### The fit
- A comparison carries as many steps of drift as all the comparisons and skips above it take up,
  even skips before the first. The suggestion is for the step after everything in the file. A skip
  adds no line to the report and no degree of freedom, and leaves no gap in y1, y2, ...
- An unknown zero is what the empty balance would read at step 0, even if that step was skipped. It
  counts in the degrees of freedom as a weight does.
- All readings count equally, in the fit and in a suggestion, even suspect ones.
- A standard error is `unknown` until there are more comparisons than the solution needs.
- Weights are listed heaviest first, and equal ones in the order they were declared. Then come the
  drift and the zero, in the tables, the formulas and each reason for `undetermined`. The reasons
  are in the order of their earliest members, with the drift counted at the reference's place.

### The certificate
- A weight's uncertainty is the square root of a² + b², and the reference's is just as given.
  - a is `uncertainty`, times the weight's nominal mass over the reference's.
  - With `deviation`, b is twice the standard error, worked out from the deviation, or from the
    leftovers' standard deviation if there is one and it's larger.
  - Without, b is the standard error times a factor for the degrees of freedom: 13.97 for 1, 4.53
    for 2, 3.31 for 3, 2.87 for 4, 2.65 from 5, 2.28 from 10, and 2.13 from 20. If every leftover is
    zero, as it is with no comparison to spare, the uncertainty is `unknown`.
  - Either way, b is at least half a unit in the last written place of the finest reading. The
    certified value's places don't count.
- A reading is *suspect* if its leftover is more than 4 of that leftover's own standard deviations
  from zero, going by `deviation`. Only the worst is named, with any that tie.
- A reading is *unchecked* if its leftover would be zero whatever was read. It's named even if no
  weight's formula uses it.
- A determined weight *leans on* a reading if `skip` in that reading's place would leave it
  undetermined, or leave its variance, as a multiple of one reading's, more than 10 times as large.
  Unless it's unchecked, the reading is then *barely checked*, and is named whatever the verdicts
  are, even if it's suspect too. One that only the drift or the zero leans on isn't named.
- Suspect readings are named first, then unchecked ones, then barely checked ones, each in the order
  taken.
- An undetermined weight's row ends at `undetermined`. The reference's has tolerance `none` and
  verdict `reference`, whatever else the file says.

### Rounding
- Only the printing rounds, and each figure is rounded once, from its exact value. Results have two
  more decimal places than the finest reading or certified value. An uncertainty always rounds up.
  Other ties round to even, or up for a square root. A zero has no sign. A tolerance keeps its
  written places, and has no sign.
- With `--round`, a known uncertainty is instead the least number of two significant digits that
  isn't below it, so 0.0997 becomes 0.10, and 127 becomes 130. The correction beside it ends at the
  place of that second digit, which for 130 is the tens. The reference's gets just as many more
  places as it needs to be exact. A row whose uncertainty is `unknown` keeps its places.

### The suggestion
- The best comparison is the one that determines the most weights. After that comes one that
  measures something new, then the smallest total variance of the corrections, and then the fewest
  weights. The drift and the zero count neither as weights nor in that variance. In a tie, the first
  that's found wins, taking the weights in their listed order and the left side first.
- Without `--max-weights`, a box of up to 26 weights gets the full search in any session, if it
  allows at most 500,000 comparisons, and finding them takes at most 20 million steps. Any other
  search stops by counted work and not by time, so the same input gives the same report, and a long
  session stops at a smaller size. It always tries every pair. If nothing that it tried measures
  anything new, it also looks for a larger comparison that does.
- A search that stops early hints at a larger `--max-weights`, unless its suggestion has more
  weights than the size up to which all were tried.
- The report says that the set needs another weight once every comparison was tried and none
  measures anything new, even if the box allows no comparison at all. It names the undetermined
  weights in their listed order, and never the drift or the zero. Any suggestion stays.
