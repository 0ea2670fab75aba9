# Notes

## Open questions about the spec
None.

## Rules that must always hold
1. The reference keeps exactly its certified value.
2. The corrections are the exact least-squares answer: no other values fit the readings better.
3. Steady drift never gets into a correction, wherever readings were skipped.
4. A weight is reported as undetermined exactly when the comparisons can't separate it from other
   weights, from drift or from an unknown balance zero. It's never given a number.
5. Each printed formula, applied to the readings, gives the printed correction.
6. A suggested comparison has equal nominal totals, and never puts one weight on both sides.
7. No other comparison would improve precision more than the suggested one, unless the report says
   which ones it didn't try.
8. A comparison in the input is refused unless it has equal nominal totals and no weight twice.
9. A standard error is that of its formula, with one reading's scatter taken from the leftover
   errors.
10. Each reason for "undetermined" names one whole group that can't be separated, and no more.
11. If any comparison would measure something new, the suggested one does, so following the advice
    determines all that can be determined. Only `--max-weights`, or a box with many unrelated
    nominal masses, can prevent that, and the report then says that it didn't try everything.
12. With `zero unknown`, adding the same amount to every reading changes no weight's correction or
    standard error, no leftover error and no suggestion, apart from the decimal places shown.
13. A weight passes only if its correction, give or take its whole uncertainty, is within tolerance,
    no reading that it rests on is suspect or unchecked, and it leans on no one reading.
14. An uncertainty is never printed smaller than it is, or than the weight's share of the
    reference's. No solved weight's known uncertainty is below half the readings' last place.
15. `uncertainty`, `deviation` and `tolerance` change nothing in the report but its certificate.
16. With `--round`, every known uncertainty on the certificate has exactly two significant digits.
17. `--round` changes no verdict, and nothing outside the certificate's table.
18. The report never says that no comparison can determine a weight when further ones could.

## Other rules
- There's exactly one reference. Declarations may stand anywhere among the comparisons.
- A line, and any comment on it, ends at LF, CR LF, CR or any other Unicode line break.
- Names are case-sensitive. A weight may appear only once in a comparison.
- A nominal mass is a whole number of micrograms below 2^63, written with its unit and no space.
  `µg` is read as `ug`. Readings are plain decimals of any length, with no exponent or unit.
- A line with `=` is a comparison, so a weight may be named `skip`, `zero`, `uncertainty`,
  `deviation` or `tolerance`.
- The N of `skip N` is in digits alone, and may have leading zeros. Anything else after `skip` is a
  mistake. So is a second `zero unknown`, or anything else after `zero`.
- A comparison carries as many steps of drift as all the comparisons and skips above it take up. The
  suggestion is for the step after everything in the file.
- A skip adds no line to the report and no degree of freedom, and leaves no gap in y1, y2, ...
- An unknown zero is what the empty balance would read at step 0, even if that step was skipped. It
  counts in the degrees of freedom as a weight does.
- The balance zero's row and formula follow the drift's, and a reason names it last in its group.
  With no comparisons, its own reason comes last.
- The amounts of `uncertainty`, `deviation` and `tolerance` are written like readings, and are above
  zero. Any other form is a mistake, and so is a repeat, even with the same amount. A tolerance's
  nominal mass is written like a weight's, and `1g` repeats `1000mg`.
- In a file with no `uncertainty`, the first `deviation` or `tolerance` is a mistake. That's found
  once all the declarations are read, and before a missing reference.
- The first mistake that's found stops the run. Declarations and skips are checked before
  comparisons.
- Weights are listed heaviest first, and equal ones in the order they were declared.
- Results have two more decimal places than the finest reading or certified value. Ties round to
  even, or up for a square root. An uncertainty has those places too, even the reference's, and
  always rounds up. A tolerance keeps its written places, and has no sign. Only the printing rounds.
- With `--round`, a known uncertainty on the certificate is instead the least number of two
  significant digits that isn't below it. The correction beside it is rounded once, from its exact
  value, to the place of that number's second digit, which for 100 is the tens. Ties round to even,
  and a zero has no sign. A row whose uncertainty is `unknown` keeps its places.
- If that would change the reference's correction, it gets just as many more places as it needs to be
  exact. Its uncertainty still has two digits.
- A standard error is `unknown` until there are more comparisons than the solution needs.
- The certificate comes just before the next comparison. An undetermined weight's row ends at
  `undetermined`, and the reference's has tolerance `none` and verdict `reference`, whatever else
  the file says.
- With `deviation` and no comparison to spare, the readings' scatter is taken from S alone.
  Without `deviation`, an uncertainty is then `unknown`.
- Suspect readings are named first, then unchecked ones, then barely checked ones, each in the order
  taken. Unchecked ones are named even if no weight's formula uses them. Barely checked ones are
  named whatever the verdicts are, but not if only the drift or the zero leans on them. No verdict
  changes the exit code.
- All readings count equally, in the fit and in a suggestion, even suspect ones.
- A suggestion counts neither the drift nor the balance zero among the weights that it determines,
  or in the total variance.
- The line that says a set needs another weight names its weights in their listed order, and never
  the drift or the zero. A box that allows no comparison at all gets it too.
- Among equally good suggestions of one size, the first that's found wins. The search takes weights
  in their listed order, and tries the left side first.
- The search stops by counted work and not by time, so the same input gives the same report. It
  always tries every pair.
- A box of up to 26 weights gets the full search in any session, if it allows at most 500,000
  comparisons, and finding them takes at most 20 million steps.
