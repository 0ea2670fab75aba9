# Notes

## Open questions about the spec
- **Where does drift start?** The spec asks for one drift term and gives only the order of the
  comparisons. So they count as evenly spaced, and the balance as reading true at the first:
  comparison number i carries (i - 1) steps of drift. A balance that was already off zero at the
  first comparison would need a second term, and isn't corrected for. It can go unseen: if A equals
  the reference and the balance is 0.010 off zero, `A vs R` three times gives A = +0.010 with a
  standard error of 0. With a second term, A would be undetermined until the sides were swapped.
- **How should a spoiled reading be left out?** Removing its line moves every later comparison one
  step earlier, so drift gets into the corrections. A line such as `skip` could keep its place.
- **What does "most improve precision" measure?** Here it's the sum of the variances of the
  corrections, with every reading equally noisy. Determining a weight comes before that.
  The balance's capacity and range aren't known, so a suggestion may mix 200 g with 1 mg, and
  readings from a coarse balance count as much as those from a fine one.
- **Is a good suggestion enough for a large box?** The search stops early for twenty equal weights,
  or a 5-2-2-1 box of 27 or more. It says so, but a better comparison may exist, and trying them all
  can take many minutes.

## Rules that must always hold
1. The reference keeps exactly its certified value.
2. The corrections are the exact least-squares answer: no other values fit the readings better.
3. Steady drift never gets into a correction.
4. A weight is reported as undetermined exactly when the comparisons can't separate it from other
   weights or from drift. It's never given a number.
5. Each printed formula, applied to the readings, gives the printed correction.
6. A suggested comparison has equal nominal totals, and never puts one weight on both sides.
7. No other comparison would improve precision more than the suggested one, unless the report says
   which ones it didn't try.
8. A comparison in the input is refused unless it has equal nominal totals and no weight twice.
9. A standard error is that of its formula, with one reading's scatter taken from the leftover
   errors.
10. Each reason for "undetermined" names one whole group that can't be separated, and no more.
11. If any comparison would measure something new, the suggested one does, so following the advice
    determines all that can be determined. Only `--max-weights`, or a box with many unrelated
    nominal masses, can prevent that, and the report then says that it didn't try everything.

## Other rules
- There's exactly one reference. Declarations may stand anywhere among the comparisons.
- A line, and any comment on it, ends at LF, CR LF, CR or any other Unicode line break.
- Names are case-sensitive. A weight may appear only once in a comparison.
- A nominal mass is a whole number of micrograms below 2^63, written with its unit and no space.
  `µg` is read as `ug`. Readings are plain decimals of any length, with no exponent or unit.
- The first mistake that's found stops the run. Declarations are read before comparisons.
- Weights are listed heaviest first, and equal ones in the order they were declared.
- Results have two more decimal places than the finest reading or certified value. Ties round to
  even, or up for a square root. Only the printing rounds.
- A standard error is `unknown` until there are more comparisons than the solution needs.
- Drift's own variance isn't part of the total that a suggestion reduces.
- Among equally good suggestions of one size, the first that's found wins. The search takes weights
  in their listed order, and tries the left side first.
- The search stops by counted work and not by time, so the same input gives the same report. It
  always tries every pair.
