# Notes

## Open questions about the spec
- **Where does drift start?** The spec asks for one drift term and gives only the order of the
  comparisons. So they count as evenly spaced, and the balance as reading true at the first:
  comparison number i carries (i - 1) steps of drift. A balance that was already off zero at the
  first comparison would need a second term, and isn't corrected for.
- **What does "most improve precision" measure?** Here it's the sum of the variances of the
  corrections, with every reading equally noisy. Determining a weight comes before that.

## Rules that must always hold
1. The reference keeps exactly its certified value.
2. The corrections are the exact least-squares answer: no other values fit the readings better.
3. Steady drift never gets into a correction.
4. A weight is reported as undetermined exactly when the comparisons can't separate it from other
   weights or from drift. It's never given a number.
5. Each printed formula, applied to the readings, gives the printed correction.
6. A suggested comparison has equal nominal totals, and never puts one weight on both sides.
7. No other comparison would improve precision more than the suggested one, unless the report says
   which ones it didn't try.
