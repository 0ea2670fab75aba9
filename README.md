# Calibrate a weight set

Solves a box of laboratory weights from balance comparisons against one reference. It uses exact
least squares, with the reference held fixed and a term for steady drift. It prints each weight's
correction, its formula in the readings, the leftover errors and the best comparison to make next.
Given the reference's uncertainty, it also says whether each weight is within tolerance.

    stet build -o tmp/calibrate
    tmp/calibrate examples/100g-set.txt
    tmp/calibrate --max-weights 3 < examples/100g-set.txt
    tmp/calibrate --round my-set.txt

It exits with 0 after a report, even if some weights are undetermined or fail, with 1 for a mistake
in the input, 2 for a wrong option or a file it can't read, and 3 if the report couldn't be written.

## The input

    unit mg                  # of readings and corrections: kg, g, mg (the default) or ug
    reference R 1g +0.5      # name, nominal mass, certified correction
    weight A 1g              # name, nominal mass
    A vs R = 2.0             # left minus right, in the order taken
    R vs A = -1.8
    A vs R = 2.3

A side can be a group, as in `R vs A + B = 0.03`, and the two sides' nominal totals must be equal.
A correction is true mass minus nominal mass. A name is any word without `+`, `=` or `#`, other than
`vs`.

**Zero the balance at the start, don't zero it again, and keep an even pace.** The first reading is
taken to hold no drift, the second one step of it, the third two steps, and so on.

**If you spoil a reading or take a break, write `skip`.** Don't just delete a bad reading or comment
it out, since the later ones would be given too little drift, and the corrections would be wrong.

    skip # A vs R = 9.9      # in place of a spoiled reading: one step, with no reading
    skip 5                   # a pause as long as 5 readings, from 1 to 1000000

A skip before the first comparison counts too, for time that passed after you zeroed the balance. One
at the end counts for the suggestion.

**If the balance may not have read zero at the start, write `zero unknown`,** once, anywhere.

    zero unknown             # every reading also holds one unknown constant

Without it, a balance that reads 0.010 high can put 0.010 into a correction, and the report looks
fine. With it, the constant is solved for, and shown as `balance zero`. That takes one more
comparison, and it helps to swap the sides: `A vs R` alone, however often, leaves A undetermined.
It doesn't allow for zeroing the balance again partway through.

## The report

    Corrections, in mg
      Weight          Nominal  Correction  Std. error  Exact
      R                    1g      +0.500   certified  1/2
      A                    1g      +2.479       0.016  347/140
      balance drift  per step      +0.164       0.012  23/140

    Formulas (y1, y2, ... are the readings, and ref is the certified correction)
      R = ref
      A = (5*y1 - 6*y2 + 3*y3 + 14*ref) / 14
      balance drift = (-y1 + 4*y2 + 5*y3) / 14

    Leftover errors (reading minus fit), in mg
          Comparison  Reading  Leftover  Exact
      y1  A vs R         +2.0    +0.021  3/140
      y2  R vs A         -1.8    +0.014  1/70
      y3  A vs R         +2.3    -0.007  -1/140
      One reading's standard deviation is 0.027 (1 degree of freedom).

    Next comparison
      R vs A
      It would cut the corrections' total variance from 0.3571 to 0.2692 times one reading's.

A weight that can't be separated from others, from drift or from an unknown zero is shown as
`undetermined`, with the reason. The standard errors come from the scatter of the readings alone, and
leave out the uncertainty of the reference, which only the certificate includes. Air buoyancy isn't
corrected for.

The next comparison is the one that determines the most weights. After that it prefers one that
measures something new, then the smallest total variance of the corrections, then the fewest
weights. Sides matter, because of drift. Take the reading, add the line with `= READING` at the end,
and run it again. You can start with no comparisons at all.

Some sets can't be solved. With a 100 g reference and 50, 20, 20 and 10 g, nothing separates the
last three. Once every comparison was tried and none measures anything new, the report ends by
naming the weights that are still undetermined. The suggestion stays, since it may still help the
others.

    No comparison can determine B, C and D. The set needs another weight.

**A search that stops early doesn't say whether a set can be solved.** Nor does the report say so
while there's still something new to measure.

For a 5-2-2-1 box from 1 mg to 1 kg, of up to 26 weights with the reference, every possible
comparison is tried, however long the session. That takes about 6 seconds, and 15 after 60,000
readings. The reference may have any of the box's nominal masses. For a box with too many
comparisons, it stops after some seconds, at a smaller size if the session is long, and says up to
how many weights it tried them all. If none of those measures anything new, it also looks for a
larger one that does, such as the reference against twenty equal weights.

The best comparison may put most of the box on the balance, so `--max-weights N` asks for the best
with at most N weights, and tries all of those however long it takes. A report that didn't try
everything hints at a larger N, unless its suggestion has more weights than the number up to which
all were tried. Then an N below the suggestion's size could give worse advice.

## The certificate

Add `uncertainty` to get one. These lines may stand anywhere, and change nothing else in the report.
Their amounts are in the file's unit, and above zero.

    uncertainty 0.1          # once: the reference's expanded uncertainty (k = 2)
    deviation 0.05           # once, if you know it: one reading's standard deviation
    tolerance 1g 3.0         # once per nominal mass: the largest correction allowed, either way

Take `deviation` from the balance's history. Without it, no reading is ever found suspect. You can
paste in the tolerances of a whole class, even for masses that you don't have. With these lines, the
report above gains this, just before the next comparison:

    Certificate, in mg
      Weight  Nominal  Correction  Uncertainty  Tolerance  Verdict
      R            1g      +0.500        0.100       none  reference
      A            1g      +2.479        0.117        3.0  pass

A weight's uncertainty is the square root of a² + b², rounded up. **It still leaves out air
buoyancy,** as the corrections do, so allow for that yourself.
- a is its share of the reference's: `uncertainty` times its nominal mass over the reference's.
- With `deviation`, b is twice its standard error, worked out from the deviation, or from the
  leftovers' standard deviation if that's larger.
- Without, b is its standard error times a factor for the degrees of freedom: 13.97 for 1, 4.53 for
  2, 3.31 for 3, 2.87 for 4, 2.65 from 5, 2.28 from 10, and 2.13 from 20. If every leftover is zero,
  the uncertainty is `unknown`.
- Either way, b is never less than half a unit in the last written place of the finest reading,
  since repeats don't average away the balance's rounding. With whole milligrams, that's 0.5 mg. The
  certified value's places don't count, and the reference's uncertainty stays as given.

**Write each reading with every digit that the balance shows, and no more.** If it shows 3.00, then
writing 3 throughout makes the uncertainties too large. One reading padded to 3.0000 can make them
too small.

Doubtful readings are named under the table. They stay in the fit.

    The readings disagree more than this balance should. Check y2 and y3.
    No other reading checks y5.
    The other readings barely check y7.

A reading is *suspect* if its leftover is more than 4 of that leftover's own standard deviations
from zero, going by `deviation`. One bad reading spreads into the other leftovers, so only the worst
is named, with any that tie. A reading is *unchecked* if its leftover would be zero whatever was
read, so that nothing would show a mistake in it.

A determined weight *leans on* a reading if `skip` in that reading's place would leave its variance,
as a multiple of one reading's, more than 10 times as large, or would leave it undetermined. Exactly
10 doesn't count. A weight often leans when it's read just twice, with a long pause between. A
reading that some weight leans on is *barely checked*, unless it's unchecked. It may be suspect too.

The verdict is the first of these that applies. It's judged on exact values, and not the printed
ones. Size means the correction without its sign.

| Verdict | When | What to do |
|-|-|-|
| `recheck` | Any reading is suspect. | Look for a slipped sign or digit in the named readings, and mend it. If there's none, put `skip` in their place and weigh them again. |
| `unchecked` | The weight leans on a reading, as it does on any unchecked one in its formula. | Repeat the named comparisons, best with the sides swapped. |
| `no tolerance` | None was given for its mass. | Add a `tolerance` line. |
| `fail` | Size minus a known uncertainty exceeds the tolerance. | Adjust or replace the weight, or put it in a looser class. |
| `too uncertain` | The uncertainty is unknown, or exceeds a third of the tolerance. | Give `deviation`, or take more comparisons. If a alone is too large, you need a better reference. |
| `pass` | Size plus uncertainty is at most the tolerance. | Put it on the certificate. |
| `borderline` | Otherwise: it could be on either side of the limit. | Don't pass it. More comparisons or a better reference may settle it, or else adjust the weight. |

The reference's verdict is just `reference`. An undetermined weight has none, so take the suggested
comparisons until it's determined, or the report says that none can determine it.

### Rounding it to send out

`--round` shows each uncertainty in the certificate's table with two significant digits, and the
correction beside it down to the same place. The one above becomes:

    Certificate, in mg
      Weight  Nominal  Correction  Uncertainty  Tolerance  Verdict
      R            1g       +0.50         0.10       none  reference
      A            1g       +2.48         0.12        3.0  pass

- **An uncertainty always rounds up,** so 0.0211 becomes 0.022, 0.0997 becomes 0.10, and 127 becomes
  130.
- A correction goes to the nearest, from its exact value, with a tie to the even digit. Beside 130,
  +1234 becomes +1230, and +1225 becomes +1220.
- **The reference keeps exactly its certified value,** even if that takes more places. Beside 0.10,
  its +0.012 stays +0.012.
- A row that's `unknown` or `undetermined` stays as it is.

Nothing else changes, so with no `uncertainty` line the option does nothing. The verdicts still go by
exact values, so a weight near a limit may pass though its rounded figures add up to more than its
tolerance.

## How far to trust it

The proofs start once the input has been read, and stop before the report is printed. So they're about
exact values, and reading and printing are only tested. They cover the runs that finish, and take the
big-number library's arithmetic as right. They also take the balance to be as described above: it
drifts steadily, and starts at zero unless you write `zero unknown`.

**Proved, for every session:**
- Every comparison that's accepted has weights on both sides, equal nominal totals, and no weight
  twice. So does every suggestion.
- The reference keeps exactly its certified correction.
- A comparison takes up one step of drift. A skip takes up its steps, and adds no reading.
- What's solved is your comparisons, each with the drift of all the steps before it. With
  `zero unknown`, they all hold the same unknown constant too.
- Among the sizes that it says it tried, the search misses no comparison, and suggests one if there
  is any. None of them has a better forecast than the suggested one. A forecast is what a comparison
  would determine and the variance it would leave, and working that out is only tested.
- The search gives up on a weight only if no comparison of any size is forecast to measure anything
  new.
- Every pair of equal weights is tried. With `--max-weights N`, so is every comparison of up to N
  weights, and nothing larger is suggested. If N takes in the whole box, the search is complete.
- Rounding an uncertainty never makes it smaller, with or without `--round`.
- The rounding for `--round` gives an uncertainty two significant digits, and goes up no further than
  it has to. It takes a correction to the nearest, with a tie to the even digit. That the correction
  is rounded to the same place as its uncertainty is only tested.

**Checked on every run,** in exact arithmetic. The solver isn't proved, so the program checks its
answer, and stops with no report if that fails. It's proved that when the check succeeds:
- A weight is undetermined exactly when it could be changed, along with other weights, the drift or
  an unknown zero, without any reading showing it. The same goes for the drift and the zero.
- The corrections, the drift, the zero and the leftover errors are those of a best fit. No other
  values, with the reference at its certified value, leave a smaller sum of squared errors.
- Each formula, applied to the readings, gives its value. If the reference's certified value is
  right, that value is off only by the errors in the readings. No other weight gets into a
  correction. Nor does an unknown zero, or steady drift, wherever readings were skipped.
- Each variance is that of its formula, for readings whose noise is equal and independent. So are
  the covariances that the forecasts start from.
- The degrees of freedom are counted right, even when some weights are undetermined. One reading's
  variance is the sum of the squared leftover errors, over the degrees of freedom.

It's also proved that the certificate then has these properties:
- A reading is named as unchecked exactly when no mistake in it, however large, would show in the
  leftovers.
- A reading is named as barely checked exactly when a weight leans on it and it isn't unchecked. The
  proofs take what a skip would do to a variance from a formula, and that formula is only tested.
- If any reading is suspect, at least one is named, and each one that's named is suspect. Each
  leftover is judged by its own standard deviation.
- Each determined weight has its correction from the fit, the tolerance for its nominal mass, and the
  uncertainty and verdict that the rules above give. No known uncertainty is less than the weight's
  share of the reference's. No solved weight's is less than half a unit in the last place of the
  finest reading.
- If a weight passes, every value within its uncertainty of its correction is within tolerance, no
  reading in its formula is suspect or unchecked, and it leans on no reading. The rounded figures may
  still add up to more than the tolerance.

**A pass doesn't prove that the readings are free of mistakes.** Smaller slips can still pass. Even
where no weight leans on a reading, part of a mistake in it goes into the corrections and the drift,
and what's left may be too small to be suspect.

**Only tested:**
- That the text is read as the right weights, numbers, skips, `zero unknown`, uncertainty, deviation
  and tolerances, with each skip in its place among the comparisons, and that valid input is
  accepted.
- That `uncertainty`, `deviation` and `tolerance` change nothing in the report's other sections.
- That the formula for leaning agrees with solving again with `skip` in the reading's place.
- That the suspect readings that are named are the worst and all its ties, and that without
  `--round` an uncertainty is rounded up no further than it has to be.
- That `--round` shows each row's own figures, with the correction to the uncertainty's place, that it
  keeps the reference's certified value, and that it changes no verdict and nothing outside the table.
- That with `zero unknown`, adding the same amount to every reading changes no weight's correction or
  standard error, no leftover error and no suggestion.
- That the solver's answer always passes its check.
- Each forecast of what a comparison would determine and the variance it would leave, at the step
  after the last comparison or skip, and that a tie goes to the fewest weights.
- How far past pairs the search gets without `--max-weights`, including that a 5-2-2-1 box gets all of
  it, and that one that stops early still suggests something new to measure, if there is anything.
- That following the hint to use a larger `--max-weights` never gives a worse suggestion.
- That it does say when a set can't be solved, that it names the right weights, and that comparisons
  at later steps couldn't determine them either.
- Sorting the undetermined weights into the groups that the reasons name.
- The command's options and exit codes, and all the printing: rounding, formulas, leftover errors,
  the certificate, the suggestion, and the square roots that give the standard errors.

The tests use examples, and compare the printed report with an independent slow model on generated
sessions. Those have up to five weights of any mix of 1, 2 and 3, or eight across two decades, with
every unit and a mix of 0 to 20 decimal places, with and without skips and `zero unknown`. The
certificate is also compared on 200 sessions with small readings, which between them get every
verdict, with and without `--round`, and its verdicts and doubts on 400 short ones with pauses.
Larger boxes are only run as a few fixed examples.

`stet prove --list-claims` prints the claims. src/balance.stet defines the terms that they use for
readings, drift and the zero, so it's the place to check that they mean what you do.
src/certificate_terms.stet does the same for the verdicts.
