# Calibrate a weight set

This command is for a shop that owns one trusted weight and needs values for a whole box. You
compare groups of weights on a balance, and type in the readings. It works out each weight's
*correction*, which is its true mass minus its nominal mass, by exact least squares that cancels
steady drift. It then says whether each weight is within tolerance, and which comparison to make
next.

## From readings to a certificate

The file examples/100g-set.txt holds a session:

    # A 50, 20, 20, 10 gram set and a second 10 gram weight, against a 100 gram reference.
    unit mg                  # of the readings, the corrections and the amounts below
    reference R 100g +0.012  # name, nominal mass, certified correction
    weight 50 50g            # name, nominal mass
    weight 20 20g
    weight 20* 20g
    weight 10 10g
    weight 10* 10g

    uncertainty 0.030        # the reference's expanded uncertainty (k = 2)
    deviation 0.003          # one reading's standard deviation, from the balance's history
    tolerance 50g 0.10       # the largest correction allowed, either way
    tolerance 20g 0.08
    tolerance 10g 0.06

    # Each reading is the left side minus the right side, in the order taken.
    R vs 50 + 20 + 20* + 10 = 0.012
    50 + 20 + 20* + 10* vs R = 0.091
    50 vs 20 + 20* + 10 = 0.067
    20 vs 20* = 0.108
    10 + 10* vs 20 = -0.138
    10 vs 10* = -0.089
    20* vs 10 + 10* = 0.056
    20 + 20* + 10* vs 50 = 0.051
    20* + 10 vs 20 + 10* = -0.185
    20 + 10 vs 20* + 10* = 0.018

Build the program and run it on that file:

    stet build -o tmp/calibrate
    tmp/calibrate --round examples/100g-set.txt

The report first gives each correction with its standard error, its formula in the readings, and the
leftover error of each reading. It ends like this:

    Certificate, in mg
      Weight  Nominal  Correction  Uncertainty  Tolerance  Verdict
      R          100g      +0.012        0.030       none  reference
      50          50g      +0.032        0.016       0.10  pass
      20          20g     +0.0771       0.0064       0.08  borderline
      20*         20g     -0.0241       0.0064       0.08  pass
      10          10g     -0.0843       0.0040       0.06  fail
      10*         10g     +0.0158       0.0040       0.06  pass

    Next comparison
      50 vs 20 + 20* + 10
      It would cut the corrections' total variance from 0.8754 to 0.7786 times one reading's.

Take that comparison, add it to the end of the file with `= READING`, and run the program again. You
can start with no comparisons at all. The two sides of a comparison must have equal nominal totals.
The `uncertainty` line is what adds the certificate, and `deviation` and `tolerance` are optional.

- `--round` rounds each uncertainty on the certificate up to two significant digits, and its
  correction to match. The reference still keeps exactly its certified value.
- `--max-weights N` suggests the best comparison of at most N weights, however long that takes to
  find. Without it, the suggestion may put most of the box on the balance.

With no file, the program reads standard input. It exits with 0 after a report, even if weights
fail, with 1 for a mistake in the input, with 2 for a wrong option or a file that it can't read, and
with 3 if the report couldn't be written. NOTES.md has the finer rules.

## What the verdicts mean

A weight's uncertainty combines its share of the reference's with the scatter of the weighing. Its
verdict is the first of these that applies, where *size* is the correction without its sign.

| Verdict | When | What to do |
|-|-|-|
| `recheck` | Some reading is suspect. | Mend a slipped sign or digit in the named readings. If there's none, put `skip` in their place and weigh again. |
| `unchecked` | The weight leans on one reading. | Repeat the named comparisons, best with the sides swapped. |
| `no tolerance` | None was given for its mass. | Add a `tolerance` line. |
| `fail` | Size minus a known uncertainty exceeds the tolerance. | Adjust or replace the weight, or put it in a looser class. |
| `too uncertain` | The uncertainty is unknown, or exceeds a third of the tolerance. | Give `deviation`, take more comparisons, or use a better reference. |
| `pass` | Size plus uncertainty is at most the tolerance. | Put it on the certificate. |
| `borderline` | It could be on either side of the limit. | Don't pass it. Take more comparisons, use a better reference, or adjust the weight. |

A reading is *suspect* if its leftover error is too large for the `deviation` that you gave, so
without one, none ever is. It's *unchecked* if no other reading could show a mistake in it. A weight
*leans on* a reading if it would be undetermined or far less precise without it, and that reading is
then at best *barely checked*. The report names these readings under the table.

A weight that the comparisons can't separate from other weights, the drift or an unknown zero is
`undetermined`. It gets a reason, and no number or verdict. Take the suggested comparisons until
it's determined, or until the report says that the set needs another weight. That happens with a
100 g reference and only 50, 20, 20 and 10 g, since nothing separates the last three.

## Warnings

- **Zero the balance at the start, don't zero it again, and keep an even pace.** The first reading
  is taken to hold no drift, the second one step of it, and so on.
- **If you spoil a reading, write `skip` in its place.** If you delete it or comment it out, the
  later readings get too little drift, and the corrections are wrong. For a break as long as five
  readings, write `skip 5`.
- **If the balance may not have read zero at the start, write `zero unknown`.** Otherwise its offset
  can get into a correction, and the report looks fine. Solving for it takes one more comparison,
  and some with the sides swapped. It doesn't allow for zeroing the balance again.
- **Write each reading with every digit that the balance shows, and no more.** Writing 3 for 3.00
  throughout makes the uncertainties too large, and one reading padded to 3.0000 can make them too
  small.
- **Don't paste readings twice.** The copies seem to check each other and shrink the uncertainty, so
  an unchecked weight can pass.
- **Convert a table of tolerances to the file's unit before you paste it.** Milligrams in a `unit g`
  file are 1,000 times too loose.
- **A file that's cut short inside its last reading is accepted.** If `2.3` has become `2.`, it's
  read as 2, with no warning.
- **Air buoyancy is left out** of the corrections and the uncertainties, so allow for it yourself.
  The standard errors also leave out the reference's uncertainty, which only the certificate
  includes.
- **A pass doesn't prove that the readings are free of mistakes.** Part of a mistake goes into the
  corrections and the drift, and what's left may be too small to be suspect.
- **Verdicts go by exact values,** so a weight may pass though its rounded figures add up to more
  than its tolerance.
- **A search that stops early doesn't say whether a set can be solved.** Every comparison is tried
  for a 5-2-2-1 box from 1 mg to 1 kg, of up to 26 weights, which takes some seconds. For a box with
  too many comparisons, the report says how far it got.

## What is proved, and what is only tested

The proofs are about exact values, from when the input has been read until the report is printed.
They cover the runs that finish, and take the big-number library's arithmetic as right. They assume
that the balance drifts steadily, and starts at zero unless you write `zero unknown`.

**The fit is checked on every run.** The solver isn't proved, so the program checks its answer, and
stops with no report if that fails. It's proved that an answer which passes is a best fit to your
comparisons, each with the drift of all the steps before it, and that the reference keeps exactly
its certified value. A weight, the drift or the zero is undetermined exactly when the comparisons
can't separate it. Each formula gives its value, and no other weight, steady drift or unknown zero
gets into a correction. The variances and the degrees of freedom are right, for readings whose noise
is equal and independent. That the solver always passes its check is only tested, and so is the
grouping of undetermined weights in the reasons.

**The certificate is proved from that fit.** Each weight has the uncertainty and the verdict that
the rules give. If it passes, every value within its uncertainty is within tolerance, no reading in
its formula is suspect or unchecked, and it leans on no reading. No known uncertainty is below the
weight's share of the reference's, and no solved weight's is below half of the readings' last digit.
Exactly the readings that are unchecked or barely checked are named as such. If any are suspect,
some of those are named, and no others. It's only tested that those are the worst ones, and that the
formula for leaning agrees with solving again without the reading.

**The search is proved, and its forecasts are only tested.** Every comparison that's accepted or
suggested has equal nominal totals and no weight twice. The search tries every pair, and all that
`--max-weights` allows, and suggests nothing larger than that option allows. Among the sizes that it
says it tried, no comparison has a better forecast than the suggested one. It gives up on a weight
only if no comparison is forecast to measure anything new. The forecasts of what a comparison would
determine, and of the variance it would leave, are only tested. So are the choice in a tie, how far
the search gets by itself, its hint to try more, and that a set which it gives up on stays
unsolvable later.

**Rounding is partly proved.** Rounding never makes an uncertainty smaller, and the rounding for
`--round` gives the least two significant digits that will do. A correction goes to the nearest,
with a tie to the even digit. Which place each figure is rounded to is only tested, and so is the
rest of the rounding of square roots.

**Reading the input and printing the report are only tested,** along with the options and exit
codes. So is the promise that the certificate's lines, `--round` and an offset under `zero unknown`
change nothing that they shouldn't. The tests compare the printed report with an independent slow
model, on generated sessions of up to eight weights. Larger boxes are only run as a few fixed
examples.

## Finding your way in the code

src/main.stet calls the steps in order: `parse`, `calibrate`, `certify`, `advise` and `report`.
Tests are in the .tests file that's named for their subject, and src/testing has their generators,
slow models and saved reports. Proofs are in the files that end in `_proofs`. The words that the
claims use are defined in src/balance.stet and the files that end in `_terms`, so read those to
check that they mean what you do.

    stet test --scripts
    stet prove --list-claims
