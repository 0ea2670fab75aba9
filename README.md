# Calibrate a weight set

Solves a box of laboratory weights from balance comparisons against one reference. It uses exact
least squares, with the reference held fixed and a term for steady drift. It prints each weight's
correction, its formula in the readings, the leftover errors and the best comparison to make next.

    stet build -o tmp/calibrate
    tmp/calibrate examples/100g-set.txt
    tmp/calibrate --max-weights 3 < examples/100g-set.txt

It exits with 0 after a report, even if some weights are undetermined, with 1 for a mistake in the
input, 2 for a wrong option or a file it can't read, and 3 if the report couldn't be written.

## The input

    unit mg                  # of readings and corrections: kg, g, mg (the default) or ug
    reference R 1g +0.5      # name, nominal mass, certified correction
    weight A 1g              # name, nominal mass
    A vs R = 2.0             # left minus right, in the order taken
    R vs A = -1.8
    A vs R = 2.3

A side can be a group, as in `R vs A + B = 0.03`, and the two sides' nominal totals must be equal.
A correction is true mass minus nominal mass. A name is any word without `+`, `=` or `#`, other than
`vs`.

**Zero the balance for the first comparison, don't zero it again, and keep an even pace.** The second
reading is taken to hold one step of drift, the third two steps, and so on.

## The report

    Corrections, in mg
      Weight          Nominal  Correction  Std. error  Exact
      R                    1g      +0.500   certified  1/2
      A                    1g      +2.479       0.016  347/140
      balance drift  per step      +0.164       0.012  23/140

    Formulas (y1, y2, ... are the readings, and ref is the certified correction)
      R = ref
      A = (5*y1 - 6*y2 + 3*y3 + 14*ref) / 14
      balance drift = (-y1 + 4*y2 + 5*y3) / 14

    Leftover errors (reading minus fit), in mg
          Comparison  Reading  Leftover  Exact
      y1  A vs R         +2.0    +0.021  3/140
      y2  R vs A         -1.8    +0.014  1/70
      y3  A vs R         +2.3    -0.007  -1/140
      One reading's standard deviation is 0.027 (1 degree of freedom).

    Next comparison
      R vs A
      It would cut the corrections' total variance from 0.3571 to 0.2692 times one reading's.

A weight that can't be separated from others or from drift is shown as `undetermined`, with the
reason. The standard errors come from the scatter of the readings alone, and leave out the
uncertainty of the reference. Air buoyancy isn't corrected for.

The next comparison is the one that determines the most weights. After that it prefers one that
measures something new, then the smallest total variance of the corrections, then the fewest
weights. Sides matter, because of drift. Take the reading, add the line with `= READING`, and run it
again. You can start with no comparisons at all.

For a 5-2-2-1 box from 1 mg to 1 kg, every possible comparison is tried, in about 4 seconds. Where
there are too many, it stops after some seconds and says up to how many weights it tried them all.
The best one may put most of the box on the balance, so `--max-weights N` asks for the best with at
most N weights, and tries all of those however long it takes.

## How far to trust it

**Proved, for every session:**
- The calibration gives the reference exactly its certified correction.
- A suggested comparison has weights on both sides, equal nominal totals, and no weight twice.

**Checked on every run,** in exact arithmetic. The program stops with no report if the solver's
answer fails the check. It's proved that an answer that passes has these properties, for the
equations that the solver was given:
- No other values leave a smaller sum of squared errors.
- Each formula gives its unknown's value, and neither drift nor another unknown gets into it.
- An unknown is undetermined exactly when it could be changed without any equation noticing.

**Only tested,** by examples and against an independent slow model on generated boxes of up to five
weights:
- Reading the input, and turning comparisons, drift and the reference into those equations.
- Turning the answer into the report: its numbers, formulas, standard errors and rounding.
- That a suggestion is found when there is one, and that none is better.
