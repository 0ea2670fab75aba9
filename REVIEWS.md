# Reviews

## 2027-01-09, at 7e718ce

I found no wrong correction, formula, uncertainty or verdict, and no panic. There's one small bug,
and some gaps for the owner to decide.

### What I tried
- 5,000 random sessions against a model of my own in exact fractions, written from README.md and
  NOTES.md. They had up to six weights, odd names, three kinds of line ending, skips of up to a
  million, `zero unknown` and gross errors, with and without `--round`, and got every verdict. The
  corrections, standard errors, formulas, leftovers, undetermined groups and certificates all
  matched, and each suggestion was a best one.
- About 50 odd numbers and declarations, wrong options, a link, a pipe, a folder, a full disk, the
  same file twice, a file cut short, and the report fed back in.
- 26-weight boxes with up to 2,000 readings, and up to 250 equal weights, including ones that only a
  comparison of the whole box can tie to the reference. None took over about 20 seconds, with
  several running at once.

### Bug (small): a long session on a 26-weight box doesn't get the full search
- **Input:** the file `box` that test/size.sh writes, made into 600 readings:

      (grep -v ' vs ' box; echo 'zero unknown'
       for i in $(seq 10); do grep ' vs ' box; echo 'skip 1000'; done) | tmp/main

  It also happens with 20 rounds, `zero unknown` and no skips, or with 100 rounds and neither.
- **Right answer:** a suggestion with no caveat. README.md says that for a 5-2-2-1 box of up to 26
  weights "every possible comparison is tried", and sets no limit on the readings.
- **What it did:** it ended with "All comparisons of up to 22 weights were tried, but not all larger
  ones." So the user is told. In the four cases that I compared, `--max-weights 26` suggested the same.

### For the owner to decide
The program does what README.md says in each of these, but a user could be hurt. Worst first.

1. **After a long pause, a slipped digit can pass a bad weight with no warning.** B is really +5.0,
   and y5 was typed as 0.5:

       reference R 1g 0
       weight A 1g
       weight B 1g
       uncertainty 0.1
       deviation 0.05
       tolerance 1g 3
       A vs R = 1.0
       R vs A = -1.0
       A vs R = 1.0
       R vs A = -1.0
       B vs R = 0.5
       skip 100
       R vs B = -5.0

   B gets `+0.670  0.194  3  pass`, and no reading is named. With 5.0 it gets `+5.000` and `fail`. The
   slip is taken for drift, so y5 isn't suspect, and it's checked very slightly, so it isn't
   unchecked. Without the last two lines B is `unchecked`, and README.md's advice for that, to repeat
   it with the sides swapped, leads here if the technician first takes a break. Should a reading
   that's barely checked count as unchecked?
2. **An off-zero balance can pass a bad weight.** Take the declarations above, without B, and
   `A vs R = 2.5` three times. A gets `+2.500  0.136  3  pass`, though it's really +3.5 if the balance
   reads 1.0 low. With `zero unknown` it's undetermined. Should the certificate say when it takes the
   zero on trust?
3. **A rounded row can seem to contradict its verdict.** With `reference R 1g +0.012`,
   `uncertainty 0.1`, `deviation 0.06`, `tolerance 1g 1`, and A read as 0.864 above R three times with
   the sides swapped in turn, `--round` prints `+0.88  0.13  1  pass`. A customer who adds those gets
   1.01. The same run gives the reference as `+0.012  0.10`, which is NOTES.md's first open question.
4. **A file that's cut short inside its last reading is accepted.** With a certified correction of 0,
   README.md's first example gives A as +1.979, and +1.914 if it ends at `A vs R = 2.`. Should a last
   line with no line break get a warning?
5. **Commenting out a spoiled reading changes the corrections with no warning.** With a `skip` after
   that example's first reading, A is +2.000, and with a comment in its place, +1.979. README.md warns
   of this. Should the report, when a comment looks like a comparison and has no `skip`?
6. **A `pass` leaves out air buoyancy.** README.md says so, but the certificate that's sent out
   doesn't. Should it?

## 2027-01-09, second review, at 0f43002

I looked where the review above didn't, and found no new bug. There are six more gaps for the owner
to decide. The bug and the gaps above are still open.

### What I tried
- Following the advice from no comparisons, on a simulated drifting balance, for 253 steps in eight
  sessions of 13 to 32 weights. They had 5-2-2-1, 5-3-2-1 and 5-2-1-1-1 boxes, a set of pounds, and
  25 weights of 20 kg against 500 kg, most with `zero unknown`. Every suggestion was balanced, every
  correction was exactly the true one, and all that could be determined was.
- The 26-weight box with 16 sizes of reference, which all got the full search. Metric boxes with
  pound weights added, which the advice tied together, and up to 60 unrelated masses.
- The big-number arithmetic, which the proofs take as right: 1,200 sessions with numbers of up to
  7,700 digits, many at the edge of a 64-bit word. The correction, standard error and uncertainty
  matched Python's exact fractions.
- Input and output that stall for 400 seconds, a terminal, non-blocking pipes, closed streams,
  interrupts, UTF-16 and Latin-1 files, repeated options, and a report appended to its own input.
- 60 weights with 10,000 readings took 6 seconds, and 400 weights with 800 readings took 45.

### For the owner to decide
None of these breaks a rule, but a user could be hurt. The first is the likeliest to be met. Items 2
and 3 start with these lines:

    reference R 1g 0
    weight A 1g
    weight B 1g
    uncertainty 0.1
    deviation 0.05
    tolerance 1g 3

1. **The advice never says that a box can't be solved.** Take `reference R 100g 0` and an ordinary set
   of 50, 20, 20 and 10 g. No balanced comparison can ever separate the last three, without a second
   10 g weight or the like. README.md says to "take the suggested comparisons until it's determined".
   After 40 of them, those three were still undetermined. From the fifth on, the report offers to cut
   the total variance, which is just the 50 g weight's. The smallest three weights of larger 5-2-2-1
   and 5-3-2-1 boxes go the same way. Should the report say when no comparison can determine any
   more, and that another weight is needed?
2. **Zeroing the balance again can pass a bad weight, with every leftover zero.** B is really +3.2,
   the drift is 0.1 a step, and the balance was zeroed again before B's readings:

       A vs R = 1.0
       R vs A = -0.9
       A vs R = 1.2
       R vs A = -0.7
       A vs R = 1.4
       R vs A = -0.5
       B vs R = 3.2
       B vs R = 3.3

   B gets `+2.600  0.152  3  pass`, and it passes with `zero unknown` too. If the last reading is
   taken with the sides swapped, as `R vs B = -3.1`, it gets `recheck`. README.md says not to zero
   again, but a file has no way to say that it happened. Should it have one, or should a weight have
   to be read on both sides to pass?
3. **Readings that are pasted twice check themselves.** With `A vs R = 1.0`, `R vs A = -1.0` and
   `B vs R = 0.5`, both weights are `unchecked`. With those three lines twice, both pass, and B's
   uncertainty falls from 0.317 to 0.139. Should a run of lines that repeats exactly get a warning?
4. **An uncertainty can be far smaller than the balance's last digit.** A is really +3.45, and a
   steady balance shows whole milligrams. With `reference R 1g 0`, `uncertainty 0.1` and
   `tolerance 1g 3.3`, take `A vs R = 3` and `R vs A = -3` nine times, then `A vs R = 4` and
   `R vs A = -3`. A gets `+3.05  0.15  3.3  pass`. Repeats don't average that rounding away, and
   README.md doesn't mention it. Should the uncertainty include it?
5. **Tolerances that are pasted in mg into a `unit g` file are 1,000 times too loose.** README.md
   invites pasting a whole class, whose tables are usually in mg, and `0.5mg` isn't a valid amount.
   With `tolerance 100g 0.5`, a 100 g weight that's 20 mg heavy passes. README.md does say that
   amounts are in the file's unit. Should a tolerance be able to carry its own?
6. **"To try more, use --max-weights with a larger number" can lead to worse advice.** For the file
   `tens` that test/equal-weights.sh writes, the report suggests 11 weights that would determine ten,
   says that it tried all of up to 7, and gives that hint. With `--max-weights` 8, 9 or 10, it
   suggests `H0 vs H1`, which "would only check the others", and 10 took 74 seconds. Should the hint
   be left out when the suggestion is already larger than the sizes that were all tried?

## 2027-01-09, since those reviews

The owner's ticket settled the first review's bug and its gap 1, and the second review's gaps 1, 4
and 6. README.md has the rules. The other gaps are still open. The owner also decided that `--round`
keeps every digit of the reference's correction, and rounds uncertainties up.
