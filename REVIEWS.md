# Reviews

## 2027-01-09, at 7e718ce

I found no wrong correction, formula, uncertainty or verdict, and no panic. There's one small bug,
and some gaps for the owner to decide.

### What I tried
- 5,000 random sessions against a model of my own in exact fractions, written from README.md and
  NOTES.md. They had up to six weights, odd names, three kinds of line ending, skips of up to a
  million, `zero unknown` and gross errors, with and without `--round`, and got every verdict. The
  corrections, standard errors, formulas, leftovers, undetermined groups and certificates all
  matched, and each suggestion was a best one.
- About 50 odd numbers and declarations, wrong options, a link, a pipe, a folder, a full disk, the
  same file twice, a file cut short, and the report fed back in.
- 26-weight boxes with up to 2,000 readings, and up to 250 equal weights, including ones that only a
  comparison of the whole box can tie to the reference. None took over about 20 seconds, with
  several running at once.

### Bug (small): a long session on a 26-weight box doesn't get the full search
- **Input:** the file `box` that test/size.sh writes, made into 600 readings:

      (grep -v ' vs ' box; echo 'zero unknown'
       for i in $(seq 10); do grep ' vs ' box; echo 'skip 1000'; done) | tmp/main

  It also happens with 20 rounds, `zero unknown` and no skips, or with 100 rounds and neither.
- **Right answer:** a suggestion with no caveat. README.md says that for a 5-2-2-1 box of up to 26
  weights "every possible comparison is tried", and sets no limit on the readings.
- **What it did:** it ended with "All comparisons of up to 22 weights were tried, but not all larger
  ones." So the user is told. In the four cases that I compared, `--max-weights 26` suggested the same.

### For the owner to decide
The program does what README.md says in each of these, but a user could be hurt. Worst first.

1. **After a long pause, a slipped digit can pass a bad weight with no warning.** B is really +5.0,
   and y5 was typed as 0.5:

       reference R 1g 0
       weight A 1g
       weight B 1g
       uncertainty 0.1
       deviation 0.05
       tolerance 1g 3
       A vs R = 1.0
       R vs A = -1.0
       A vs R = 1.0
       R vs A = -1.0
       B vs R = 0.5
       skip 100
       R vs B = -5.0

   B gets `+0.670  0.194  3  pass`, and no reading is named. With 5.0 it gets `+5.000` and `fail`. The
   slip is taken for drift, so y5 isn't suspect, and it's checked very slightly, so it isn't
   unchecked. Without the last two lines B is `unchecked`, and README.md's advice for that, to repeat
   it with the sides swapped, leads here if the technician first takes a break. Should a reading
   that's barely checked count as unchecked?
2. **An off-zero balance can pass a bad weight.** Take the declarations above, without B, and
   `A vs R = 2.5` three times. A gets `+2.500  0.136  3  pass`, though it's really +3.5 if the balance
   reads 1.0 low. With `zero unknown` it's undetermined. Should the certificate say when it takes the
   zero on trust?
3. **A rounded row can seem to contradict its verdict.** With `reference R 1g +0.012`,
   `uncertainty 0.1`, `deviation 0.06`, `tolerance 1g 1`, and A read as 0.864 above R three times with
   the sides swapped in turn, `--round` prints `+0.88  0.13  1  pass`. A customer who adds those gets
   1.01. The same run gives the reference as `+0.012  0.10`, which is NOTES.md's first open question.
4. **A file that's cut short inside its last reading is accepted.** With a certified correction of 0,
   README.md's first example gives A as +1.979, and +1.914 if it ends at `A vs R = 2.`. Should a last
   line with no line break get a warning?
5. **Commenting out a spoiled reading changes the corrections with no warning.** With a `skip` after
   that example's first reading, A is +2.000, and with a comment in its place, +1.979. README.md warns
   of this. Should the report, when a comment looks like a comparison and has no `skip`?
6. **A `pass` leaves out air buoyancy.** README.md says so, but the certificate that's sent out
   doesn't. Should it?
