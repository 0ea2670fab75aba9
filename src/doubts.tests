import ./calibration { calibrate }
import ./parse { parse }

fn doubts_in(lines: Str) -> Doubts {
  session = parse("reference R 1g 0\nweight A 1g\nweight B 1g\nuncertainty 1\n" + lines)
  find_doubts(session, calibrate(session), session.criteria?.deviation)
}

const no_doubts = Doubts { suspect: [], unchecked: [], barely_checked: [], leaning: Set() }

test "a leftover of just four standard deviations isn't suspect" {
  // The leftovers are 8, -16 and 8, and their variances are 1/6, 4/6 and 1/6 of one reading's. So
  // each is 4 standard deviations if S is the root of 24, which is 4.89897...
  line = "A vs R = 48\nA vs R = 0\nA vs R = 0\n"
  expect doubts_in(line + "deviation 4.8989") == Doubts { ..no_doubts, suspect: [0, 1, 2] }
  expect doubts_in(line + "deviation 4.8990") == no_doubts

  // Here the leftovers are all 4 in size, and their variances are all 1/4.
  square = "zero unknown\nA vs R = 4\nR vs A = -4\nA vs R = -4\nR vs A = 4\n"
  expect doubts_in(square + "deviation 2").suspect.is_empty()
  expect doubts_in(square + "deviation 1.99999999999999999999").suspect == [0, 1, 2, 3]
}

test "nothing is suspect without a deviation" {
  expect doubts_in("A vs R = 1000\nA vs R = 0\nA vs R = 0").suspect.is_empty()
}

test "with no comparison to spare, every reading is unchecked and none is suspect" {
  expect doubts_in("deviation 0.001\nA vs R = 9\nR vs A = 9\nB vs R = 9")
    == Doubts { ..no_doubts, unchecked: [0, 1, 2], leaning: Set.of([1, 2]) }
  expect doubts_in("deviation 0.001") == no_doubts
}

test "a leftover that only happens to be zero is checked" {
  expect doubts_in("A vs R = 1\nR vs A = -1\nA vs R = 1").unchecked.is_empty()
}

test "skips and an unknown zero change which readings are checked" {
  expect doubts_in("A vs R = 1\nA vs R = 1\nR vs A = 1").unchecked.is_empty()
  expect doubts_in("zero unknown\nA vs R = 1\nA vs R = 1\nA vs R = 1\nR vs A = 1").unchecked == [3]

  // Steps 1 and 2 add up to step 3, so these three check each other, but can't show the drift.
  (start, loop_of_three) = ("A vs R = 1\n", "A vs R = 1\nB vs A = 1\nB vs R = 1\n")
  expect doubts_in(start + loop_of_three).unchecked == [0]
  expect doubts_in(start + "skip\n" + loop_of_three).unchecked.is_empty()
}

test "a reading that only the drift leans on isn't barely checked" {
  expect doubts_in("A vs R = 1\nR vs A = 1\nR vs A = 1\nA vs R = 1\nskip 1000\nA vs R = 1")
    == no_doubts
}
