import ./testing/samples { Sample }

const box = "reference R 1g +0.010\nweight A 500mg\nweight B 0.5g\n"

fn complaint(text: Str) -> Text {
  _ = parse(text) catch mistake { return mistake.message() }
  "accepted"
}

test "reads weights heaviest first, and comparisons in their order" {
  read = parse(
    "weight 5* 500mg\nunit ug\nR vs 5*+5 = -3 # first\n\nreference R 1g 2.5\nweight 5 .5g\n5 vs 5*=+1.0"
  )
  expect read.unit == :ug
  expect read.weights.map(weight => (weight.name[..], weight.nominal))
    == [("R", 1_000_000), ("5*", 500_000), ("5", 500_000)]
  expect read.reference == 0 and read.certified == Written.parse("2.5")
  expect read.weighings.map(weighing => weighing.comparison.text(read.weights))
    == ["R vs 5* + 5", "5 vs 5*"]
  expect read.weighings[0].reading == Written.parse("-3")
}

test "the unit is milligrams unless it's given, and the reference needn't be heaviest" {
  read = parse("\u{feff}reference R 50\u{b5}g 0\r\nweight A 20kg\r\n")
  expect read.unit == :mg and read.reference == 1
  expect read.weights.map(weight => mass_text(weight.nominal)) == ["20kg", "50ug"]
}

test "refuses a comparison that couldn't have been made" {
  expect complaint(box + "R vs A = 1")
    == "line 4: the nominal totals differ: 1g on the left, 500mg on the right"
  expect complaint(box + "A vs R = 1")
    == "line 4: the nominal totals differ: 500mg on the left, 1g on the right"
  expect complaint(box + "A vs A = 1") == "line 4: `A` is in this comparison twice"
  expect complaint(box + "R vs A + A = 1") == "line 4: `A` is in this comparison twice"
  expect complaint(box + "A vs b = 1") == "line 4: there's no weight named `b`"
}

test "refuses a malformed comparison" {
  line =
    each("= 1", "vs = 1", "A vs = 1", "vs A = 1", "R vs A B = 1", "R vs A + = 1", "A vs B vs R = 1")
  expect parse(box + line) fails Mistake { line: some(4), problem: :bad_comparison }
}

test "refuses a missing or malformed reading" {
  expect parse(box + "A vs B") fails Mistake { problem: :unknown_line, .. }
  expect parse(box + "A vs B =" + each("", "1mg", "1 = 2", "1,5")) fails Mistake {
    problem: :bad_number(_),
    ..,
  }
}

test "refuses bad declarations" {
  expect parse("weight A 1g") fails Mistake { line: none, problem: :no_reference }
  expect parse("reference R 1g") fails Mistake { problem: :bad_reference_line, .. }
  expect parse(box + "reference S 1g 0") fails Mistake { problem: :second_reference, .. }
  expect parse(box + "weight R 1g") fails Mistake { problem: :declared_twice("R"), .. }
  expect parse(box + "weight C 1 g") fails Mistake { problem: :bad_weight_line, .. }
  expect parse(box + "unit lb") fails Mistake { problem: :bad_unit_line, .. }
  expect parse(box + "unit g\nunit g") fails Mistake { line: some(5), problem: :second_unit }
}

test "refuses a name that a comparison couldn't use" {
  name = each("vs", "C+", "C\u{1b}")
  expect parse(box + "weight {name} 1g") fails Mistake { problem: :bad_name(_), .. }
}

test "refuses a bad nominal mass" {
  expect parse(box + "weight C " + each("1", "g", "-1g", "1lb")) fails Mistake {
    problem: :bad_nominal(_),
    ..,
  }

  expect parse(box + "weight C " + each("0g", "0.5ug", "10000000000kg")) fails Mistake {
    problem: :nominal_out_of_range(_),
    ..,
  }
}

test "no text makes it panic" (before: Text, after: Text) {
  _ = complaint(
    box + each("", "weight C ", "A vs B = ", "A vs ", "skip ", "zero ") + before + after
  )
}

test "no criterion makes it panic" (rest: Text) {
  _ = complaint(box + each("uncertainty ", "deviation ", "tolerance ", "tolerance 1g ") + rest)
}

test "a comment doesn't hide the readings after a lone carriage return" {
  read = parse(box + "A vs B = 1 # first\rB vs A = 2\rA vs B = 3\n")
  expect read.weighings.size == 3
}

// All that Unicode counts as a forced line break.
const endings: List<Text> = ["\n", "\r\n", "\r", "\u{b}", "\u{c}", "\u{85}", "\u{2028}", "\u{2029}"]

// How a line is finished: whether it has a comment, and which ending it has.
type Ending = Int where 0 <= it < 8
type Finishes = List<(Bool, Ending)> where it.size > 0

test "comments and line endings change nothing that's read" (sample: Sample, finishes: Finishes) {
  plain = sample.text()
  var text = ""
  for at, line in plain.lines() {
    (has_comment, ending) = finishes[at % finishes.size]
    text.add(line + (if has_comment { " # W0 vs W1 = 9" } else { "" }) + endings[ending])
  }

  expect parse(text) == parse(plain)
  expect complaint(text + "?").starts_with("line {plain.lines().size + 1}: ")
}

test "a comparison carries the steps of all the comparisons and skips above it" {
  read =
    parse("skip\n" + box + "A vs B = 1\nskip 007\n skip\t# A vs B = 9\nB vs A = 2\nskip 1000000")
  expect read.weighings.map(weighing => weighing.step) == [1, 10]
  expect read.next_step == 1_000_011
  expect parse(box + "skip " + "0".repeat(40) + "1").next_step == 1
}

test "refuses anything after skip but digits from 1 to 1000000" {
  rest = each("0", "1000001", "18446744073709551617", "+1", "-1", "1.0", "1_0", "1e3", "1 2", "A")
  expect parse(box + "skip {rest}") fails Mistake { line: some(4), problem: :bad_skip_line }
  expect complaint(box + each("skip = 1", "skip A vs B = 1", "skip1")).starts_with("line 4: ")
}

test "the zero is true unless it's declared unknown, once" {
  expect not parse(box).has_unknown_zero
  expect parse(box + "A vs B = 1\n zero\tunknown # not tared\nB vs A = 1").has_unknown_zero
  expect parse("zero unknown\n" + box + "zero unknown") fails Mistake {
    line: some(5),
    problem: :second_zero,
  }
}

test "refuses anything after zero but unknown" {
  rest = each("", "0", "known", "Unknown", "unknown 1")
  expect parse(box + "zero {rest}") fails Mistake { line: some(4), problem: :bad_zero_line }
  expect complaint(box + each("zero = 0.01", "zero unknown = 1")).starts_with("line 4: ")
}

test "reads the criteria wherever they stand, even for a mass that no weight has" {
  expect parse(box).criteria is none

  text =
    "tolerance 0.5g +.10\n" + box + "deviation 2\nA vs B = 1\ntolerance 5kg 8\nuncertainty 0.030"
  criteria = parse(text).criteria else panic("it has an uncertainty")
  expect criteria.uncertainty == Written.parse("0.030") and criteria.deviation == Written.parse("2")
  expect criteria.tolerances.keys() == [500_000, 5_000_000_000]
  expect criteria.tolerances.get(500_000) == Written.parse("0.10")
}

test "refuses an amount that isn't a plain decimal above zero" {
  start = box + each("uncertainty", "deviation", "tolerance 1g")
  for amount in ["0", "+0.00", "-0", "-0.1"] {
    expect complaint("{start} {amount}")
      == "line 4: expected an amount above zero, and not `{amount}`"
  }

  for amount in ["1mg", "1e3", "1,5", "unknown"] {
    expect parse("{start} {amount}") fails Mistake { line: some(4), problem: :bad_number(_) }
  }
}

test "refuses any other form of a criterion" {
  (line, start) = each(
    ("uncertainty", "expected `uncertainty U`"),
    ("uncertainty 1 mg", "expected `uncertainty U`"),
    ("deviation", "expected `deviation S`"),
    ("deviation 1 2", "expected `deviation S`"),
    ("tolerance 1g", "expected `tolerance NOMINAL T`"),
    ("tolerance 1 g 0.1", "expected `tolerance NOMINAL T`"),
    ("tolerance A 0.1", "`A` isn't a nominal mass"),
    ("tolerance 0g 0.1", "`0g` isn't a whole number of micrograms"),
    ("tolerance 1g = 0.1", "expected a comparison"),
  )

  expect complaint(box + "{line}\nuncertainty 1").starts_with("line 4: {start}")
}

test "refuses a repeated criterion, even one that agrees" {
  full = box + "uncertainty 1\ndeviation 1\ntolerance 2g 1\n"
  expect complaint(full + "uncertainty 1")
    == "line 7: the reference's uncertainty was already given"
  expect complaint(full + "deviation 1") == "line 7: the deviation was already given"
  expect complaint(full + "tolerance 2000mg 1") == "line 7: the tolerance for 2g was already given"
}

test "without an uncertainty, the first deviation or tolerance is the mistake" {
  lines = each(
    "deviation 1",
    "deviation 1\ntolerance 1g 1",
    "tolerance 1g 1\ntolerance 2g 1\ndeviation 1",
  )
  expect parse(box + lines) fails Mistake { line: some(4), problem: :no_uncertainty }
  expect parse(lines) fails Mistake { line: some(1), problem: :no_uncertainty }
}

test "a weight may be named like a criterion" {
  name = each("uncertainty", "deviation", "tolerance")
  read = parse(box + "weight {name} 1g\n{name} vs R = 1")
  expect read.weighings.size == 1 and read.criteria is none
}
