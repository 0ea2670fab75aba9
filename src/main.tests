// The command itself: where it reads from, its help, and its exit codes.
import server/scenarios { CommandResult, run_command, write_file }
import ./testing/reports { corrections_in }
import ./testing/runs { checked_report, pair, result_of, saved_report }

// Other files' tests run the command in this too, mostly by way of testing/runs.tests.
pub fn with_tool(scene: fn()) {
  files: [(Str, [u8])] = [("pair", pair), ("binary", [0xff])]
  scenarios.run(main, autostart: false, files: files, scene)
}

test "reports on a file, or on standard input" with scenarios {
  // Worked by hand. The normal equations are 3a + d = 6.1 and a + 5d = 2.8, where a is A minus R.
  stdout = checked_report(pair, "pair")
  expect corrections_in(stdout)[1] == "A 1g +2.479 0.016 347/140"
  expect result_of("", "pair") == CommandResult { stdout }
  expect result_of(pair, "-") == CommandResult { stdout }
}

const readme: Str = embed "../README.md"
const example: Str = embed "../examples/100g-set.txt"

fn indented(text: Str) -> Text {
  text.lines().map(line => if line.is_empty() { "\n" } else { "    {line}\n" }).join("")
}

test "README.md's example runs as it's shown" with scenarios {
  ending =
    result_of(example, "--round").stdout.cut_text("\nCertificate,").1 else panic("it has one")
  expect readme.contains(indented(example))
  expect readme.contains(indented("Certificate,{ending}"))
}

test "a file may have a byte-order mark, any line endings, and its declarations last"
    with scenarios {
  text = "\u{feff}R vs A+B = -0.0000040\r\nA vs B=.0000012 # first pair\r"
    + "A + B vs R = +0.0000046\r\nB vs A = -0.0000004\r\n"
    + "unit g\r\nweight B 0.5mg\r\nweight A 500\u{b5}g\r\nreference R 1mg -0.0000010"
  stdout = saved_report("untidy-file")
  expect corrections_in(stdout)[2] == "A 500ug +0.000002050 0.000000063 41/20000000"
  with_tool(() => {
    write_file("set.txt", text)
    expect run_command("set.txt") == CommandResult { stdout }
  })
}

test "the help shows the optional lines, and --round" with scenarios {
  line = each(
    "\nskip  ",
    "\nskip 5 ",
    "\nzero unknown ",
    "\nuncertainty 0.030 ",
    "\ndeviation 0.003 ",
    "\ntolerance 50g 0.10 ",
    "\n  --round ",
  )

  expect result_of("", "--help").stdout.contains(line)
}

test "a missing file or a wrong option exits with 2" with scenarios {
  expect result_of("", "none")
    == CommandResult { exit_code: 2, stderr: "calibrate: \"none\": no such file or folder\n" }
  expect result_of("", "--nope").exit_code == 2
}

// Mistakes in the input. What counts as one is tested in parse.tests.

fn refusal(message: Str) -> CommandResult {
  CommandResult { exit_code: 1, stderr: "calibrate: {message}\n" }
}

test "a mistake in the input exits with 1, and prints no report" with scenarios {
  expect result_of(pair + "A vs Q = 1") == refusal("line 6: there's no weight named `Q`")
  expect result_of("", "binary") == refusal("the input isn't UTF-8 text")
  expect result_of("").exit_code == 1
}

const box = "reference R 1g 0\nweight A 1g\n"

test "a wrong skip exits with 1, and names its line" with scenarios {
  expect result_of(box + "A vs R = 1\nskip 0\n")
    == refusal("line 4: expected `skip`, or `skip N` with N in digits from 1 to 1000000")
}

test "a second zero unknown exits with 1, and names its line" with scenarios {
  expect result_of(box + "zero unknown\nzero unknown\n")
    == refusal("line 4: the zero was already declared unknown")
}

test "a second tolerance for one mass exits with 1, and names its line" with scenarios {
  input = box + "uncertainty 0.01\ntolerance 1g 0.1\nA vs R = 0.02\ntolerance 1000mg 0.1"
  expect result_of(input) == refusal("line 6: the tolerance for 1g was already given")
}

test "a tolerance with no uncertainty exits with 1, and names its line" with scenarios {
  expect result_of(box + "A vs R = 0.02\ntolerance 1g 0.1\ndeviation 0.003") == refusal(
    "line 4: this needs the reference's uncertainty: add a line such as `uncertainty 0.030`"
  )
}

const halves = "reference R 1g 0\nweight A 500mg\n"

test "unequal nominal totals exit with 1, and are both given" with scenarios {
  expect result_of(halves + "weight B 200mg\nR vs A + B = 0.1\n")
    == refusal("line 4: the nominal totals differ: 1g on the left, 700mg on the right")
}

test "a wrong skip is found before a wrong comparison above it" with scenarios {
  expect result_of(halves + "R vs A + A = 0.1\nskip 1 2\n")
    == refusal("line 4: expected `skip`, or `skip N` with N in digits from 1 to 1000000")
}
