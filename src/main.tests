// These tests run the real main on a simulated machine.
import server/scenarios { CommandResult, run_command }
import ./testing/reports { corrections_in }
import ./testing/runs { checked_report, pair, result_of }

// Other files' tests run the command in this too, mostly by way of testing/runs.tests.
pub fn with_tool(scene: fn()) {
  files: [(Str, [u8])] = [("pair", pair), ("binary", [0xff])]
  scenarios.run(main, autostart: false, files: files, scene)
}

test "reports on a file, or on standard input" with scenarios {
  // Worked by hand. The normal equations are 3a + d = 6.1 and a + 5d = 2.8, where a is A minus R.
  stdout = checked_report(pair, "pair")
  expect corrections_in(stdout)[1] == "A 1g +2.479 0.016 347/140"
  expect result_of("", "pair") == CommandResult { stdout }
  expect result_of(pair, "-") == CommandResult { stdout }
}

test "the reference is printed with every certified digit" with scenarios {
  with_tool(() => {
    input = pair.replace("+0.5", "-0.123456789012345678901234567")
    expect run_command("", input: input).stdout.contains(" -0.12345678901234567890123456700 ")
  })
}

test "a mistake in the input exits with 1, and prints no report" with scenarios {
  with_tool(() => {
    expect run_command("", input: pair + "A vs Q = 1")
      == CommandResult { exit_code: 1, stderr: "calibrate: line 6: there's no weight named `Q`\n" }
    expect run_command("binary")
      == CommandResult { exit_code: 1, stderr: "calibrate: the input isn't UTF-8 text\n" }
    expect run_command("").exit_code == 1
  })
}

test "a missing file or a wrong option exits with 2" with scenarios {
  with_tool(() => {
    expect run_command("none")
      == CommandResult { exit_code: 2, stderr: "calibrate: \"none\": no such file or folder\n" }
    expect run_command("--nope").exit_code == 2
  })
}

test "a wrong skip exits with 1, and names its line" with scenarios {
  with_tool(() => {
    stderr = "calibrate: line 4: expected `skip`, or `skip N` with N in digits from 1 to 1000000\n"
    expect run_command("", input: "reference R 1g 0\nweight A 1g\nA vs R = 1\nskip 0\n")
      == CommandResult { exit_code: 1, stderr }
  })
}

test "a second zero unknown exits with 1, and names its line" with scenarios {
  with_tool(() => {
    stderr = "calibrate: line 4: the zero was already declared unknown\n"
    expect run_command("", input: "reference R 1g 0\nweight A 1g\nzero unknown\nzero unknown\n")
      == CommandResult { exit_code: 1, stderr }
  })
}

test "the help shows skip and zero unknown" with scenarios {
  with_tool(() => {
    expect run_command("--help").stdout.contains(each("\nskip  ", "\nskip 5 ", "\nzero unknown "))
  })
}

test "a second tolerance for one mass exits with 1, and names its line" with scenarios {
  input = """
    reference R 1g 0
    weight A 1g
    uncertainty 0.01
    tolerance 1g 0.1
    A vs R = 0.02
    tolerance 1000mg 0.1
    """

  with_tool(() => {
    stderr = "calibrate: line 6: the tolerance for 1g was already given\n"
    expect run_command("", input: input) == CommandResult { exit_code: 1, stderr }
  })
}

test "a tolerance with no uncertainty exits with 1, and names its line" with scenarios {
  input = """
    reference R 1g 0
    weight A 1g
    A vs R = 0.02
    tolerance 1g 0.1
    deviation 0.003
    """

  with_tool(() => {
    stderr = "calibrate: line 4: this needs the reference's uncertainty: "
      + "add a line such as `uncertainty 0.030`\n"
    expect run_command("", input: input) == CommandResult { exit_code: 1, stderr }
  })
}

test "the help shows the lines for a certificate" with scenarios {
  with_tool(() => {
    line = each("\nuncertainty 0.030 ", "\ndeviation 0.003 ", "\ntolerance 50g 0.10 ")
    expect run_command("--help").stdout.contains(line)
  })
}

test "the help shows --round" with scenarios {
  with_tool(() => { expect run_command("--help").stdout.contains("\n  --round ") })
}
