import cli
import io
import system
import ./calibration { calibrate }
import ./certificate { certify }
import ./parse { parse }
import ./planner { Pieces, Reach, advise, usual_reach }
import ./report { report }

// Calibrates a set of weights from balance comparisons against one reference. It reads FILE, or
// standard input, with lines like these:
//
//     unit mg                    # of readings and corrections
//     reference R 100g +0.012    # name, nominal mass, certified correction
//     weight A 50g
//     weight B 50g
//     uncertainty 0.030          # the reference's (k = 2), which adds a certificate
//     deviation 0.003            # one reading's standard deviation, if it's known
//     tolerance 50g 0.10         # the largest correction allowed for that nominal mass
//     zero unknown               # if the balance may start off zero
//     R vs A + B = -0.031        # left minus right, in the order taken
//     skip                       # a spoiled reading, which still takes a step of drift
//     skip 5                     # a pause of 5 steps
data Options {
  file: cli.FileOrDash?,
  max_weights: Pieces?,  // suggest the best comparison of at most N weights, however long it takes
  // round the certificate's uncertainties up to two digits, and its corrections to match
  round: Bool,
}

Options is cli.Cli { file as "FILE" }

fn read_input(file: cli.FileOrDash?) -> List<u8> {
  var input = io.reader_or_stdin(file?.path())
  input.read_all()
}

fn main() -> u8 {
  options = cli.read<Options>("calibrate") catch e { return cli.report(e) }
  bytes = read_input(options.file) catch e { return io.report(2, "calibrate: {e}") }
  text = bytes.utf8() else return io.report(1, "calibrate: the input isn't UTF-8 text")
  session = parse(text) catch mistake {
    return io.report(1, "calibrate: {system.unquoted_line(mistake.message())}")
  }

  calibration = calibrate(session)
  certificate = certify(session, calibration)
  reach: Reach = if options.max_weights is some(most) {
    :max_pieces(most)
  } else {
    usual_reach(session.weights)
  }

  advice = advise(session, calibration.fit, reach)
  io.write_stdout(report(session, calibration, certificate, advice, options.round)) catch e {
    return io.report(3, "calibrate: the report is incomplete: {e}")
  }

  0
}
