// Reads a session from its text. README.md describes the format.
import unicode
import ./fraction { Written, power_of_ten }
import ./session {
  Amount, Comparison, Criteria, Micrograms, Pause, Session, Unit, Weight, is_fair, is_side,
  mass_text, nominal_total,
}

pub type Problem =
  | unknown_line
  | bad_unit_line
  | bad_reference_line
  | bad_weight_line
  | bad_skip_line
  | bad_zero_line
  | bad_uncertainty_line
  | bad_deviation_line
  | bad_tolerance_line
  | bad_comparison
  | bad_name(Text)
  | bad_nominal(Text)
  | nominal_out_of_range(Text)
  | bad_number(Text)
  | not_above_zero(Text)
  | second_unit
  | second_reference
  | second_zero
  | second_uncertainty
  | second_deviation
  | second_tolerance(Micrograms)
  | no_reference
  | no_uncertainty
  | declared_twice(Text)
  | not_declared(Text)
  | used_twice(Text)
  | unequal_totals(left: i128, right: i128)

// A problem with the input as a whole has no line.
pub data Mistake { line: Int?, problem: Problem }

pub fn Mistake.message(self) -> Text {
  if @line is some(line) { "line {line}: {@problem.message()}" } else { @problem.message() }
}

fn Problem.message(self) -> Text {
  match self {
    :unknown_line =>
      "expected unit, reference, weight, zero, skip, uncertainty, deviation, tolerance, "
        + "or a comparison such as `A vs B + C = 0.03`"
    :bad_unit_line => "expected `unit` and one of kg, g, mg and ug"
    :bad_reference_line =>
      "expected `reference NAME NOMINAL CORRECTION`, as in `reference R 1kg +0.2`"
    :bad_weight_line => "expected `weight NAME NOMINAL`, as in `weight A 500g`"
    :bad_skip_line => "expected `skip`, or `skip N` with N in digits from 1 to 1000000"
    :bad_zero_line => "expected `zero unknown`"
    :bad_uncertainty_line => "expected `uncertainty U`, as in `uncertainty 0.030`"
    :bad_deviation_line => "expected `deviation S`, as in `deviation 0.003`"
    :bad_tolerance_line => "expected `tolerance NOMINAL T`, as in `tolerance 50g 0.10`"
    :bad_comparison => "expected a comparison such as `A vs B + C = 0.03`"
    :bad_name(name) => "`{name}` can't be a name, which is any printable word but `vs`, with no +"
    :bad_nominal(text) => "`{text}` isn't a nominal mass, such as 1kg, 0.5g, 20mg or 500ug"
    :nominal_out_of_range(text) => "`{text}` isn't a whole number of micrograms from 1 to 2^63 - 1"
    :bad_number(text) => "expected a decimal number with no unit, such as -0.03, and not `{text}`"
    :not_above_zero(text) => "expected an amount above zero, and not `{text}`"
    :second_unit => "the unit was already given"
    :second_reference => "there can only be one reference"
    :second_zero => "the zero was already declared unknown"
    :second_uncertainty => "the reference's uncertainty was already given"
    :second_deviation => "the deviation was already given"
    :second_tolerance(nominal) => "the tolerance for {mass_text(nominal)} was already given"
    :no_reference => "there's no reference: add a line such as `reference R 1kg +0.2`"
    :no_uncertainty =>
      "this needs the reference's uncertainty: add a line such as `uncertainty 0.030`"
    :declared_twice(name) => "there's already a weight named `{name}`"
    :not_declared(name) => "there's no weight named `{name}`"
    :used_twice(name) => "`{name}` is in this comparison twice"
    :unequal_totals(left, right) =>
      "the nominal totals differ: {mass_text(left)} on the left, {mass_text(right)} on the right"
  }
}

fn parse_unit(text: Str) -> Unit? {
  // The micro sign and the Greek letter mu look the same.
  if text is "\u{b5}g" | "\u{3bc}g" { :ug } else { Unit.from_name(text) }
}

fn parse_number(text: Str) -> Written { Written.parse(text) else fail Problem.bad_number(text) }

fn parse_amount(text: Str) -> Amount {
  Amount.of(parse_number(text)) else fail Problem.not_above_zero(text)
}

fn parse_nominal(text: Str) -> Micrograms {
  number_size = text.skip(0, ascii_set("0123456789."))
  amount = Written.parse(text[..number_size]) else fail Problem.bad_nominal(text)
  unit = parse_unit(text[number_size..]) else fail Problem.bad_nominal(text)
  in_micrograms(amount, unit) else fail Problem.nominal_out_of_range(text)
}

fn in_micrograms(amount: Written, unit: Unit) -> Micrograms? {
  scaled = amount.digits.mul(power_of_ten(unit.exponent))
  division = try scaled.div_rem_truncated(power_of_ten(amount.places))
  if not division.remainder.is_zero() { return none }
  Micrograms.of(try division.quotient.to_int())
}

// Reads the words after `skip`.
fn parse_pause(words: [Str]) -> Pause? {
  match words {
    [] => 1
    [digits] => Pause.of(try digits.parse_digits(10))
    else => none
  }
}

// What the lines other than comparisons have said so far.
type Declarations {
  unit: Unit? = none,
  reference: (Text, Written)? = none,
  nominals: Map<Text, Micrograms> = Map(),
  has_unknown_zero: Bool = false,
  // By the position of the line, since it matters which comparisons a skip comes between.
  skips: Map<Int, Pause> = Map(),
  uncertainty: Amount? = none,
  deviation: Amount? = none,
  tolerances: Map<Micrograms, Amount> = Map(),
  // The position of the first `deviation` or `tolerance`.
  first_needing_uncertainty: Int? = none,
}

fn Declarations.add_weight(edit self, name: Str, nominal: Str) {
  if name == "vs" or name.has('+') or name.chars.any(char => char.is_unsafe_to_print()) {
    fail Problem.bad_name(name)
  }

  if @nominals.has(name) { fail Problem.declared_twice(name) }
  @nominals[name] = parse_nominal(nominal)
}

fn Declarations.add_line(edit self, at: Int, line: Str) {
  words = line.words().list()
  match words {
    [] => {}
    ["unit", unit] => {
      if @unit is not none { fail Problem.second_unit }
      @unit = some(parse_unit(unit) else fail Problem.bad_unit_line)
    }
    ["reference", name, nominal, correction] => {
      if @reference is not none { fail Problem.second_reference }
      @add_weight(name, nominal)
      @reference = (name, parse_number(correction))
    }
    ["weight", name, nominal] => @add_weight(name, nominal)
    ["zero", "unknown"] => {
      if @has_unknown_zero { fail Problem.second_zero }
      @has_unknown_zero = true
    }
    ["uncertainty", amount] => {
      if @uncertainty is not none { fail Problem.second_uncertainty }
      @uncertainty = parse_amount(amount)
    }
    ["deviation", amount] => {
      if @deviation is not none { fail Problem.second_deviation }
      @deviation = parse_amount(amount)
      @first_needing_uncertainty = @first_needing_uncertainty else at
    }
    ["tolerance", mass, amount] => {
      nominal = parse_nominal(mass)
      if @tolerances.has(nominal) { fail Problem.second_tolerance(nominal) }
      @tolerances[nominal] = parse_amount(amount)
      @first_needing_uncertainty = @first_needing_uncertainty else at
    }
    ["skip", ..] => @skips[at] = parse_pause(words[1..]) else fail Problem.bad_skip_line
    ["unit", ..] => fail Problem.bad_unit_line
    ["reference", ..] => fail Problem.bad_reference_line
    ["weight", ..] => fail Problem.bad_weight_line
    ["zero", ..] => fail Problem.bad_zero_line
    ["uncertainty", ..] => fail Problem.bad_uncertainty_line
    ["deviation", ..] => fail Problem.bad_deviation_line
    ["tolerance", ..] => fail Problem.bad_tolerance_line
    else => fail Problem.unknown_line
  }
}

fn Declarations.criteria(self) -> Criteria? {
  if @uncertainty is some(uncertainty) {
    return Criteria { uncertainty, deviation: @deviation, tolerances: @tolerances }
  }

  at = try @first_needing_uncertainty
  fail Mistake { line: at + 1, problem: :no_uncertainty }
}

// Reads words such as A + B + C. `used` has the weights that this comparison has named already.
fn parse_side(words: [Str], weights: [Weight], edit used: Set<Size>) -> List<Size> {
  claim if succeeds { is_side(result, weights) }
  claim if succeeds {
    every at in result { used.has(at) and not (old used).has(at) }
  }

  var side = List<Size>()
  for term in words.split_where(word => word == "+") {
    invariant every at in side {
      at < weights.size and used.has(at) and not (old used).has(at)
    }

    invariant every at in old used { used.has(at) }

    [name] = term else fail Problem.bad_comparison
    at = weights.find_where(weight => weight.name == name) else fail Problem.not_declared(name)
    if not used.add(at) { fail Problem.used_twice(name) }
    side.push(at)
  }

  if side.is_empty() { fail Problem.bad_comparison }
  side
}

fn parse_comparison(text: Str, weights: [Weight]) -> Comparison {
  claim if succeeds { is_fair(result, weights) }

  spaced = text.replace("+", " + ")
  words = spaced.words().list()
  [left_words, right_words] =
    words.split_where(word => word == "vs") else fail Problem.bad_comparison

  var used = Set<Size>()
  left = parse_side(left_words, weights, edit used)
  right = parse_side(right_words, weights, edit used)
  left_total = nominal_total(weights, left)
  right_total = nominal_total(weights, right)
  if left_total != right_total { fail Problem.unequal_totals(left_total, right_total) }
  Comparison { left, right }
}

// A comment has to end wherever an editor might show a new line, or it could hide a reading.
fn is_line_break(char: Char) -> Bool {
  char is '\n' | '\r' | '\u{b}' | '\u{c}' | '\u{85}' | '\u{2028}' | '\u{2029}'
}

pub fn parse(text: Str) -> Session {
  // Some editors begin a file with a byte-order mark.
  plain = text.trim_prefix("\u{feff}").replace("\r\n", "\n")
  lines = unicode.split_where(plain, char => is_line_break(char)).map(line => line.cut('#').0)

  // The declarations are read first, so that they can stand anywhere among the comparisons.
  var declarations = Declarations {}
  for at, line in lines {
    if line.has('=') { continue }
    declarations.add_line(at, line) catch problem { fail Mistake { line: at + 1, problem } }
  }

  criteria = declarations.criteria()
  (reference_name, certified) = declarations.reference
    else fail Mistake { line: none, problem: :no_reference }

  var weights = declarations.nominals.map((name, nominal) => Weight { name, nominal })
  weights.sort_by(weight => -weight.nominal)
  reference = weights.find_where(weight => weight.name == reference_name)
    else panic("the reference was added as a weight")

  unit = declarations.unit else :mg
  var session =
    Session(unit, weights, reference, certified, declarations.has_unknown_zero, criteria)
  for at, line in lines {
    if declarations.skips.get(at) is some(steps) { session.skip(steps) }
    (sides, some(reading)) = line.cut('=') else continue
    session.add(
      parse_comparison(sides, session.weights),
      parse_number(reading.trim()),
    ) catch problem {
      fail Mistake { line: at + 1, problem }
    }
  }

  session
}
