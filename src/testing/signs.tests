// The slow models have a comparison as a sign for each of the weights W0, W1 and so on: 1 for the
// left side, -1 for the right, and 0 for neither. These turn it to and from the program's forms.
import ../session { Comparison, Weight }

pub fn box_of(nominals: [Int]) -> List<Weight> {
  List.filled_by(nominals.size, at => Weight { name: "W{at}", nominal: nominals[at] })
}

fn number_of(name: Str) -> Int {
  name.trim_prefix("W").to_int() else panic("it's W and a number")
}

// This goes by the weights' names, since a session lists them in another order.
pub fn signs_of(comparison: Comparison, weights: [Weight]) -> List<Int> {
  var signs = List.filled(weights.size, 0)
  for at in comparison.left { signs[number_of(weights[at].name)] += 1 }
  for at in comparison.right { signs[number_of(weights[at].name)] -= 1 }
  signs
}

// Reads a printed line, if it's a comparison that names no weight twice.
pub fn signs_in(line: Str, weights: Size) -> List<Int>? {
  (left, some(right)) = line.cut_text(" vs ") else return none
  var signs = List.filled(weights, 0)
  for (side, sign) in [(left, 1), (right, -1)] {
    for name in side.split_text(" + ") {
      if signs[number_of(name)] != 0 { return none }
      signs[number_of(name)] = sign
    }
  }

  signs
}

fn side_text(signs: [Int], sign: Int) -> Text {
  List
    .filled_by(signs.size, at => at)
    .filter(at => signs[at] == sign)
    .map(at => "W{at}")
    .join(" + ")
}

pub fn comparison_text(signs: [Int]) -> Text { "{side_text(signs, 1)} vs {side_text(signs, -1)}" }

pub fn weights_in(signs: [Int]) -> Int { signs.count(sign => sign != 0) }
