// Exact sums of products, and the terms that claims use for them.
import big { Integer }

pub spec fn exact(numbers: [Integer]) -> [Int] { numbers.map(number => number.value()) }

pub spec fn item(numbers: [Int], at: Int) -> Int { numbers.get(at) else 0 }

pub spec fn inner(a: [Int], b: [Int]) -> Int {
  range_list(0, a.size).sum(at => item(a, at) * item(b, at))
}

pub spec fn column_of(rows: [List<Int>], at: Int) -> [Int] { rows.map(row => item(row, at)) }

// What each equation gives for these values of the unknowns.
pub spec fn predictions(rows: [List<Int>], values: [Int]) -> [Int] {
  rows.map(row => inner(row, values))
}

pub fn dot(factors: [Int], numbers: [Integer]) -> Integer {
  require factors.size == numbers.size
  claim result.value() == inner(factors, exact(numbers))

  var total = Integer.from_int(0)
  for at, factor in factors {
    invariant total.value()
      == range_list(0, at).sum(i => item(factors, i) * item(exact(numbers), i))

    // Most factors are the signs of a comparison, and the search spends most of its time here.
    match factor {
      0 => {}
      1 => total = total.add(numbers[at])
      else => total = total.add(numbers[at].mul_int(factor))
    }
  }

  total
}

pub fn dot_big(factors: [Integer], numbers: [Integer]) -> Integer {
  require factors.size == numbers.size
  claim result.value() == inner(exact(factors), exact(numbers))

  var total = Integer.from_int(0)
  for at, factor in factors {
    invariant total.value()
      == range_list(0, at).sum(i => item(exact(factors), i) * item(exact(numbers), i))

    total = total.add(factor.mul(numbers[at]))
  }

  total
}
