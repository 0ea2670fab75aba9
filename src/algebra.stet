// Lemmas about sums of products, for the other proofs. Nothing here runs.
import ./sums { column_of, inner, item, predictions }

// Adds up these multiples of the rows.
pub spec fn combination(rows: [List<Int>], multiples: [Int], width: Int) -> [Int] {
  range_list(0, width).map(at => inner(column_of(rows, at), multiples))
}

// Combining the rows and then applying them is the same as applying them and then combining.
pub proof fn transposes(rows: [List<Int>], multiples: [Int], values: [Int]) {
  require multiples.size == rows.size, every row in rows { row.size == values.size }
  claim inner(multiples, predictions(rows, values))
    == inner(values, combination(rows, multiples, values.size))

  (down, across) = (range_list(0, rows.size), range_list(0, values.size))
  combined = combination(rows, multiples, values.size)
  prove every i in down {
    item(multiples, i) * item(predictions(rows, values), i)
      == across.sum(j => cell(rows, multiples, values, i, j))
  } by {
    sum_scaled(
      across,
      item(multiples, i),
      j => item(rows[i], j) * item(values, j),
      j => cell(rows, multiples, values, i, j),
    )
  }

  prove every j in across {
    item(values, j) * item(combined, j) == down.sum(i => cell(rows, multiples, values, i, j))
  } by {
    sum_scaled(
      down,
      item(values, j),
      i => item(column_of(rows, j), i) * item(multiples, i),
      i => cell(rows, multiples, values, i, j),
    )
  }

  sum_by_rows_or_columns(
    down,
    across,
    (i, j) => cell(rows, multiples, values, i, j),
    i => item(multiples, i) * item(predictions(rows, values), i),
    j => item(values, j) * item(combined, j),
  )
}

// Multiples of the equations that cancel all the unknowns but one give just that one, or 0 if it's
// out of range.
pub proof fn picks_out(
  rows: [List<Int>],
  multiples: [Int],
  values: [Int],
  chosen: Int,
  share: Int,
) {
  require multiples.size == rows.size, every row in rows { row.size == values.size }
  require every at in 0..values.size {
    inner(column_of(rows, at), multiples) == if at == chosen { share } else { 0 }
  }

  claim inner(multiples, predictions(rows, values)) == share * item(values, chosen)

  transposes(rows, multiples, values)
  inner_of_one(values, combination(rows, multiples, values.size), chosen, share)
}

pub proof fn inner_commutes(a: [Int], b: [Int]) {
  require a.size == b.size
  claim inner(a, b) == inner(b, a)
}

pub proof fn inner_of_one(factors: [Int], unit: [Int], chosen: Int, share: Int) {
  require every at in 0..factors.size {
    item(unit, at) == if at == chosen { share } else { 0 }
  }

  claim inner(factors, unit) == share * item(factors, chosen)

  sum_of_one(factors.size, chosen, share * item(factors, chosen))
}

spec fn cell(rows: [List<Int>], multiples: [Int], values: [Int], i: Int, j: Int) -> Int {
  item(multiples, i) * item(column_of(rows, j), i) * item(values, j)
}

proof fn sum_of_one(size: Int, chosen: Int, amount: Int) {
  claim range_list(0, size).sum(j => if j == chosen { amount } else { 0 })
    == if 0 <= chosen < size { amount } else { 0 }
}

pub proof fn inner_of_sum(factors: [Int], a: [Int], b: [Int], scale: Int, whole: [Int]) {
  require every at in 0..factors.size { item(a, at) + item(b, at) == scale * item(whole, at) }
  claim inner(factors, a) + inner(factors, b) == scale * inner(factors, whole)

  places = range_list(0, factors.size)
  sum_scaled(
    places,
    scale,
    at => item(factors, at) * item(whole, at),
    at => item(factors, at) * item(a, at) + item(factors, at) * item(b, at),
  )
}

// This is (p a - q b)^2 >= 0, added up over the items.
pub proof fn squares_bound_product(a: [Int], b: [Int], p: Int, q: Int) {
  require a.size == b.size
  claim 2 * p * q * inner(a, b) <= p * p * inner(a, a) + q * q * inner(b, b)

  places = range_list(0, a.size)
  sum_scaled(
    places,
    2 * p * q,
    at => item(a, at) * item(b, at),
    at => 2 * p * q * item(a, at) * item(b, at),
  )
  sum_scaled(places, p * p, at => item(a, at) * item(a, at), at => square(p * item(a, at)))
  sum_scaled(places, q * q, at => item(b, at) * item(b, at), at => square(q * item(b, at)))
  prove every at in places {
    2 * p * q * item(a, at) * item(b, at) <= square(p * item(a, at)) + square(q * item(b, at))
  } by {
    two_squares(p * item(a, at), q * item(b, at))
  }

  sum_le(
    places,
    at => 2 * p * q * item(a, at) * item(b, at),
    at => square(p * item(a, at)) + square(q * item(b, at)),
  )
}

// If one number's square is as large as the sum of all their squares, the others are zero.
pub proof fn one_square_is_all(numbers: [Int], chosen: Int) {
  require 0 <= chosen < numbers.size, inner(numbers, numbers) == numbers[chosen] * numbers[chosen]
  claim every other in 0..numbers.size { other == chosen or numbers[other] == 0 } by {
    if other != chosen {
      places = range_list(0, numbers.size)
      sum_of_one(numbers.size, chosen, square(numbers[chosen]))
      sum_le(
        places,
        at => (if at == chosen { square(numbers[chosen]) } else { 0 })
          + (if at == other { square(numbers[other]) } else { 0 }),
        at => item(numbers, at) * item(numbers, at),
      )
    }
  }
}

spec fn square(n: Int) -> Int { n * n }

proof fn two_squares(x: Int, y: Int) { claim 2 * x * y <= square(x) + square(y) }

pub spec fn times(factor: Int, numbers: [Int]) -> [Int] { numbers.map(number => factor * number) }

pub proof fn inner_of_multiple(a: [Int], factor: Int, b: [Int]) {
  claim inner(a, times(factor, b)) == factor * inner(a, b)

  sum_scaled(
    range_list(0, a.size),
    factor,
    at => item(a, at) * item(b, at),
    at => item(a, at) * item(times(factor, b), at),
  )
}
