test "the factor changes at 2, 3, 4, 5, 10 and 20 degrees of freedom" {
  expect [1, 2, 3, 4, 5, 9, 10, 19, 20, 100_000].map(freedom => factor_in_hundredths(freedom))
    == [1397, 453, 331, 287, 265, 265, 228, 228, 213, 213]
}
