test "fractions are ordered even where their cross products are far beyond an i128" {
  most = i128.max_value()
  fractions = [(-most, 1), (most - 2, most - 1), (most, most), (most - 1, most), (most, 1), (1, 1)]
  expect tiers(fractions.map(((total, count)) => Fraction.average(total, count)))
    == [[4], [2, 5], [3], [1], [0]]
}
