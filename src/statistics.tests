test "the 5% points of the chi-square table have a p-value of 0.05" {
  (degrees, point) =
    each((1, 3.841459), (2, 5.991465), (3, 7.814728), (10, 18.307038), (100, 124.342113))
  expect ChiSquareTest.of(point, degrees).p_value.is_near(0.05, 1e-7)
}

test "a p-value is 1 when there is nothing to explain, and can shrink to 0" {
  expect chi_square_tail(0.0, 2) == 1.0
  expect chi_square_tail(1e-15, 0) == 1.0
  expect chi_square_tail(1e6, 5) == 0.0
}

test "intervals reach as far as the normal table says" {
  expect normal_reach(0.5).is_near(0.674489750, 1e-9)
  expect normal_reach(0.95).is_near(1.959963985, 1e-9)
  expect normal_reach(0.999).is_near(3.290526731, 1e-9)
}

test "shares that are only rounding are no evidence" {
  var shares = Rows.zero(2, 2)
  shares.add(0, [3.0, 1e-16])
  shares.add(1, [-1.0, 2e-16])
  expect more_cautious(ChiSquareTest.of(4.0, 2), shares).statistic.is_near(0.4, 1e-9)
}
