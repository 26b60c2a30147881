import ./f_distribution

test "gives the critical values in published tables" {
  (alpha, groups, df, expected) = each(
    (0.05, 2, 1, "17.97"),
    (0.05, 3, 10, "3.88"),
    (0.05, 5, 20, "4.23"),
    (0.05, 10, 5, "6.99"),
    (0.05, 20, 120, "5.13"),
    (0.01, 3, 2, "19.02"),
    (0.01, 4, 12, "5.50"),
    (0.01, 10, 30, "5.76"),
  )
  var range = StudentizedRange(groups, df)
  expect range.critical_value(alpha, df).to_fixed(2) == expected
}

test "agrees with Gauss-Legendre integration of the textbook formula" {
  (q, groups, df, expected) = each(
    (3.5, 3, 12, 0.0699954852752),
    (1.0, 5, 4, 0.944405152876),
    (60.0, 20, 1, 0.0496318418514),
    (6.0, 12, 2, 0.260050982547),
    (6.5, 100, 30, 0.0827394678312),
    (7.4, 1000, 2000, 0.0483707308425),
    (8.0, 5000, 10, 0.41635592628),
    (4.0, 6, 50_000, 0.053092111062),
    (9.0, 4, 60, 1.78701201813e-7),
    (0.0, 4, 9, 1.0),
  )
  var range = StudentizedRange(groups, df)
  expect range.tail(q, df).is_near(expected, 1e-7 * expected)
}

test "for two groups the range test is the F test, even at extreme levels" {
  df = each(1, 4, 50, 100_000)
  alpha = each(0.999, 0.05, 1e-9)
  var range = StudentizedRange(2, df)
  q = range.critical_value(alpha, df)
  expect f_distribution.tail(q * q / 2.0, 1, df).is_near(alpha, 1e-8 * alpha)
}

test "a grid that's shared with other degrees of freedom gives the same tails" {
  groups = each(2, 300)
  var shared = StudentizedRange(groups, 40_000)
  for df in [40_000, 1, 12, 313, 2500, 9999, 10_001] {
    var own = StudentizedRange(groups, df)
    expected = own.tail(5.5, df)
    expect shared.tail(5.5, df).is_near(expected, 1e-10 * expected)
  }
}
