test "a comparison has the degrees of freedom of the errors that it draws on, in any units" {
  variance = each(1.0, 1e-200, 1e200)
  errors = Errors { runs: Chance { variance, df: 30 }, plots: Chance { variance, df: 2 } }
  expect errors.uncertainty(1.0, 0.0).df == 2 and errors.uncertainty(0.0, 1.0).df == 30
  expect errors.uncertainty(1.0, 15.0).df == 32
  expect (errors.uncertainty(1.0, 15.0).standard_error / variance.sqrt()).is_near(4.0, 1e-12)

  // Equal shares give 7.5.
  expect errors.uncertainty(0.1 + 0.2, 0.3).df == 8 and errors.uncertainty(1.0001, 1.0).df == 7
}
