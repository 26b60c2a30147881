// The F distribution, by way of the regularized incomplete beta function.

const tolerance = 1e-15

// Lentz's method divides by each partial value, so an exact zero is replaced by this.
const almost_zero = 1e-300

fn nonzero(x: F64) -> F64 {
  if x == 0.0 { almost_zero } else { x }
}

// The continued fraction of Abramowitz and Stegun 26.5.8, by Lentz's method. It converges quickly
// if x is below about a / (a + b).
fn beta_fraction(a: F64, b: F64, x: F64) -> F64 {
  var value = 1.0, upper = 1.0, lower = 0.0, step = 1
  loop {
    m = F64(step / 2)
    numerator = if step % 2 == 1 { -(a + m) * (a + b + m) } else { m * (b - m) }
    term = numerator * x / ((a + F64(step - 1)) * (a + F64(step)))
    upper = nonzero(1.0 + term / upper)
    lower = 1.0 / nonzero(1.0 + term * lower)
    value *= upper * lower
    if not ((upper * lower - 1.0).abs() > tolerance) { return 1.0 / value }
    step += 1
  }
}

// `rest` is 1 - x, which the caller can work out with more digits.
fn incomplete_beta(a: F64, b: F64, x: F64, rest: F64) -> F64 {
  scale = ((a + b).ln_gamma() - a.ln_gamma() - b.ln_gamma() + a * x.ln() + b * rest.ln()).exp()
  if x < (a + 1.0) / (a + b + 2.0) {
    scale * beta_fraction(a, b, x) / a
  } else {
    1.0 - scale * beta_fraction(b, a, rest) / b
  }
}

// The chance of a variance ratio that's at least as large as this one.
pub fn tail(ratio: F64, term_df: Int, error_df: Int) -> F64 {
  require term_df >= 1, error_df >= 1

  explained = ratio * F64(term_df)
  total = explained + F64(error_df)
  incomplete_beta(F64(error_df) / 2.0, F64(term_df) / 2.0, F64(error_df) / total, explained / total)
}

test "agrees with mpmath's incomplete beta function" {
  (ratio, term_df, error_df, expected) = each(
    (7.911, 2, 27, 0.00197654647173),
    (0.3, 1, 1, 0.68099427996),
    (1.0, 5, 5, 0.5),
    (3.5595, 4, 27, 0.0186119311582),
    (1.1, 900, 2000, 0.0449612963132),
    (2.5, 3, 1_000_000, 0.0575590782719),
    (1e6, 1, 2, 9.99998500003e-7),
    (0.001, 7, 3, 0.999999998584),
    (60.0, 2, 40, 9.09494701773e-13),
    (0.0, 3, 8, 1.0),
  )
  expect tail(ratio, term_df, error_df).is_near(expected, 1e-8 * expected)
}

test "a ratio and its reciprocal have opposite tails" (hundredths: u16, first: u16, second: u16) {
  ratio = (F64(hundredths) + 1.0) / 100.0
  (a, b) = (Int(first) + 1, Int(second) + 1)
  expect (tail(ratio, a, b) + tail(1.0 / ratio, b, a)).is_near(1.0, 1e-9)
}
