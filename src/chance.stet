// Measures chance variation, decides whether anything can be tested against it, and finds the
// uncertainty that it gives a weighted sum of the results.

// Degrees of freedom that end in a half are rounded up, even if they fall short by this much.
const df_precision = 1e-9

// What the terms leave unexplained in Error, or in Plot error. If that's only rounding, or has no
// degrees of freedom, it has no squares and no variance.
pub data Residual { df: Int, squares: F64, variance: F64? }

// A measure of chance variation.
pub data Chance { variance: F64, df: Int }

// What tests are made against: Error, and Plot error if there are whole plots.
pub data Errors { runs: Chance, plots: Chance? = none }

// Why nothing can be tested.
pub type Untested = no_error_df | runs_fit_exactly | plots_fit_exactly

pub type Testing = against(Errors) | untested(Untested)

pub data Uncertainty { standard_error: F64, df: Int }

// `rounding_squares` is the most that rounding alone could leave.
pub fn Residual.new(squares: F64, df: Int, rounding_squares: F64) -> Residual {
  if df == 0 or squares <= rounding_squares { return Residual { df, squares: 0.0, variance: none } }
  Residual { df, squares, variance: squares / F64(df) }
}

fn Residual.chance(self) -> Chance? { Chance { variance: try @variance, df: @df } }

// Nothing is tested unless each error measures some chance. If both are lacking, Error is blamed.
pub fn Testing.new(error: Residual, plot_error: Residual?) -> Testing {
  if error.df == 0 { return :untested(:no_error_df) }
  runs = error.chance() else return :untested(:runs_fit_exactly)
  of_plots = plot_error else return :against(Errors { runs })
  plots = of_plots.chance() else return :untested(:plots_fit_exactly)
  :against(Errors { runs, plots })
}

pub fn Errors.total_df(self) -> Int { @runs.df + (@plots?.df else 0) }

// For a weighted sum of the results, whose squared weights come to this much between whole plots
// and within them. The degrees of freedom are Satterthwaite's.
pub fn Errors.uncertainty(self, between: F64, within: F64) -> Uncertainty {
  of_runs = @runs.variance * within
  plots = @plots else return Uncertainty { standard_error: of_runs.sqrt(), df: @runs.df }
  of_plots = plots.variance * between
  variance = of_plots + of_runs

  // It goes by shares, since the square of a variance could overflow or vanish.
  df = 1.0
    / ((of_plots / variance).powi(2) / F64(plots.df) + (of_runs / variance).powi(2) / F64(@runs.df))
  Uncertainty {
    standard_error: variance.sqrt(),
    df: (df + df_precision).round().to_int() else panic("the variance isn't zero"),
  }
}
